// Chooses the line that a refusal gives.

import /directories { Directory }
import /entries { Entry }
import /refusals { Problem, Refusal }

// Blames the first entry in the file that's at fault.
pub fn refuse_first(directory: Directory, problem: Problem, is_at_fault: pure fn(Entry) -> Bool)
    fails Refusal {
  claim fails == any entry in directory.entries { is_at_fault(entry) }
  claim if fails refusal { directory.is_blamed_by(refusal) }

  lines = directory.entries.filter_map(entry => if is_at_fault(entry) { entry.line } else { none })
  if lines.min() is some(line) { fail Refusal { file: directory.file, line, problem } }
}
