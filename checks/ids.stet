// Refuses a file in which an ID doesn't pick out one entry.

import /directories { Directory }
import /entries { share_id }
import /refusals { Problem, Refusal }

pub spec fn has_unclear_id(directory: Directory) -> Bool {
  not directory.has_distinct_ids() or any entry in directory.entries { entry.has_two_ids() }
}

pub fn refuse_unclear_ids(directory: Directory) fails Refusal {
  claim fails == has_unclear_id(directory)
  claim if fails refusal { directory.is_blamed_by(refusal) }

  var seen = Set<[u8]>()
  order = directory.entries.sorted_indexes((a, b) => a.line < b.line)
  for i, at in order {
    invariant every k in 0..i {
      not directory.entries[order[k]].has_two_ids()
        and if directory.entries[order[k]].id() is some(earlier) { seen.has(earlier) }
    }

    invariant every id in seen {
      any k in 0..i { directory.entries[order[k]].id() == id }
    }

    invariant every j in 0..i {
      every k in 0..j {
        not share_id(directory.entries[order[k]], directory.entries[order[j]])
      }
    }

    entry = directory.entries[at]
    id = entry.id() else continue
    if entry.has_two_ids() or not seen.add(id) {
      problem = if entry.has_two_ids() { Problem.two_ids } else { :duplicate_id }
      fail Refusal { file: directory.file, line: entry.line, problem }
    }
  }

  prove every k in 0..directory.entries.size {
    order.has(k) and not directory.entries[k].has_two_ids()
  }
}
