// The steps that turn one directory into another, and their order.

import ./directories { Directory }
import ./entries { Entry }
import ./modifications { Modification }
import ./names { Name }
import ./refusals { Problem, Refusal }

pub data ModifiedEntry { name: read Name, modification: Modification }

// The steps run in the order of these fields. So a group can name a member that has just been
// added, and has dropped one before it's deleted.
pub type Plan {
  pub readonly added: List<read Entry>,
  pub readonly modified: List<ModifiedEntry>,
  pub readonly deleted: List<read Entry>,
}

pub fn Plan.between(original: Directory, edited: Directory) -> Plan fails Refusal {
  var deleted = subtrees_missing_from(edited, original, :ancestor_deleted)
  deleted.reverse()
  added = subtrees_missing_from(original, edited, :ancestor_added)
  Plan { added, modified: modified_entries(original, edited), deleted }
}

// Returns the plan that undoes this one, step by step from the last to the first.
pub fn Plan.reversed(self) -> Plan {
  Plan {
    added: @deleted.reversed(),
    modified: @modified.reversed().map(entry => {
      ModifiedEntry { name: entry.name, modification: entry.modification.reversed() }
    }),
    deleted: @added.reversed(),
  }
}

// Returns the entries of `wanted` that `present` lacks, with parents first. One of the two plans
// will delete them, and a directory only deletes an entry with nothing under it. So this fails
// with `problem` if `present` has a descendant of one.
fn subtrees_missing_from(
  present: Directory,
  wanted: Directory,
  problem: Problem,
) -> List<read Entry> fails Refusal {
  from wanted

  var missing = List<read Entry>()
  for entry in wanted.entries {
    match present.first_in_subtree(entry.name) {
      none => missing.push(entry)
      some(first) if entry.name.is_above(first.name) => {
        fail Refusal { file: present.file, line: first.line, problem }
      }
      some(_) => {}
    }
  }

  missing
}

fn modified_entries(original: Directory, edited: Directory) -> List<ModifiedEntry> {
  from original

  original.entries.filter_map(before => {
    after = try edited.find(before.name)
    ModifiedEntry {
      name: before.name,
      modification: try Modification.between(before.fields, after.fields),
    }
  })
}
