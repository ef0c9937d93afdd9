// Compares an LDIF export of a directory with an edited copy, and writes a change file and the file
// that undoes it.

must not panic

import ./directories { Directory }
import ./names { Name }
import ./plans { Plan }
import ./refusals { Refusal }
import ./writing

pub data ChangeFiles {
  // The LDIF that turns the export into the edited copy.
  changes: List<u8>,
  // The LDIF that turns it back, once all of the changes have been applied.
  undo: List<u8>,
  // The numbers of entries that the changes add, modify and delete.
  added: Size,
  modified: Size,
  deleted: Size,
}

// Compares the contents of an export with those of an edited copy. An entry that the copy leaves
// out is deleted. It keeps no state, so several threads may call it at once.
export fn compare(original: [u8], edited: [u8]) -> ChangeFiles fails Refusal {
  claim terminates

  before = Directory.read(:original, original)
  after = Directory.read(:edited, edited)
  plan = Plan.between(before, after)
  ChangeFiles {
    changes: writing.change_file(plan),
    undo: writing.change_file(plan.reversed()),
    added: plan.added.size,
    modified: plan.modified.size,
    deleted: plan.deleted.size,
  }
}

// Says whether two distinguished names are of the same entry. Returns none if either is malformed.
export fn same_name(a: Str, b: Str) -> Bool? {
  claim terminates

  (try Name.parse(a)).key == (try Name.parse(b)).key
}
