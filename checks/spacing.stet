// Refuses a name that passes from one entry to another with new spacing.

import /comparisons { Side }
import /entries { Entry }
import /refusals { Refusal }

// Whether one entry gives up a name, and another gets it with other spacing.
pub spec fn respaces_name(original: Side, edited: Side) -> Bool {
  any a in original.own.entries {
    any b in edited.own.entries {
      original.is_missing_or_renamed(a)
        and edited.is_missing_or_renamed(b)
        and is_respaced(original, a, b)
    }
  }
}

spec fn is_respaced(original: Side, a: Entry, b: Entry) -> Bool {
  not original.matches(a, b)
    and original.renames.carried_name(a.name).key_without_spacing() == b.name.key_without_spacing()
}

// A directory takes two names that differ only in spacing for one. It would refuse the new one, and
// might then delete the entry that has the old one. But one entry may go from either to the other.
pub fn refuse_respaced_names(arriving: [read Entry], leaving: [read Entry], original: Side)
    fails Refusal {
  claim fails == any entry in arriving {
    any other in leaving { is_respaced(original, other, entry) }
  }

  claim if fails refusal {
    refusal.file == original.other.file and any entry in arriving { entry.line == refusal.line }
  }

  if arriving.is_empty() or leaving.is_empty() { return }

  holders =
    leaving.group_by(entry => original.renames.carried_name(entry.name).key_without_spacing())
  respaced = arriving.filter(entry => {
    holders.get(entry.name.key_without_spacing()) is some(others)
      and others.any(other => original.renames.new_name(other.name).key != entry.name.key)
  })

  if respaced.map(entry => entry.line).min() is some(line) {
    fail Refusal { file: original.other.file, line, problem: :respaced_name }
  }
}
