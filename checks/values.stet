// Refuses entries whose values can't be written safely.

import /comparisons { Side }
import /entries { mixed_binary_keys }
import /modifications { differ_in }
import /refusals { Refusal }
import ./blame { refuse_first }

// Whether an entry that the other file lacks has no value that an addition would write.
pub spec fn has_nothing_to_add(side: Side) -> Bool {
  any entry in side.own.entries {
    not entry.has_values_to_add(side.own.dialect) and side.is_missing(entry)
  }
}

// One of the two plans would add such an entry with no attributes.
pub fn refuse_nothing_to_add(side: Side) fails Refusal {
  claim fails == has_nothing_to_add(side)
  claim if fails refusal { side.own.is_blamed_by(refusal) }

  refuse_first(side.own, :only_ids, entry => {
    not entry.has_values_to_add(side.own.dialect) and side.version_of(entry) is none
  })
}

// Whether the copy gives a password to an entry that the export shows with none.
pub spec fn adds_first_password(edited: Side) -> Bool {
  any b in edited.own.entries {
    any a in edited.other.entries {
      edited.matches(b, a) and b.has_password() and not a.has_password()
    }
  }
}

// If the export hides an entry's password, adding another would leave the old one working, and
// replacing it would lose a value that the reversal can't restore.
pub fn refuse_hidden_passwords(edited: Side) fails Refusal {
  claim fails == adds_first_password(edited)
  claim if fails refusal { edited.own.is_blamed_by(refusal) }

  refuse_first(edited.own, :hidden_password, after => {
    after.has_password() and edited.version_of(after) is some(before) and not before.has_password()
  })
}

// Whether going to the other file changes an attribute that's both with and without `;binary`.
pub spec fn changes_mixed_binary(side: Side) -> Bool {
  any a in side.own.entries {
    any b in side.other.entries {
      side.matches(a, b) and differ_in(mixed_binary_keys(a.fields), a.fields, b.fields)
    }
  }
}

// `photo` and `photo;binary` are one attribute by RFC 4522, but two on some servers. If an entry
// has both, no change to either is right for every server, and replacing one may wipe out the
// other.
pub fn refuse_mixed_binary(side: Side) fails Refusal {
  claim fails == changes_mixed_binary(side)
  claim if fails refusal { side.own.is_blamed_by(refusal) }

  for entry in side.own.entries {
    mixed = mixed_binary_keys(entry.fields)
    if mixed.is_empty() { continue }
    if side.version_of(entry) is some(version) and differ_in(mixed, entry.fields, version.fields) {
      fail Refusal { file: side.own.file, line: entry.line, problem: :mixed_binary }
    }
  }
}
