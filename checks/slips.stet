// Refuses a copy whose changes a directory would accept, though they don't do what staff meant.
// The last two checks take `Side.after_renames`, whose export has had its renames.

import /comparisons { Side }
import /entries { Entry, same_values }
import /modifications { Modification, without }
import /names { Name }
import /refusals { Refusal }
import /renames { Renames }
import ./blame { refuse_first }

pub spec fn edits_member_of(original: Side, edited: Side) -> Bool {
  any entry in edited.own.entries { changes_groups(entry, original, edited) }
}

// `memberOf` is never written, so an edit to it would be lost with no sign.
pub fn refuse_edited_member_of(original: Side, edited: Side) fails Refusal {
  claim fails == edits_member_of(original, edited)
  claim if fails refusal { edited.own.is_blamed_by(refusal) }

  refuse_first(edited.own, :edited_member_of, entry => changes_groups(entry, original, edited))
}

fn changes_groups(entry: Entry, original: Side, edited: Side) -> Bool {
  before = edited.version_of(entry)?.member_of() else []
  after = entry.member_of()
  before != after and groups_in(before, original, edited) != groups_in(after, original, edited)
}

// A value that isn't a name was still meant for a group.
type Group = key(List<u8>) | malformed(List<u8>)

fn groups_in(values: [[u8]], original: Side, edited: Side) -> Set<Group> {
  Set.of(values.map(value => group_named(value, original, edited) else :malformed(value)))
}

// Going back first also finds the new name for one that's only half renamed.
fn group_named(value: [u8], original: Side, edited: Side) -> Group? {
  name = try Name.parse(try value.utf8())
  Group.key(original.renames.renamed_key(edited.renames.renamed_key(name.key)))
}

pub spec fn names_leaver(edited: Side, leaver_keys: Set<List<u8>>) -> Bool {
  any entry in edited.own.entries {
    any key in entry.named_keys() { leaver_keys.has(key) }
  }
}

// A directory may drop such a reference by itself, and the reversal wouldn't put it back.
pub fn refuse_named_leavers(edited: Side, leaver_keys: Set<List<u8>>) fails Refusal {
  claim fails == names_leaver(edited, leaver_keys)
  claim if fails refusal { edited.own.is_blamed_by(refusal) }

  if leaver_keys.is_empty() { return }
  refuse_first(
    edited.own,
    :names_leaver,
    entry => entry.named_keys().any(key => leaver_keys.has(key)),
  )
}

// Whether an entry would be modified to match one that lacks its ID.
pub spec fn modifies_without_id(edited: Side) -> Bool {
  any entry in edited.own.entries { is_taken_over_by(entry, edited) }
}

spec fn is_taken_over_by(entry: Entry, edited: Side) -> Bool {
  any before in edited.other.entries {
    edited.matches(entry, before)
      and before.id() is not none
      and before.id() != entry.id()
      and not same_values(before.fields, entry.fields)
  }
}

// A joiner who's written under a leaver's name would get her account, along with its password.
pub fn refuse_lost_ids(edited: Side) fails Refusal {
  claim fails == modifies_without_id(edited)
  claim if fails refusal { edited.own.is_blamed_by(refusal) }

  refuse_first(edited.own, :lost_id, entry => takes_over_account(entry, edited))
}

fn takes_over_account(entry: Entry, edited: Side) -> Bool {
  claim result == is_taken_over_by(entry, edited)

  before = edited.version_of(entry) else return false
  if before.id() is none or before.id() == entry.id() { return false }
  Modification.between(before.fields, entry.fields) is not none
}

pub spec fn garbles_text(edited: Side, back: Renames) -> Bool {
  any entry in edited.own.entries { gains_garbled_text(entry, edited, back) }
}

// Any word of 4, 8 or 12 letters is valid base64, so text that's typed after `::` may decode.
pub fn refuse_garbled_text(edited: Side, back: Renames) fails Refusal {
  claim fails == garbles_text(edited, back)
  claim if fails refusal { edited.own.is_blamed_by(refusal) }

  refuse_first(edited.own, :garbled_text, entry => gains_garbled_text(entry, edited, back))
}

fn gains_garbled_text(entry: Entry, edited: Side, back: Renames) -> Bool {
  garbled = entry.fields.filter(field => field.is_garbled())
  if garbled.is_empty() { return false }
  before = edited.version_of(entry) else return true
  if not without(garbled, before.fields).is_empty() { return true }

  // `before` already has the values that its rename adds, which are those that the reversal drops.
  back.find(entry.name) is some(undo) and undo.before.dropped.any(field => field.is_garbled())
}
