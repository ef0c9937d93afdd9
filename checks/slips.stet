// Refuses a copy whose changes a directory would accept, though they don't do what staff meant.

import /comparisons { Side }
import /entries { Entry, same_values }
import /modifications { Modification, without }
import /names { Name }
import /refusals { Refusal }
import ./blame { refuse_first }

pub spec fn edits_member_of(original: Side, edited: Side) -> Bool {
  any entry in edited.own.entries { changes_groups(entry, original, edited) }
}

// `memberOf` is never written, so an edit to it would be lost with no sign.
pub fn refuse_edited_member_of(original: Side, edited: Side) fails Refusal {
  claim fails == edits_member_of(original, edited)
  claim if fails refusal { edited.own.is_blamed_by(refusal) }

  refuse_first(edited.own, :edited_member_of, entry => changes_groups(entry, original, edited))
}

fn changes_groups(entry: Entry, original: Side, edited: Side) -> Bool {
  before = edited.version_of(entry)?.member_of() else []
  after = entry.member_of()
  before != after and groups_in(before, original, edited) != groups_in(after, original, edited)
}

// A value that isn't a name was still meant for a group.
type Group = key(List<u8>) | malformed(List<u8>)

fn groups_in(values: [[u8]], original: Side, edited: Side) -> Set<Group> {
  Set.of(values.map(value => group_named(value, original, edited) else :malformed(value)))
}

// Going back first also finds the new name for one that's only half renamed.
fn group_named(value: [u8], original: Side, edited: Side) -> Group? {
  name = try Name.parse(try value.utf8())
  Group.key(original.renames.renamed_key(edited.renames.renamed_key(name.key)))
}

pub spec fn names_leaver(edited: Side, leaver_keys: Set<List<u8>>) -> Bool {
  any entry in edited.own.entries {
    any key in entry.named_keys() { leaver_keys.has(key) }
  }
}

// A directory may drop such a reference by itself, and the reversal wouldn't put it back.
pub fn refuse_named_leavers(edited: Side, leaver_keys: Set<List<u8>>) fails Refusal {
  claim fails == names_leaver(edited, leaver_keys)
  claim if fails refusal { edited.own.is_blamed_by(refusal) }

  if leaver_keys.is_empty() { return }
  refuse_first(
    edited.own,
    :names_leaver,
    entry => entry.named_keys().any(key => leaver_keys.has(key)),
  )
}

// Whether an entry would be modified to match one that lacks its ID.
pub spec fn modifies_without_id(original: Side) -> Bool {
  any a in original.own.entries {
    any b in original.other.entries { original.matches(a, b) and is_taken_over(a, b, original) }
  }
}

// A joiner who's written under a leaver's name would get her account, along with its password.
pub fn refuse_lost_ids(original: Side) fails Refusal {
  claim fails == modifies_without_id(original)
  claim if fails refusal { original.other.is_blamed_by(refusal) }

  lines = original.own.entries.filter_map(before => {
    if before.id() is none { return none }
    after = try original.version_of(before)
    if takes_over(before, after, original) { after.line } else { none }
  })

  if lines.min() is some(line) {
    fail Refusal { file: original.other.file, line, problem: :lost_id }
  }
}

spec fn is_taken_over(before: Entry, after: Entry, original: Side) -> Bool {
  before.id() is not none
    and before.id() != after.id()
    and not same_values(original.renames.new_fields(before, original.other), after.fields)
}

fn takes_over(before: Entry, after: Entry, original: Side) -> Bool {
  claim result == is_taken_over(before, after, original)

  if before.id() is none or before.id() == after.id() { return false }

  // What a rename does to the values needs no modification.
  if original.renames.may_change_values_of(before) {
    renamed = original.renames.renamed(before, original.other)
    return Modification.between(renamed.fields, after.fields) is not none
  }

  Modification.between(before.fields, after.fields) is not none
}

pub spec fn garbles_text(edited: Side) -> Bool {
  any entry in edited.own.entries { gains_garbled_text(entry, edited) }
}

// Any word of 4, 8 or 12 letters is valid base64, so text that's typed after `::` may decode.
pub fn refuse_garbled_text(edited: Side) fails Refusal {
  claim fails == garbles_text(edited)
  claim if fails refusal { edited.own.is_blamed_by(refusal) }

  refuse_first(edited.own, :garbled_text, entry => gains_garbled_text(entry, edited))
}

fn gains_garbled_text(entry: Entry, edited: Side) -> Bool {
  garbled = entry.fields.filter(field => field.is_garbled())
  if garbled.is_empty() { return false }
  before = edited.version_of(entry) else return true
  not without(garbled, before.fields).is_empty()
}
