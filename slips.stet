// Refuses a copy whose changes a directory would accept, though they don't do what staff meant.

part proofs/slips

import ./checks/blame { refuse_first }
import ./directories { Directory }
import ./entries { Entry, same_values }
import ./modifications { Modification, without }
import ./names { Name }
import ./plans { Plan, is_leaver }
import ./refusals { Refusal }
import ./renames { Renames }

// `renamed` is the export as it stands after the renames, so its entries match the copy's by name.
pub data Edit {
  renamed: read Directory,
  edited: read Directory,
  forward: read Renames,
  back: read Renames,
  leaver_keys: read Set<List<u8>>,
}

pub fn Edit.refuse_slips(self) fails Refusal {
  claim fails == @has_slip()
  claim if fails refusal { @edited.is_blamed_by(refusal) }

  refuse_first(@edited, :edited_member_of, entry => @changes_groups_of(entry))
  @refuse_named_leavers()
  refuse_first(@edited, :lost_id, entry => @takes_over_account(entry))
  refuse_first(@edited, :garbled_text, entry => @garbles_text_of(entry))
}

pub spec fn Edit.has_slip(self) -> Bool {
  any entry in @edited.entries {
    @changes_groups_of(entry)
      or @names_leaver(entry)
      or @modifies_without_id(entry)
      or @garbles_text_of(entry)
  }
}

// `memberOf` is never written, so an edit to it would be lost with no sign.
fn Edit.changes_groups_of(self, entry: Entry) -> Bool {
  before = @renamed.find(entry.name.key)?.member_of() else []
  after = entry.member_of()
  before != after and @groups_in(before) != @groups_in(after)
}

// A value that isn't a name was still meant for a group.
type Group = key(List<u8>) | malformed(List<u8>)

fn Edit.groups_in(self, values: [[u8]]) -> Set<Group> {
  Set.of(values.map(value => @group_named(value) else :malformed(value)))
}

// Going back first also finds the new name for one that's only half renamed.
fn Edit.group_named(self, value: [u8]) -> Group? {
  name = try Name.parse(try value.utf8())
  Group.key(@forward.new_name(@back.new_name(name)).key)
}

// A directory may drop such a reference by itself, and the reversal wouldn't put it back.
fn Edit.refuse_named_leavers(self) fails Refusal {
  claim fails == any entry in @edited.entries { @names_leaver(entry) }
  claim if fails refusal { @edited.is_blamed_by(refusal) }

  if @leaver_keys.is_empty() { return }
  refuse_first(
    @edited,
    :names_leaver,
    entry => entry.named_keys().any(key => @leaver_keys.has(key)),
  )
}

spec fn Edit.names_leaver(self, entry: Entry) -> Bool {
  any key in entry.named_keys() { @leaver_keys.has(key) }
}

// A joiner who's written under a leaver's name would get her account, along with its password.
fn Edit.takes_over_account(self, entry: Entry) -> Bool {
  claim result == @modifies_without_id(entry)

  before = @renamed.find(entry.name.key) else return false
  if before.id() is none or before.id() == entry.id() { return false }
  Modification.between(before.fields, entry.fields) is not none
}

spec fn Edit.modifies_without_id(self, entry: Entry) -> Bool {
  any other in @renamed.entries {
    other.name.key == entry.name.key
      and other.id() is not none
      and other.id() != entry.id()
      and not same_values(other.fields, entry.fields)
  }
}

// Any word of 4, 8 or 12 letters is valid base64, so text that's typed after `::` may decode.
fn Edit.garbles_text_of(self, entry: Entry) -> Bool {
  garbled = entry.fields.filter(field => field.is_garbled())
  if garbled.is_empty() { return false }
  before = @renamed.find(entry.name.key) else return true
  if not without(garbled, before.fields).is_empty() { return true }

  // `before` already has the values that its rename adds, which are those that the reversal drops.
  @back.find(entry.name) is some(undo) and undo.before.dropped.any(field => field.is_garbled())
}

pub spec fn names_no_leaver(original: Directory, edited: Directory, renames: Renames) -> Bool {
  every leaver in original.entries {
    if is_leaver(leaver, edited, renames) {
      every entry in edited.entries { not entry.named_keys().has(renames.new_key(leaver.name.key)) }
    }
  }
}

// Whether each entry with an ID is only modified to match one that has the same ID.
pub spec fn modifies_by_id(
  plan: Plan,
  original: Directory,
  edited: Directory,
  renames: Renames,
) -> Bool {
  every step in plan.modified {
    every entry in original.entries {
      if entry.id() is not none and renames.new_key(entry.name.key) == step.name.key {
        any other in edited.entries { other.name.key == step.name.key and other.id() == entry.id() }
      }
    }
  }
}
