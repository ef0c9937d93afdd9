// Refuses renames that a directory couldn't make, or couldn't undo.

import /comparisons { Side }
import /entries { Entry }
import /outlines { Outline }
import /refusals { Refusal }
import ./blame { refuse_first }

pub spec fn has_unsafe_rename(original: Side, edited: Side) -> Bool {
  if original.renames.list.is_empty() { return false }

  old_names = original.renames.vacated()
  new_names = edited.renames.vacated()
  (any entry in edited.own.entries {
    takes_name(entry, original, edited)
      or old_names.covers(entry.name.key)
      or refers_under(entry, old_names)
      or lacks_naming_value(edited, entry)
      or splits_naming_values(edited, entry)
      or rewrites_naming_value(edited, entry)
  })
    or (any entry in original.own.entries {
      new_names.covers(entry.name.key)
        or (original.renames.are_followed and refers_under(entry, new_names))
        or lacks_naming_value(original, entry)
        or rewrites_naming_value(original, entry)
    })
}

pub fn refuse_unsafe_renames(original: Side, edited: Side) fails Refusal {
  claim fails == has_unsafe_rename(original, edited)
  claim if fails refusal {
    original.own.is_blamed_by(refusal) or edited.own.is_blamed_by(refusal)
  }

  if original.renames.list.is_empty() { return }

  // Until an entry has its last name, it's at or under an old one. So if the copy has nothing
  // there, no entry is ever in another's way.
  old_names = original.renames.vacated()
  refuse_first(edited.own, :name_taken, entry => takes_name(entry, original, edited))
  refuse_first(edited.own, :left_at_old_name, entry => {
    old_names.covers(entry.name.key) or refers_under(entry, old_names)
  })

  // An entry under a new name shows that the directory has that name already.
  new_names = edited.renames.vacated()
  refuse_first(original.own, :ancestor_added, entry => new_names.covers(entry.name.key))

  // The reversal would rewrite such a reference, though the rename didn't.
  refuse_first(original.own, :early_reference, entry => {
    original.renames.are_followed and refers_under(entry, new_names)
  })

  refuse_first(original.own, :no_naming_value, entry => lacks_naming_value(original, entry))
  refuse_first(edited.own, :no_naming_value, entry => lacks_naming_value(edited, entry))
  refuse_first(edited.own, :split_naming, entry => splits_naming_values(edited, entry))
  refuse_first(original.own, :rewritten_naming, entry => rewrites_naming_value(original, entry))
  refuse_first(edited.own, :rewritten_naming, entry => rewrites_naming_value(edited, entry))
}

// Says whether an entry of the copy has a name that was another's, in full or within its parent.
fn takes_name(entry: Entry, original: Side, edited: Side) -> Bool {
  [entry.name, edited.renames.carried_name(entry.name)].any(name => {
    if original.own.find(name.key) is none { return false }
    if edited.version_of(entry) is some(version) and version.name.key != name.key { return true }
    original.renames.find(name) is some(rename) and rename.after.name.key != entry.name.key
  })
}

fn refers_under(entry: Entry, names: Outline) -> Bool {
  entry.named_keys().any(key => names.covers(key))
}

fn lacks_naming_value(side: Side, entry: Entry) -> Bool {
  side.renames.find(entry.name) is not none and not entry.has_naming_values()
}

fn splits_naming_values(side: Side, entry: Entry) -> Bool {
  side.renames.find(entry.name) is some(rename)
    and (rename.before.is_split() or rename.after.is_split())
}

// Two renames would change the same value, so what's left would depend on their order.
fn rewrites_naming_value(side: Side, entry: Entry) -> Bool {
  side.renames.are_followed
    and side.renames.find(entry.name) is some(rename)
    and rename.before.dropped.any(
      field => field.reference() is some(name) and side.renames.changes(name)
    )
}
