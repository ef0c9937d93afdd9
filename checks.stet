// Refuses a pair of files that can each be read, but have no safe plan.

import ./comparisons { Comparison, Side, are_missing_or_renamed }
import ./directories { Directory }
import ./entries { Entry, mixed_binary_keys, share_id }
import ./modifications { differ_in }
import ./outlines { Outline, subtrees_are_contiguous }
import ./refusals { Problem, Refusal }

pub fn refuse_unsafe(comparison: Comparison) fails Refusal {
  claim fails == has_no_plan(comparison)
  claim if fails refusal {
    comparison.original.is_blamed_by(refusal) or comparison.edited.is_blamed_by(refusal)
  }

  (original, edited) = comparison.sides()
  refuse_unclear_ids(original.own)
  refuse_unclear_ids(edited.own)
  refuse_unsafe_renames(original, edited)
  refuse_only_ids(original)
  refuse_only_ids(edited)

  leaving = original.missing_or_renamed()
  arriving = edited.missing_or_renamed()

  // This comes early, since a stray space in a parent's name also leaves its children as orphans.
  refuse_respaced_names(arriving, leaving, original)
  refuse_hidden_passwords(edited)
  refuse_partial_subtrees(leaving, original, :ancestor_deleted)
  refuse_partial_subtrees(arriving, edited, :ancestor_added)
  refuse_mixed_binary(original)
  refuse_mixed_binary(edited)
}

// Blames the first entry in the file that's at fault.
pub fn refuse_first(directory: Directory, problem: Problem, is_at_fault: pure fn(Entry) -> Bool)
    fails Refusal {
  claim fails == any entry in directory.entries { is_at_fault(entry) }
  claim if fails refusal { directory.is_blamed_by(refusal) }

  lines = directory.entries.filter_map(entry => if is_at_fault(entry) { entry.line } else { none })
  if lines.min() is some(line) { fail Refusal { file: directory.file, line, problem } }
}

fn refuse_unclear_ids(directory: Directory) fails Refusal {
  claim fails == has_unclear_id(directory)
  claim if fails refusal { directory.is_blamed_by(refusal) }

  var seen = Set<[u8]>()
  order = directory.entries.sorted_indexes((a, b) => a.line < b.line)
  for i, at in order {
    invariant every k in 0..i {
      not directory.entries[order[k]].has_two_ids()
        and if directory.entries[order[k]].id() is some(earlier) { seen.has(earlier) }
    }

    invariant every j in 0..i {
      every k in 0..j {
        not share_id(directory.entries[order[k]], directory.entries[order[j]])
      }
    }

    entry = directory.entries[at]
    id = entry.id() else continue
    if entry.has_two_ids() or not seen.add(id) {
      problem = if entry.has_two_ids() { Problem.two_ids } else { :duplicate_id }
      fail Refusal { file: directory.file, line: entry.line, problem }
    }
  }

  prove every k in 0..directory.entries.size {
    order.has(k) and not directory.entries[k].has_two_ids()
  }
}

fn refuse_unsafe_renames(original: Side, edited: Side) fails Refusal {
  claim fails == has_unsafe_rename(original, edited)
  claim if fails refusal {
    original.own.is_blamed_by(refusal) or edited.own.is_blamed_by(refusal)
  }

  if original.renames.list.is_empty() { return }

  // Until an entry has its last name, it's at or under an old one. So if the copy has nothing
  // there, no entry is ever in another's way.
  old_names = original.renames.vacated()
  refuse_first(edited.own, :name_taken, entry => takes_name(entry, original, edited))
  refuse_first(edited.own, :left_at_old_name, entry => {
    old_names.covers(entry.name.key) or refers_under(entry, old_names)
  })

  // An entry under a new name shows that the directory has that name already.
  new_names = edited.renames.vacated()
  refuse_first(original.own, :ancestor_added, entry => new_names.covers(entry.name.key))

  // The reversal would rewrite such a reference, though the rename didn't.
  refuse_first(original.own, :early_reference, entry => {
    original.renames.are_followed and refers_under(entry, new_names)
  })

  refuse_first(original.own, :no_naming_value, entry => lacks_naming_value(original, entry))
  refuse_first(edited.own, :no_naming_value, entry => lacks_naming_value(edited, entry))
  refuse_first(edited.own, :split_naming, entry => splits_naming_values(edited, entry))
  refuse_first(original.own, :rewritten_naming, entry => rewrites_naming_value(original, entry))
  refuse_first(edited.own, :rewritten_naming, entry => rewrites_naming_value(edited, entry))
}

// Says whether an entry of the copy has a name that was another's, in full or within its parent.
fn takes_name(entry: Entry, original: Side, edited: Side) -> Bool {
  [entry.name, edited.renames.carried_name(entry.name)].any(name => {
    if original.own.find(name) is none { return false }
    if edited.version_of(entry) is some(version) and version.name.key != name.key { return true }
    original.renames.find(name) is some(rename) and rename.after.name.key != entry.name.key
  })
}

fn refers_under(entry: Entry, names: Outline) -> Bool {
  entry.named_keys().any(key => names.covers(key))
}

fn lacks_naming_value(side: Side, entry: Entry) -> Bool {
  side.renames.find(entry.name) is not none and not entry.has_naming_values()
}

fn splits_naming_values(side: Side, entry: Entry) -> Bool {
  side.renames.find(entry.name) is some(rename)
    and (rename.before.is_split() or rename.after.is_split())
}

// Two renames would change the same value, so what's left would depend on their order.
fn rewrites_naming_value(side: Side, entry: Entry) -> Bool {
  side.renames.are_followed
    and side.renames.find(entry.name) is some(rename)
    and rename.before.dropped.any(
      field => field.reference() is some(name) and side.renames.changes(name)
    )
}

// One of the two plans would add such an entry with no attributes.
fn refuse_only_ids(side: Side) fails Refusal {
  claim fails == deletes_only_ids(side)
  claim if fails refusal { side.own.is_blamed_by(refusal) }

  refuse_first(side.own, :only_ids, entry => {
    not entry.has_values_to_add(side.own.dialect) and side.version_of(entry) is none
  })
}

// A directory takes two names that differ only in spacing for one. It would refuse the new one, and
// might then delete the entry that has the old one. But one entry may go from either to the other.
fn refuse_respaced_names(arriving: [read Entry], leaving: [read Entry], original: Side)
    fails Refusal {
  claim fails == any entry in arriving {
    any other in leaving { is_respaced(original, other, entry) }
  }

  claim if fails refusal {
    refusal.file == original.other.file and any entry in arriving { entry.line == refusal.line }
  }

  if arriving.is_empty() or leaving.is_empty() { return }

  holders =
    leaving.group_by(entry => original.renames.carried_name(entry.name).key_without_spacing())
  respaced = arriving.filter(entry => {
    holders.get(entry.name.key_without_spacing()) is some(others)
      and others.any(other => original.renames.new_name(other.name).key != entry.name.key)
  })

  if respaced.map(entry => entry.line).min() is some(line) {
    fail Refusal { file: original.other.file, line, problem: :respaced_name }
  }
}

// If the export hides an entry's password, adding another would leave the old one working, and
// replacing it would lose a value that the reversal can't restore.
fn refuse_hidden_passwords(edited: Side) fails Refusal {
  claim fails == adds_first_password(edited)
  claim if fails refusal { edited.own.is_blamed_by(refusal) }

  refuse_first(edited.own, :hidden_password, after => {
    after.has_password() and edited.version_of(after) is some(before) and not before.has_password()
  })
}

// One of the two plans will delete the missing entries, and a directory only deletes an entry with
// nothing under it. So this fails with `problem` if the other file has a descendant of one, and
// also if a descendant is in neither file.
fn refuse_partial_subtrees(changed: [read Entry], side: Side, problem: Problem) fails Refusal {
  proved require are_missing_or_renamed(changed, side)

  claim fails == (leaves_orphan(side) or skips_level(side))
  claim if fails refusal {
    side.own.is_blamed_by(refusal) or side.other.is_blamed_by(refusal)
  }

  for entry in changed {
    name = side.renames.new_name(entry.name)
    if side.other.first_in_subtree(name) is some(first) and name.is_above(first.name) {
      fail Refusal { file: side.other.file, line: first.line, problem }
    }
  }

  refuse_skipped_levels(changed, side)
}

fn refuse_skipped_levels(changed: [read Entry], side: Side) fails Refusal {
  proved require are_missing_or_renamed(changed, side)

  claim fails == skips_level(side)
  claim if fails refusal { side.own.is_blamed_by(refusal) }

  outline = Outline.of(changed.map(entry => entry.name.key))
  for i, entry in changed {
    above = outline.above[i] else continue
    if side.renames.find(changed[above].name) is none and not side.own.has_parent_of(entry.name) {
      prove is_deleted_above(side, changed[above], entry)
      fail Refusal { file: side.own.file, line: entry.line, problem: :missing_parent }
    }
  }

  prove every i in 0..changed.size {
    every k in 0..changed.size {
      if is_deleted_above(side, changed[k], changed[i]) { side.own.has_parent_of(changed[i].name) }
    }
  } by {
    prove k < i and outline.keys[i].starts_with(outline.keys[k])
    spec nearest = outline.above[i] else -1
    prove k <= nearest < i and changed[nearest].name.is_above(changed[i].name)
    subtrees_are_contiguous(outline.keys[k], outline.keys[nearest], outline.keys[i])
    prove not side.renames.has(changed[nearest].name)
  }
}

// `photo` and `photo;binary` are one attribute by RFC 4522, but two on some servers. If an entry
// has both, no change to either is right for every server, and replacing one may wipe out the
// other.
fn refuse_mixed_binary(side: Side) fails Refusal {
  claim fails == changes_mixed_binary(side)
  claim if fails refusal { side.own.is_blamed_by(refusal) }

  for entry in side.own.entries {
    mixed = mixed_binary_keys(entry.fields)
    if mixed.is_empty() { continue }
    if side.version_of(entry) is some(version) and differ_in(mixed, entry.fields, version.fields) {
      fail Refusal { file: side.own.file, line: entry.line, problem: :mixed_binary }
    }
  }
}

// Whether the changes or their reversal would have to do something that isn't safe.
pub spec fn has_no_plan(comparison: Comparison) -> Bool {
  (original, edited) = comparison.sides()
  is_unsafe(original)
    or is_unsafe(edited)
    or has_unsafe_rename(original, edited)
    or respaces_name(original, edited)
    or adds_first_password(edited)
}

// The faults that are the same in either direction.
spec fn is_unsafe(side: Side) -> Bool {
  has_unclear_id(side.own)
    or deletes_only_ids(side)
    or leaves_orphan(side)
    or skips_level(side)
    or changes_mixed_binary(side)
}

spec fn has_unsafe_rename(original: Side, edited: Side) -> Bool {
  if original.renames.list.is_empty() { return false }

  old_names = original.renames.vacated()
  new_names = edited.renames.vacated()
  (any entry in edited.own.entries {
    takes_name(entry, original, edited)
      or old_names.covers(entry.name.key)
      or refers_under(entry, old_names)
      or lacks_naming_value(edited, entry)
      or splits_naming_values(edited, entry)
      or rewrites_naming_value(edited, entry)
  })
    or (any entry in original.own.entries {
      new_names.covers(entry.name.key)
        or (original.renames.are_followed and refers_under(entry, new_names))
        or lacks_naming_value(original, entry)
        or rewrites_naming_value(original, entry)
    })
}

spec fn has_unclear_id(directory: Directory) -> Bool {
  not directory.has_distinct_ids() or any entry in directory.entries { entry.has_two_ids() }
}

spec fn deletes_only_ids(side: Side) -> Bool {
  any entry in side.own.entries {
    not entry.has_values_to_add(side.own.dialect) and side.is_missing(entry)
  }
}

// Whether one entry gives up a name, and another gets it with other spacing.
spec fn respaces_name(original: Side, edited: Side) -> Bool {
  any a in original.own.entries {
    any b in edited.own.entries {
      original.is_missing_or_renamed(a)
        and edited.is_missing_or_renamed(b)
        and is_respaced(original, a, b)
    }
  }
}

spec fn is_respaced(original: Side, a: Entry, b: Entry) -> Bool {
  not original.matches(a, b)
    and original.renames.carried_name(a.name).key_without_spacing() == b.name.key_without_spacing()
}

// Whether the copy gives a password to an entry that the export shows with none.
spec fn adds_first_password(edited: Side) -> Bool {
  any b in edited.own.entries {
    any a in edited.other.entries {
      edited.matches(b, a) and b.has_password() and not a.has_password()
    }
  }
}

// Whether going to the other file changes an attribute that's both with and without `;binary`.
spec fn changes_mixed_binary(side: Side) -> Bool {
  any a in side.own.entries {
    any b in side.other.entries {
      side.matches(a, b) and differ_in(mixed_binary_keys(a.fields), a.fields, b.fields)
    }
  }
}

// Whether it deletes an entry from above one that's still there.
spec fn leaves_orphan(side: Side) -> Bool {
  any a in side.own.entries {
    side.is_missing(a)
      and any b in side.other.entries { b.name.key.starts_with(side.renames.new_key(a.name.key)) }
  }
}

// Whether it deletes an entry from above one that the file leaves out, though it has its child.
spec fn skips_level(side: Side) -> Bool {
  any lower in side.own.entries {
    side.is_missing_or_renamed(lower)
      and not side.own.has_parent_of(lower.name)
      and any upper in side.own.entries { is_deleted_above(side, upper, lower) }
  }
}

// A renamed entry between the two would take the lower one along.
spec fn is_deleted_above(side: Side, upper: Entry, lower: Entry) -> Bool {
  side.is_missing(upper) and upper.name.is_above(lower.name) and every entry in side.own.entries {
    if entry.name.key.starts_with(upper.name.key) and entry.name.is_above(lower.name) {
      not side.renames.has(entry.name)
    }
  }
}
