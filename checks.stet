// Refuses a pair of files that can each be read, but have no safe plan or have a slip. The checks
// are in checks/, each beside its specification, and this puts them in order.

import ./checks/ids
import ./checks/renaming
import ./checks/slips
import ./checks/spacing
import ./checks/subtrees
import ./checks/values
import ./comparisons { Comparison, Side }
import ./refusals { Refusal }
import ./renames { Renames }

// Whether the changes or their reversal would have to do something that isn't safe, or isn't meant.
pub spec fn has_fault(comparison: Comparison) -> Bool {
  (original, edited) = comparison.sides()
  is_unsafe(original)
    or is_unsafe(edited)
    or renaming.has_unsafe_rename(original, edited)
    or spacing.respaces_name(original, edited)
    or values.adds_first_password(edited)
    or slips.edits_member_of(original, edited)
    or slips.names_leaver(edited, comparison.leaver_keys)
}

// The faults that are the same in either direction.
spec fn is_unsafe(side: Side) -> Bool {
  ids.has_unclear_id(side.own)
    or values.has_nothing_to_add(side)
    or subtrees.leaves_orphan(side)
    or subtrees.skips_level(side)
    or values.changes_mixed_binary(side)
}

pub fn refuse_faults(comparison: Comparison) fails Refusal {
  claim fails == has_fault(comparison)
  claim if fails refusal {
    comparison.original.is_blamed_by(refusal) or comparison.edited.is_blamed_by(refusal)
  }

  (original, edited) = comparison.sides()
  ids.refuse_unclear_ids(original.own)
  ids.refuse_unclear_ids(edited.own)
  renaming.refuse_unsafe_renames(original, edited)
  values.refuse_nothing_to_add(original)
  values.refuse_nothing_to_add(edited)

  leaving = original.missing_or_renamed()
  arriving = edited.missing_or_renamed()

  // This comes early, since a stray space in a parent's name also leaves its children as orphans.
  spacing.refuse_respaced_names(arriving, leaving, original)
  values.refuse_hidden_passwords(edited)
  subtrees.refuse_partial_subtrees(leaving, original, :ancestor_deleted)
  subtrees.refuse_partial_subtrees(arriving, edited, :ancestor_added)
  values.refuse_mixed_binary(original)
  values.refuse_mixed_binary(edited)

  slips.refuse_edited_member_of(original, edited)
  slips.refuse_named_leavers(edited, comparison.leaver_keys)
}

pub spec fn has_fault_after_renames(edited: Side, back: Renames) -> Bool {
  slips.modifies_without_id(edited) or slips.garbles_text(edited, back)
}

// The last checks wait for the renames, since what those do to an entry isn't a modification.
pub fn refuse_faults_after_renames(edited: Side, back: Renames) fails Refusal {
  claim fails == has_fault_after_renames(edited, back)
  claim if fails refusal { edited.own.is_blamed_by(refusal) }

  slips.refuse_lost_ids(edited)
  slips.refuse_garbled_text(edited, back)
}
