// Why the plan, which is made after the renames, does no harm to the entries that the export had.

part of ldif

proof fn no_account_is_made_anew(plan: Plan, comparison: Comparison, after_renames: Directory) {
  require comparison.forward.lead_to(comparison.original.entries, comparison.edited)
  require plan.turns(after_renames, comparison.edited)
  require every step in plan.leaving { step.rename is none }
  require every was in comparison.original.entries {
    any now in after_renames.entries { comparison.forward.carry(was, now) }
  }

  require every now in after_renames.entries {
    any was in comparison.original.entries { comparison.forward.carry(was, now) }
  }

  claim keeps_entries_with_ids(plan, comparison)
}

proof fn no_leaver_is_named(comparison: Comparison) {
  require comparison.knows_leavers()
  require not slips.names_leaver(comparison.sides().1, comparison.leaver_keys)

  claim names_no_leaver(comparison)
}

proof fn no_account_is_taken_over(plan: Plan, comparison: Comparison, after_renames: Directory) {
  require not slips.modifies_without_id(Side.after_renames(comparison.edited, after_renames))
  require plan.turns(after_renames, comparison.edited)
  require every was in comparison.original.entries {
    any now in after_renames.entries { comparison.forward.carry(was, now) }
  }

  claim modifies_by_id(plan, comparison)
}
