// Why checking the export as it stands after the renames protects the entries that it really had.

part of slips

pub proof fn Edit.does_no_harm(self, plan: Plan, original: Directory) {
  require not @has_slip(), plan.turns(@renamed, @edited)
  require every was in original.entries {
    any now in @renamed.entries { @forward.carry(was, now) }
  }

  claim names_no_leaver(original, @edited, @forward)
  claim modifies_by_id(plan, original, @edited, @forward)
}
