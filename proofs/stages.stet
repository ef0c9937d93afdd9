// Why deleting first deletes the same entries, and none that has another under it.

part of plans

// Whether a leaver goes first just if the plan's step for it doesn't wait.
spec fn Stages.share_leavers(self, plan: Plan, leavers: [Entry], renames: Renames) -> Bool {
  early = @early_deletions.leaving
  late = @late_deletions.leaving
  (every step in early {
    leavers.has(step.entry) and not is_moved_out_of(step.entry, renames)
  })
    and (every entry in leavers {
      key = renames.new_key(entry.name.key)
      if has_step_for(plan.leaving, key) {
        has_step_for(early, entry.name.key) != has_step_for(late, key)
      }
    })
    and (late.is_empty() or any entry in leavers { is_moved_out_of(entry, renames) })
}

pub proof fn stages_delete_the_leavers(
  stages: Stages,
  plan: Plan,
  leavers: [Entry],
  comparison: Comparison,
  after_renames: Directory,
) {
  spec original = comparison.original
  spec edited = comparison.edited
  spec renames = comparison.forward
  spec early = stages.early_deletions.leaving
  spec late = stages.late_deletions.leaving

  require stages.split(plan), stages.share_leavers(plan, leavers, renames)
  require stages.keep_prerequisites(plan), comparison.are_leavers(leavers)
  require cover_missing(plan.leaving, after_renames, edited),
    every step in plan.leaving { step.rename is none }
  require every was in original.entries {
    any now in after_renames.entries { now.name.key == renames.new_key(was.name.key) }
  }

  // The checks refuse a copy that has an entry under a leaver.
  require every entry in leavers {
    every other in edited.entries {
      not other.name.key.starts_with(renames.new_key(entry.name.key))
    }
  }

  claim stages.delete_each_leaver(comparison)
  claim stages.delete_whole_subtrees(original)

  // The plan deletes just the leavers, under their new names.
  prove every entry in original.entries {
    has_step_for(plan.leaving, renames.new_key(entry.name.key)) == comparison.is_leaver(entry)
  }

  prove every step in early {
    every entry in original.entries {
      if step.entry.name.is_above(entry.name) { has_step_for(early, entry.name.key) }
    }
  } by {
    renames.keeps_descendant(step.entry.name, entry.name)

    // The lower entry stays under the upper one, so the copy can't have it.
    prove comparison.is_leaver(entry) and leavers.has(entry)
    prove not has_step_for(late, renames.new_key(step.entry.name.key))

    // If the lower entry waited, the upper one would have to.
    prove not has_step_for(late, renames.new_key(entry.name.key))
  }
}
