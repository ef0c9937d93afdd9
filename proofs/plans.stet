// Why deleting first deletes the same entries, and none that has another under it.

part of plans

spec fn are_leavers(
  leavers: [Entry],
  original: Directory,
  edited: Directory,
  renames: Renames,
) -> Bool {
  (every entry in leavers {
    original.entries.has(entry) and is_leaver(entry, edited, renames)
  })
    and (every entry in original.entries {
      leavers.has(entry) or not is_leaver(entry, edited, renames)
    })
}

// Whether a leaver goes first just if this plan's step for it doesn't wait.
spec fn Plan.shares_leavers(
  self,
  first: Plan,
  middle: Plan,
  leavers: [Entry],
  renames: Renames,
) -> Bool {
  (every step in first.leaving {
    leavers.has(step.entry) and not is_moved_out_of(step.entry, renames)
  })
    and (every entry in leavers {
      key = renames.new_key(entry.name.key)
      if has_step_for(@leaving, key) {
        has_step_for(first.leaving, entry.name.key) != has_step_for(middle.leaving, key)
      }
    })
    and (middle.leaving.is_empty() or any entry in leavers { is_moved_out_of(entry, renames) })
}

pub proof fn stages_delete_the_leavers(
  stages: [Plan],
  plan: Plan,
  leavers: [Entry],
  original: Directory,
  renamed: Directory,
  edited: Directory,
  renames: Renames,
) {
  require plan.is_split_into(stages), plan.shares_leavers(stages[0], stages[1], leavers, renames)
  require plan.keeps_prerequisites_in(stages[1]), are_leavers(leavers, original, edited, renames)
  require cover_missing(plan.leaving, renamed, edited),
    every step in plan.leaving { step.rename is none }
  require every was in original.entries {
    any now in renamed.entries { now.name.key == renames.new_key(was.name.key) }
  }

  // The checks refuse a copy that has an entry under a leaver.
  require every entry in leavers {
    every other in edited.entries {
      not other.name.key.starts_with(renames.new_key(entry.name.key))
    }
  }

  claim delete_each_leaver(stages[0], stages[1], original, edited, renames)
  claim stages[0].deletes_whole_subtrees(original)

  prove every entry in original.entries {
    has_step_for(plan.leaving, renames.new_key(entry.name.key)) == is_leaver(entry, edited, renames)
  }

  prove every step in stages[0].leaving {
    every entry in original.entries {
      if step.entry.name.is_above(entry.name) { has_step_for(stages[0].leaving, entry.name.key) }
    }
  } by {
    renames.keeps_descendant(step.entry.name, entry.name)
    prove is_leaver(entry, edited, renames) and leavers.has(entry)
    prove not has_step_for(stages[1].leaving, renames.new_key(step.entry.name.key))

    // If the lower entry waited, the upper one would have to.
    prove not has_step_for(stages[1].leaving, renames.new_key(entry.name.key))
  }
}
