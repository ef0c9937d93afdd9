// Splits a plan into stages, for the option that puts deletions first.

part of plans

// Each stage is a plan with one kind of step, and they run in this order.
pub data Stages {
  // These have the entries as they are in the export, since no rename has been made yet.
  early_deletions: Plan,
  // The additions and renames.
  arrivals: Plan,
  late_deletions: Plan,
  modifications: Plan,
}

// An entry can't be deleted until those under it have moved out, so it waits for the renames. So do
// the leavers that the reversal has to add before it. All the others go first.
pub fn Stages.of(take plan: Plan, leavers: [Entry], renames: Renames) -> Stages {
  proved require is_sorted_by_name(leavers), every step in plan.leaving { step.rename is none }

  claim result.split(old plan)
  claim result.share_leavers(old plan, leavers, renames)
  claim result.keep_prerequisites(old plan)

  steps = (take plan.leaving).sorted_by(step => step.entry.name.key[..])
  waiting = ordering.with_prerequisites(occupied_keys(leavers, renames), steps)
  proof ordering.prerequisites_ignore_order(waiting, steps, old plan.leaving)
  early = steps_that_go_first(leavers, waiting, renames)
  late = steps.into_filtered(step => waiting.has(step.entry.name.key))
  prove every step in old plan.leaving { late.has(step) == waiting.has(step.entry.name.key) }
  prove every step in late { (old plan.leaving).has(step) }
  Stages {
    early_deletions: Plan { leaving: for_deleting(early) },
    arrivals: Plan { arriving: take plan.arriving, renames: take plan.renames },
    late_deletions: Plan { leaving: for_deleting(late) },
    modifications: Plan { modified: take plan.modified },
  }
}

pub fn Stages.in_turn(take self) -> List<Plan> {
  claim result == old [@early_deletions, @arrivals, @late_deletions, @modifications]

  [take @early_deletions, take @arrivals, take @late_deletions, take @modifications]
}

// Returns the keys, as they are after the renames, of the leavers that an entry moves out from.
fn occupied_keys(leavers: [Entry], renames: Renames) -> Set<List<u8>> {
  claim result.is_empty() or any entry in leavers { is_moved_out_of(entry, renames) }
  claim every entry in leavers {
    if is_moved_out_of(entry, renames) { result.has(renames.new_key(entry.name.key)) }
  }

  Set.of(leavers.filter_map(entry => {
    if renames.has_any_under(entry.name) { renames.renamed_key(entry.name.key) } else { none }
  }))
}

fn steps_that_go_first(leavers: [Entry], waiting: Set<List<u8>>, renames: Renames) -> List<Step> {
  from leavers
  proved require is_sorted_by_name(leavers)

  claim is_sorted_by_key(result)
  claim every step in result { step.rename is none and leavers.has(step.entry) }
  claim every step in result { not waiting.has(renames.new_key(step.entry.name.key)) }
  claim every entry in leavers {
    has_step_for(result, entry.name.key) != waiting.has(renames.new_key(entry.name.key))
  }

  leavers.filter_map(entry => {
    if waiting.has(renames.renamed_key(entry.name.key)) { none } else { Step { entry } }
  })
}

// Whether each stage has just its own kind of step. Those of the last three are the plan's.
pub spec fn Stages.split(self, plan: Plan) -> Bool {
  @early_deletions.only_deletes()
    and @arrivals.arriving == plan.arriving
    and @arrivals.renames == plan.renames
    and @arrivals.modified.is_empty()
    and @arrivals.leaving.is_empty()
    and @late_deletions.only_deletes()
    and (every step in @late_deletions.leaving { plan.leaving.has(step) })
    and @modifications.arriving.is_empty()
    and @modifications.modified == plan.modified
    and @modifications.leaving.is_empty()
}

spec fn Plan.only_deletes(self) -> Bool {
  @arriving.is_empty() and @modified.is_empty() and every step in @leaving { step.rename is none }
}

// Whether each of the plan's deletions that has to follow a late one is late too.
pub spec fn Stages.keep_prerequisites(self, plan: Plan) -> Bool {
  every step in @late_deletions.leaving {
    every other in plan.leaving {
      if ordering.is_prerequisite(other, step, plan.leaving) { @late_deletions.leaving.has(other) }
    }
  }
}

// Whether each leaver is deleted once, and no other entry is. That's either early, as the export
// has it, or else late, under the name that it has after the renames.
pub spec fn Stages.delete_each_leaver(self, comparison: Comparison) -> Bool {
  (every step in @early_deletions.leaving { comparison.original.entries.has(step.entry) })
    and (every entry in comparison.original.entries {
      Int(has_step_for(@early_deletions.leaving, entry.name.key))
          + Int(has_step_for(@late_deletions.leaving, comparison.forward.new_key(entry.name.key)))
        == Int(comparison.is_leaver(entry))
    })
}

// Whether all that's under an entry that's deleted early is deleted early too.
pub spec fn Stages.delete_whole_subtrees(self, original: Directory) -> Bool {
  every step in @early_deletions.leaving {
    every entry in original.entries {
      if step.entry.name.is_above(entry.name) {
        has_step_for(@early_deletions.leaving, entry.name.key)
      }
    }
  }
}

// Whether no deletion is late, unless an entry moves out from under a leaver.
pub spec fn Stages.only_wait_for_moves(self, comparison: Comparison) -> Bool {
  @late_deletions.leaving.is_empty() or any entry in comparison.original.entries {
    comparison.is_leaver(entry) and is_moved_out_of(entry, comparison.forward)
  }
}

spec fn is_moved_out_of(entry: Entry, renames: Renames) -> Bool {
  any rename in renames.list { entry.name.is_above(rename.before.name) }
}

spec fn has_step_for(steps: [Step], key: [u8]) -> Bool {
  any step in steps { step.entry.name.key == key }
}
