// The order in which a directory can add new entries, and give others their new names.

part proofs/ordering

import ./entries { Entry }
import ./outlines { Outline }
import ./rings

// An entry that's added, deleted or renamed. Its place in a plan says which way it goes. Deletions
// are ordered as the additions that undo them, and then reversed.
pub data Step {
  entry: read Entry,
  // If it's renamed, the position of its rename in the plan.
  rename: Int? = none,
  // The keys of other entries that count as named by it, on account of renames.
  also_named: List<List<u8>> = [],
}

// Returns none for a rename, since the entry's references are left to its modification.
fn Step.named_keys(self) -> List<List<u8>>? {
  if @rename is not none { return none }
  var keys = @entry.named_keys()
  keys.extend(@also_named)
  keys
}

// Puts each entry after its parent and after those that it names. That can't be done in a ring, so
// a ring's entries stay in the order of their keys, which has parents first.
pub fn for_adding(take steps: List<Step>) -> List<Step> {
  proved require is_sorted_by_key(steps)

  claim is_permutation(result, steps)
  claim (every step in result { steps.has(step) }) and (every step in steps { result.has(step) })
  claim has_parents_first(result) and has_named_first(result)

  needed = needed_positions(steps)
  ranks = rings.ranks(needed)
  order = if needs_no_sorting(needed, ranks) {
    List.filled_by(steps.size, i => i)
  } else {
    ranks.sorted_indexes((a, b) => a < b)
  }

  prove every j in 0..steps.size {
    every i in 0..steps.size {
      if steps[j].entry.name.key.starts_with(steps[i].entry.name.key) { ranks[i] <= ranks[j] }
    }
  } by {
    ancestors_rank_no_higher(steps, needed, ranks, i, j)
  }

  ordered = order.map(i => steps[i])
  proof positions_permute(steps, order)
  prove every j in 0..order.size {
    every i in 0..j {
      if names(ordered[i], ordered[j]) { leads_to(ordered, ordered[j], ordered[i]) }
    }
  } by {
    prove needed[order[i]].has(order[j])
    paths_are_chains(steps, needed, ordered, order[j], order[i])
  }

  ordered
}

// Returns these keys, and those of all the steps that have to be added before them. That's so of an
// entry above, and of one that's named outside a ring.
pub fn with_prerequisites(take keys: Set<List<u8>>, steps: [Step]) -> Set<List<u8>> {
  proved require is_sorted_by_key(steps)

  claim every key in old keys { result.has(key) }
  claim has_prerequisites(result, steps)
  claim if (old keys).is_empty() { result.is_empty() }

  if keys.is_empty() { return keys }

  needed = needed_positions(steps)
  ranks = rings.ranks(needed)

  // One pass is enough, since a step is visited before its prerequisites.
  order = ranks.sorted_indexes((a, b) => a < b)
  for at, i in reverse order {
    invariant every k in at..order.size { is_settled(order[k], keys, steps, needed, ranks) }

    name = steps[i].entry.name
    if not keys.has(name.key) { continue }
    spec earlier = keys
    for done, j in needed[i] {
      invariant every key in earlier { keys.has(key) }
      invariant every k in at..order.size {
        keys.has(steps[order[k]].entry.name.key) == earlier.has(steps[order[k]].entry.name.key)
      }

      invariant every k in needed[i][..done] {
        if goes_before(k, i, steps, ranks) { keys.has(steps[k].entry.name.key) }
      }

      other = steps[j].entry.name
      if ranks[j] < ranks[i] or other.is_above(name) { keys.add(other.key) }
    }
  }

  proof settled_steps_have_prerequisites(keys, steps, needed, ranks)
  keys
}

// Sorting by rank gathers each ring together, which would move entries that are fine as they are.
fn needs_no_sorting(needed: [List<Int>], ranks: [Int]) -> Bool {
  proved require rings.is_graph(needed), ranks.size == needed.size

  claim result == every i in 0..needed.size {
    every j in needed[i] { j <= i or ranks[j] == ranks[i] }
  }

  for i, positions in needed {
    if positions.any(j => j > i and ranks[j] != ranks[i]) { return false }
  }

  true
}

// Returns the positions of the steps that each one names, and of the nearest above it.
fn needed_positions(steps: [Step]) -> List<List<Int>> {
  proved require is_sorted_by_key(steps)

  claim are_needed_positions(result, steps)

  outline = Outline.of(steps.map(step => step.entry.name.key))
  List.filled_by(steps.size, i => positions_needed_by(steps[i], outline.above[i], steps))
}

fn positions_needed_by(step: Step, above: Int?, steps: [Step]) -> List<Int> {
  proved require is_sorted_by_key(steps)

  claim every j in result { 0 <= j < steps.size or j == above }
  claim every j in 0..steps.size { result.has(j) == (j == above or names(step, steps[j])) }

  keys = step.named_keys() else []
  var positions = keys.filter_map(key => position_of(key, steps))
  if above is some(at) { positions.push(at) }
  positions
}

fn position_of(key: [u8], steps: [Step]) -> Int? {
  proved require is_sorted_by_key(steps)

  claim if result is some(at) { 0 <= at < steps.size }
  claim every at in 0..steps.size { (result == at) == (steps[at].entry.name.key == key) }

  at = steps.partition_point(step => step.entry.name.key.less(key))
  if (try steps.get(at)).entry.name.key == key { at } else { none }
}

// Whether no entry comes before one that it names, unless the two are in a ring.
pub spec fn has_named_first(steps: [Step]) -> Bool {
  every j in 0..steps.size {
    every i in 0..j {
      if names(steps[i], steps[j]) { leads_to(steps, steps[j], steps[i]) }
    }
  }
}

// Whether the steps with these keys include those above them, and those that they name outside a
// ring.
pub spec fn has_prerequisites(keys: Set<List<u8>>, steps: [Step]) -> Bool {
  every step in steps {
    every other in steps {
      if keys.has(step.entry.name.key) and is_prerequisite(other, step, steps) {
        keys.has(other.entry.name.key)
      }
    }
  }
}

pub spec fn is_prerequisite(other: Step, step: Step, steps: [Step]) -> Bool {
  other.entry.name.is_above(step.entry.name)
    or (names(step, other) and not leads_to(steps, other, step))
}

pub spec fn has_parents_first(steps: [Step]) -> Bool {
  every j in 0..steps.size {
    every i in 0..j {
      not steps[i].entry.name.key.starts_with(steps[j].entry.name.key)
    }
  }
}

pub spec fn is_sorted_by_key(steps: [Step]) -> Bool {
  every j in 0..steps.size {
    every i in 0..j { steps[i].entry.name.key.less(steps[j].entry.name.key) }
  }
}

// Whether a step's entry is under the other's, or names it as a member, a manager or an owner.
spec fn needs(step: Step, other: Step) -> Bool {
  other.entry.name.is_above(step.entry.name) or names(step, other)
}

spec fn names(step: Step, other: Step) -> Bool {
  step.named_keys() is some(keys) and keys.has(other.entry.name.key)
}

// Whether a chain of these entries leads from one to another, with each needing the next. That's so
// just if every choice of keys that has the first, and all that its entries need, has the second.
spec fn leads_to(steps: [Step], start: Step, goal: Step) -> Bool {
  opaque

  every chosen: Set<List<u8>> {
    if is_closed(steps, chosen) and chosen.has(start.entry.name.key) {
      chosen.has(goal.entry.name.key)
    }
  }
}

spec fn is_closed(steps: [Step], chosen: Set<List<u8>>) -> Bool {
  every step in steps {
    every other in steps {
      if chosen.has(step.entry.name.key) and needs(step, other) { chosen.has(other.entry.name.key) }
    }
  }
}
