// Why ranks of positions give an order of entries.

part of ordering

spec fn are_needed_positions(needed: [List<Int>], steps: [Step]) -> Bool {
  needed.size == steps.size and rings.is_graph(needed) and every i in 0..steps.size {
    every j in 0..steps.size {
      (if names(steps[i], steps[j]) { needed[i].has(j) })
        and (if needed[i].has(j) { needs(steps[i], steps[j]) })
        and (if steps[j].entry.name.is_above(steps[i].entry.name) {
          any k in needed[i] { is_between(steps[j], steps[k], steps[i]) }
        })
    }
  }
}

spec fn is_between(upper: Step, middle: Step, lower: Step) -> Bool {
  middle.entry.name.key.starts_with(upper.entry.name.key)
    and middle.entry.name.is_above(lower.entry.name)
}

// A step only needs the nearest above it, but that covers all of its ancestors.
proof fn ancestors_rank_no_higher(
  steps: [Step],
  needed: [List<Int>],
  ranks: [Int],
  upper: Int,
  lower: Int,
) {
  require is_sorted_by_key(steps), are_needed_positions(needed, steps)
  require ranks.size == steps.size, 0 <= upper < steps.size, 0 <= lower < steps.size
  require every i in 0..needed.size {
    every j in needed[i] { ranks[j] <= ranks[i] }
  }

  decreases steps[lower].entry.name.key.size

  claim if steps[lower].entry.name.key.starts_with(steps[upper].entry.name.key) {
    ranks[upper] <= ranks[lower]
  }

  if steps[upper].entry.name.is_above(steps[lower].entry.name) {
    if needed[lower].first_where(k => is_between(steps[upper], steps[k], steps[lower]))
        is some(middle) {
      ancestors_rank_no_higher(steps, needed, ranks, upper, middle)
    }
  }
}

proof fn paths_are_chains(
  steps: [Step],
  needed: [List<Int>],
  ordered: [Step],
  start: Int,
  goal: Int,
) {
  require are_needed_positions(needed, steps), every step in steps { ordered.has(step) }
  require 0 <= start < steps.size, 0 <= goal < steps.size, rings.leads_to(needed, start, goal)

  claim leads_to(ordered, steps[start], steps[goal])

  prove every chosen: Set<List<u8>> {
    if is_closed(ordered, chosen) and chosen.has(steps[start].entry.name.key) {
      chosen.has(steps[goal].entry.name.key)
    }
  } by {
    spec flags = steps.map(step => chosen.has(step.entry.name.key))
    prove rings.is_closed(needed, flags)
    prove flags.get(goal) == true
  }
}

spec fn goes_before(j: Int, i: Int, steps: [Step], ranks: [Int]) -> Bool {
  ranks.size == steps.size
    and 0 <= i < steps.size
    and 0 <= j < steps.size
    and (ranks[j] < ranks[i] or steps[j].entry.name.is_above(steps[i].entry.name))
}

// Whether the keys have a step's nearest prerequisites, if they have the step.
spec fn is_settled(
  i: Int,
  keys: Set<List<u8>>,
  steps: [Step],
  needed: [List<Int>],
  ranks: [Int],
) -> Bool {
  0 <= i < steps.size and needed.size == steps.size and every j in needed[i] {
    if keys.has(steps[i].entry.name.key) and goes_before(j, i, steps, ranks) {
      keys.has(steps[j].entry.name.key)
    }
  }
}

proof fn settled_steps_have_prerequisites(
  keys: Set<List<u8>>,
  steps: [Step],
  needed: [List<Int>],
  ranks: [Int],
) {
  require are_needed_positions(needed, steps), ranks.size == steps.size
  require every i in 0..steps.size { is_settled(i, keys, steps, needed, ranks) }
  require every i in 0..steps.size {
    every j in needed[i] { ranks[j] < ranks[i] or rings.leads_to(needed, j, i) }
  }

  claim has_prerequisites(keys, steps)

  prove every i in 0..steps.size {
    every j in 0..steps.size {
      if keys.has(steps[i].entry.name.key) and is_prerequisite(steps[j], steps[i], steps) {
        keys.has(steps[j].entry.name.key)
      }
    }
  } by {
    if steps[j].entry.name.is_above(steps[i].entry.name) {
      settled_steps_have_ancestors(keys, steps, needed, ranks, j, i)
    } else if rings.leads_to(needed, j, i) {
      paths_are_chains(steps, needed, steps, j, i)
    }
  }
}

proof fn settled_steps_have_ancestors(
  keys: Set<List<u8>>,
  steps: [Step],
  needed: [List<Int>],
  ranks: [Int],
  upper: Int,
  lower: Int,
) {
  require are_needed_positions(needed, steps), ranks.size == steps.size
  require every i in 0..steps.size { is_settled(i, keys, steps, needed, ranks) }
  require 0 <= upper < steps.size, 0 <= lower < steps.size, keys.has(steps[lower].entry.name.key)
  require steps[lower].entry.name.key.starts_with(steps[upper].entry.name.key)
  decreases steps[lower].entry.name.key.size

  claim keys.has(steps[upper].entry.name.key)

  if steps[upper].entry.name.is_above(steps[lower].entry.name) {
    if needed[lower].first_where(k => is_between(steps[upper], steps[k], steps[lower]))
        is some(middle) {
      settled_steps_have_ancestors(keys, steps, needed, ranks, upper, middle)
    }
  }
}

pub proof fn prerequisites_ignore_order(keys: Set<List<u8>>, steps: [Step], others: [Step]) {
  require has_prerequisites(keys, steps), is_permutation(steps, others)

  claim has_prerequisites(keys, others)

  prove (every step in steps { others.has(step) }) and (every step in others { steps.has(step) })
  prove every chosen: Set<List<u8>> { is_closed(steps, chosen) == is_closed(others, chosen) }
  prove every a in others {
    every b in others { leads_to(steps, a, b) == leads_to(others, a, b) }
  }
}

proof fn positions_permute(steps: [Step], order: [Int]) {
  require order.size == steps.size, order.all_distinct(at => at)
  require every at in order { 0 <= at < steps.size }, every at in 0..steps.size { order.has(at) }

  claim is_permutation(order.map(i => steps[i]), steps)

  spec positions = range_list(0, steps.size)
  prove every at: Int { order.count_of(at) == positions.count_of(at) } by {
    // Both lists have each position just once.
    distinct_items_count_once(order, at)
    distinct_items_count_once(positions, at)
  }

  prove is_permutation(order, positions)
  prove positions.map(i => steps[i]) == steps
}

proof fn distinct_items_count_once(items: [Int], item: Int) {
  require items.all_distinct(other => other)

  claim items.count_of(item) == Int(items.has(item))

  if items.size > 0 { distinct_items_count_once(items[..items.size - 1], item) }
}
