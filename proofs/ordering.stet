// Why ranks of positions give an order of entries.

part of ordering

spec fn are_needed_positions(needed: [List<Int>], steps: [Step]) -> Bool {
  needed.size == steps.size and rings.is_graph(needed) and every i in 0..steps.size {
    every j in 0..steps.size {
      (if names(steps[i], steps[j]) { needed[i].has(j) })
        and (if needed[i].has(j) { needs(steps[i], steps[j]) })
        and (if steps[j].entry.name.is_above(steps[i].entry.name) {
          any k in needed[i] { is_between(steps[j], steps[k], steps[i]) }
        })
    }
  }
}

spec fn is_between(upper: Step, middle: Step, lower: Step) -> Bool {
  middle.entry.name.key.starts_with(upper.entry.name.key)
    and middle.entry.name.is_above(lower.entry.name)
}

// A step only needs the nearest above it, but that covers all of its ancestors.
proof fn ancestors_rank_no_higher(
  steps: [Step],
  needed: [List<Int>],
  ranks: [Int],
  upper: Int,
  lower: Int,
) {
  require is_sorted_by_key(steps), are_needed_positions(needed, steps)
  require ranks.size == steps.size, 0 <= upper < steps.size, 0 <= lower < steps.size
  require every i in 0..needed.size {
    every j in needed[i] { ranks[j] <= ranks[i] }
  }

  decreases steps[lower].entry.name.key.size

  claim if steps[lower].entry.name.key.starts_with(steps[upper].entry.name.key) {
    ranks[upper] <= ranks[lower]
  }

  if steps[upper].entry.name.is_above(steps[lower].entry.name) {
    if needed[lower].first_where(k => is_between(steps[upper], steps[k], steps[lower]))
        is some(middle) {
      ancestors_rank_no_higher(steps, needed, ranks, upper, middle)
    }
  }
}

proof fn paths_are_chains(
  steps: [Step],
  needed: [List<Int>],
  ordered: [Step],
  start: Int,
  goal: Int,
) {
  require are_needed_positions(needed, steps), every step in steps { ordered.has(step) }
  require 0 <= start < steps.size, 0 <= goal < steps.size, rings.leads_to(needed, start, goal)

  claim leads_to(ordered, steps[start], steps[goal])

  prove every chosen: Set<List<u8>> {
    if is_closed(ordered, chosen) and chosen.has(steps[start].entry.name.key) {
      chosen.has(steps[goal].entry.name.key)
    }
  } by {
    spec flags = steps.map(step => chosen.has(step.entry.name.key))
    prove rings.is_closed(needed, flags)
    prove flags.get(goal) == true
  }
}

proof fn positions_permute(steps: [Step], order: [Int]) {
  require order.size == steps.size, order.all_distinct(at => at)
  require every at in order { 0 <= at < steps.size }, every at in 0..steps.size { order.has(at) }

  claim is_permutation(order.map(i => steps[i]), steps)

  spec positions = range_list(0, steps.size)
  prove every at: Int { order.count_of(at) == positions.count_of(at) } by {
    distinct_items_count_once(order, at)
    distinct_items_count_once(positions, at)
  }

  prove is_permutation(order, positions)
  prove positions.map(i => steps[i]) == steps
}

proof fn distinct_items_count_once(items: [Int], item: Int) {
  require items.all_distinct(other => other)

  claim items.count_of(item) == Int(items.has(item))

  if items.size > 0 { distinct_items_count_once(items[..items.size - 1], item) }
}
