// Why ranks of positions give an order of entries.

part of ordering

spec fn are_needed_positions(needed: [List<Int>], entries: [read Entry]) -> Bool {
  needed.size == entries.size and rings.is_graph(needed) and every i in 0..entries.size {
    every j in 0..entries.size {
      needed[i].has(j)
        == (entries[j].name.key == entries[i].name.parent_key() or names(entries[i], entries[j]))
    }
  }
}

// An entry only needs its parent, but no level is missing, so that covers all of its ancestors.
proof fn ancestors_rank_no_higher(
  entries: [read Entry],
  needed: [List<Int>],
  ranks: [Int],
  upper: Int,
  lower: Int,
) {
  require is_sorted_by_key(entries), has_every_level(entries), are_needed_positions(needed, entries)
  require ranks.size == entries.size, 0 <= upper < entries.size, 0 <= lower < entries.size
  require every i in 0..needed.size {
    every j in needed[i] { ranks[j] <= ranks[i] }
  }

  decreases entries[lower].name.key.size

  claim if entries[lower].name.key.starts_with(entries[upper].name.key) {
    ranks[upper] <= ranks[lower]
  }

  if entries[upper].name.is_above(entries[lower].name) {
    if entries.find_where(entry => entry.name.key == entries[lower].name.parent_key())
        is some(parent) {
      ancestors_rank_no_higher(entries, needed, ranks, upper, parent)
    }
  }
}

proof fn paths_are_chains(
  entries: [read Entry],
  needed: [List<Int>],
  ordered: [read Entry],
  start: Int,
  goal: Int,
) {
  require are_needed_positions(needed, entries), every entry in entries { ordered.has(entry) }
  require 0 <= start < entries.size, 0 <= goal < entries.size, rings.leads_to(needed, start, goal)

  claim leads_to(ordered, entries[start], entries[goal])

  prove every chosen: Set<List<u8>> {
    if is_closed(ordered, chosen) and chosen.has(entries[start].name.key) {
      chosen.has(entries[goal].name.key)
    }
  } by {
    spec flags = entries.map(entry => chosen.has(entry.name.key))
    prove rings.is_closed(needed, flags)
    prove flags.get(goal) == true
  }
}
