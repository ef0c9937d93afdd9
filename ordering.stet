// The order in which a directory can add new entries.

part proofs/ordering

import ./entries { Entry }
import ./rings

// Puts each entry after its parent and after those that it names. That can't be done in a ring, so
// a ring's entries stay in the order of their keys, which has parents first.
pub fn for_adding(entries: [read Entry]) -> List<read Entry> {
  proved require is_sorted_by_key(entries), has_every_level(entries)

  claim result.size == entries.size
  claim (every entry in result { entries.has(entry) })
    and (every entry in entries { result.has(entry) })
  claim has_parents_first(result) and has_named_first(result)

  needed = entries.map(entry => positions_needed_by(entry, entries))
  prove are_needed_positions(needed, entries)
  ranks = rings.ranks(needed)
  order = if is_in_order(needed, ranks) {
    List.filled_by(entries.size, i => i)
  } else {
    ranks.sorted_indexes((a, b) => a < b)
  }

  prove every j in 0..entries.size {
    every i in 0..entries.size {
      if entries[j].name.key.starts_with(entries[i].name.key) { ranks[i] <= ranks[j] }
    }
  } by {
    ancestors_rank_no_higher(entries, needed, ranks, i, j)
  }

  ordered = order.map(i => entries[i])
  prove every j in 0..order.size {
    every i in 0..j {
      if names(ordered[i], ordered[j]) { leads_to(ordered, ordered[j], ordered[i]) }
    }
  } by {
    prove needed[order[i]].has(order[j])
    prove ranks[order[i]] == ranks[order[j]]
    paths_are_chains(entries, needed, ordered, order[j], order[i])
  }

  ordered
}

// Sorting by rank gathers each ring together, which would move entries that are fine as they are.
fn is_in_order(needed: [List<Int>], ranks: [Int]) -> Bool {
  proved require rings.is_graph(needed), ranks.size == needed.size

  claim result == every i in 0..needed.size {
    every j in needed[i] { j <= i or ranks[j] == ranks[i] }
  }

  for i, positions in needed {
    if positions.any(j => j > i and ranks[j] != ranks[i]) { return false }
  }

  true
}

// Returns the positions of the entry's parent and of those that it names, if they're there.
fn positions_needed_by(entry: Entry, entries: [read Entry]) -> List<Int> {
  proved require is_sorted_by_key(entries)

  claim every j in result { 0 <= j < entries.size }
  claim every j in 0..entries.size {
    result.has(j) == (entries[j].name.key == entry.name.parent_key() or names(entry, entries[j]))
  }

  var positions = entry.named_keys().filter_map(key => position_of(key, entries))
  if position_of(entry.name.parent_key(), entries) is some(parent) { positions.push(parent) }
  positions
}

fn position_of(key: [u8], entries: [read Entry]) -> Int? {
  proved require is_sorted_by_key(entries)

  claim if result is some(at) { 0 <= at < entries.size }
  claim every at in 0..entries.size { (result == at) == (entries[at].name.key == key) }

  at = entries.partition_point(entry => entry.name.key.less(key))
  if (try entries.get(at)).name.key == key { at } else { none }
}

// Whether no entry comes before one that it names, unless the two are in a ring.
pub spec fn has_named_first(entries: [read Entry]) -> Bool {
  every j in 0..entries.size {
    every i in 0..j {
      if names(entries[i], entries[j]) { leads_to(entries, entries[j], entries[i]) }
    }
  }
}

pub spec fn has_parents_first(entries: [read Entry]) -> Bool {
  every j in 0..entries.size {
    every i in 0..j { not entries[i].name.key.starts_with(entries[j].name.key) }
  }
}

pub spec fn is_sorted_by_key(entries: [read Entry]) -> Bool {
  every j in 0..entries.size {
    every i in 0..j { entries[i].name.key.less(entries[j].name.key) }
  }
}

// Whether each entry that's under another has its parent among them.
pub spec fn has_every_level(entries: [read Entry]) -> Bool {
  every lower in entries {
    every upper in entries {
      if upper.name.is_above(lower.name) {
        any parent in entries { parent.name.key == lower.name.parent_key() }
      }
    }
  }
}

// Whether an entry is under the other, or names it as a member, a manager or an owner.
spec fn needs(entry: Entry, other: Entry) -> Bool {
  other.name.is_above(entry.name) or names(entry, other)
}

spec fn names(entry: Entry, other: Entry) -> Bool { entry.named_keys().has(other.name.key) }

// Whether a chain of these entries leads from one to another, with each needing the next. That's so
// just if every choice of keys that has the first, and all that its entries need, has the second.
spec fn leads_to(entries: [read Entry], start: Entry, goal: Entry) -> Bool {
  opaque

  every chosen: Set<List<u8>> {
    if is_closed(entries, chosen) and chosen.has(start.name.key) { chosen.has(goal.name.key) }
  }
}

spec fn is_closed(entries: [read Entry], chosen: Set<List<u8>>) -> Bool {
  every entry in entries {
    every other in entries {
      if chosen.has(entry.name.key) and needs(entry, other) { chosen.has(other.name.key) }
    }
  }
}
