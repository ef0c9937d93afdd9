// Finds the rings of a directed graph, which are its strongly connected components, and their
// order. The package `graph` does that too, but it may panic, and its answer isn't proved.

part proofs/rings

// Nodes are numbered from 0, and each has a list of the nodes that its edges lead to.
pub spec fn is_graph(edges: [List<Int>]) -> Bool {
  every targets in edges {
    every target in targets { 0 <= target < edges.size }
  }
}

// Whether there's a path from one node to another. That's so just if every choice of nodes that has
// the first, and that no edge leaves, has the second.
pub spec fn leads_to(edges: [List<Int>], start: Int, goal: Int) -> Bool {
  opaque

  every chosen: List<Bool> {
    if is_closed(edges, chosen) and chosen.get(start) == true { chosen.get(goal) == true }
  }
}

pub spec fn is_closed(edges: [List<Int>], chosen: [Bool]) -> Bool {
  every node in 0..edges.size {
    every target in edges[node] {
      if chosen.get(node) == true { chosen.get(target) == true }
    }
  }
}

// Returns a rank for each node. No edge leads to a higher rank, and only the nodes of one ring
// share a rank.
pub fn ranks(edges: [List<Int>]) -> List<Int> {
  proved require is_graph(edges)

  claim result.size == edges.size
  claim every node in 0..edges.size {
    every target in edges[node] { result[target] <= result[node] }
  }

  claim every a in 0..edges.size {
    every b in 0..edges.size {
      if result[a] == result[b] { leads_to(edges, a, b) }
    }
  }

  pending = List.filled_by(edges.size, i => edges.size - 1 - i)
  prove every node in 0..edges.size { pending[edges.size - 1 - node] == node }
  var search = Search { edges, states: List.filled(edges.size, State.unseen), pending }

  while not search.pending.is_empty() or not search.groups.is_empty() {
    decreases (search.unseen_count(), search.pending.size + search.groups.size)

    if search.groups.last()?.pending_start == search.pending.size {
      search.rank_last_group()
    } else {
      search.follow_next()
    }
  }

  search.states.map(state => {
    :ranked(rank) = state else never
    rank
  })
}

// Gabow's depth-first search, with lists in place of recursion, since a chain may be very long.
type Search {
  edges: [List<Int>],
  states: List<State>,
  // The nodes that are still to be followed, with the next one last.
  pending: List<Int>,
  // The nodes that have been entered but not ranked, in groups that each lead to the next.
  open: List<Int> = [],
  groups: List<Group> = [],
  next_rank: Int = 0,
}
  claim @is_well_formed()
  claim @misses_nothing()
  claim @has_paths()

// An open node has its position in `open`.
type State = unseen | open(Int) | ranked(Int)

// Open nodes that all lead to one another. It says where they begin, and where their edges do.
type Group { open_start: Int, pending_start: Int }

fn Search.follow_next(edit self) {
  proved require not @pending.is_empty(), @groups.last()?.pending_start != @pending.size

  claim @edges == old @edges
  claim @unseen_count() < (old self).unseen_count()
    or (@states == old @states
      and @pending.size + @groups.size < old @pending.size + old @groups.size)

  node = @pending[@pending.size - 1]
  match @states[node] {
    :unseen => {
      proof edges_are_paths(@edges, node)
      _ = @pending.pop()
      @states[node] = :open(@open.size)
      @groups.push(Group { open_start: @open.size, pending_start: @pending.size })
      @open.push(node)
      @pending.extend(@edges[node].reversed())
    }
    // An edge back to an earlier group closes a ring, so the last group joins the one before it.
    :open(at) if at < @groups[@groups.size - 1].open_start => _ = @groups.pop()
    else => _ = @pending.pop()
  }
}

// All of the group's edges have been followed, so it's a whole ring.
fn Search.rank_last_group(edit self) {
  proved require @groups.last()?.pending_start == @pending.size

  claim @edges == old @edges and @pending == old @pending and @groups.size < old @groups.size
  claim @unseen_count() == (old self).unseen_count()

  group = @groups.pop() else never
  for at in group.open_start..@open.size {
    invariant @states.size == @edges.size
      and @states.count_of(:unseen) == (old @states).count_of(:unseen)
    invariant every node in 0..@states.size {
      @states[node]
        == if (old @states)[node] is :open(p) and group.open_start <= p < at {
          :ranked(@next_rank)
        } else {
          (old @states)[node]
        }
    }

    @states[@open[at]] = :ranked(@next_rank)
  }

  @open.truncate(group.open_start)
  @next_rank += 1
}
