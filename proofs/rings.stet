// What holds between the steps of the search for rings.

part of rings

spec fn Search.unseen_count(self) -> Int { @states.count_of(:unseen) }

// Every number is in range, and the states agree with the lists.
spec fn Search.is_well_formed(self) -> Bool {
  is_graph(@edges)
    and @states.size == @edges.size
    and 0 <= @next_rank <= @edges.size - @unseen_count() - @groups.size
    and (every node in @pending { 0 <= node < @edges.size })
    and (every at in 0..@open.size {
      0 <= @open[at] < @edges.size and @states[@open[at]] == :open(at)
    })
    and (every node in 0..@edges.size {
      match @states[node] {
        :unseen => true
        :open(at) => 0 <= at < @open.size and @open[at] == node
        :ranked(rank) => rank < @next_rank
      }
    })
    and (@open.is_empty() or @groups.first()?.open_start == 0)
    and (every j in 0..@groups.size {
      0 <= @groups[j].open_start < @open.size and 0 <= @groups[j].pending_start <= @pending.size
    })
    and (every j in 0..@groups.size {
      every i in 0..j {
        @groups[i].open_start < @groups[j].open_start
          and @groups[i].pending_start <= @groups[j].pending_start
      }
    })
}

spec fn Search.is_pending_from(self, start: Int, node: Int) -> Bool {
  any k in 0..@pending.size { k >= start and @pending[k] == node }
}

// No node or edge is forgotten, and no edge that has been followed leads up.
spec fn Search.misses_nothing(self) -> Bool {
  @is_well_formed()
    and (every node in 0..@edges.size {
      if @states[node] == :unseen { @is_pending_from(0, node) }
    })
    and (every node in 0..@edges.size {
      every target in @edges[node] {
        if @states[node] is :ranked(rank) { @states[target] is :ranked(lower) and lower <= rank }
      }
    })
    and (every group in @groups {
      every at in group.open_start..@open.size {
        every target in @edges[@open[at]] {
          @states[target] is :ranked(_)
            or (@states[target] is :open(place) and place >= group.open_start)
            or @is_pending_from(group.pending_start, target)
        }
      }
    })
}

spec fn Search.head(self, group: Int) -> Int { @open[@groups[group].open_start] }

// A group's first node leads to all that came after it, and all up to the group's end lead back.
spec fn Search.has_paths(self) -> Bool {
  @is_well_formed()
    and (every a in 0..@edges.size {
      every b in 0..@edges.size {
        if @states[a] is :ranked(_) and @states[a] == @states[b] { leads_to(@edges, a, b) }
      }
    })
    and (every g in 0..@groups.size {
      every k in @groups[g].pending_start..@pending.size { leads_to(@edges, @head(g), @pending[k]) }
    })
    and (every g in 0..@groups.size {
      every at in @groups[g].open_start..@open.size { leads_to(@edges, @head(g), @open[at]) }
    })
    and (every g in 0..@groups.size {
      every at in 0..@open.size {
        if g == @groups.size - 1 or at < @groups[g + 1].open_start {
          leads_to(@edges, @open[at], @head(g))
        }
      }
    })
}

proof fn paths_join(edges: [List<Int>], a: Int, b: Int, c: Int) {
  about leads_to(edges, a, b), leads_to(edges, b, c)

  claim if leads_to(edges, a, b) and leads_to(edges, b, c) { leads_to(edges, a, c) }
}

proof fn edges_are_paths(edges: [List<Int>], node: Int) {
  require 0 <= node < edges.size

  claim leads_to(edges, node, node)
  claim every target in edges[node] { leads_to(edges, node, target) }
}
