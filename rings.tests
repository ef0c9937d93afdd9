import graph

expect ranks([]) == []
expect ranks([[], [], []]) == [0, 1, 2]
expect ranks([[1, 2], [], [2]]) == [2, 0, 1]
expect ranks([[1, 2], [0], []]) == [1, 1, 0]

test "in every graph of four nodes, two share a rank just if each leads to the other" {
  nodes = [0, 1, 2, 3]
  for bits in 0..1 << 16 {
    edges = nodes.map(a => nodes.filter(b => (bits >> (4 * a + b)) & 1 == 1))
    reached = nodes.map(a => graph.reachable([a], node => edges[node]))
    found = ranks(edges)
    for a in nodes {
      for b in reached[a] {
        expect if reached[b].has(a) { found[b] == found[a] } else { found[b] < found[a] }
      }

      expect nodes.all(b => found[b] != found[a] or reached[a].has(b))
    }
  }
}

test "a long chain needs no stack, whether or not it closes" {
  size = 200_000
  var edges = List<List<Int>>.filled_by(size, node => [(node + 1) % size])
  expect ranks(edges) == List.filled(size, 0)
  edges[size - 1].clear()
  expect ranks(edges) == List.filled_by(size, node => size - 1 - node)
}
