import graph

type Node = Int where 0 <= it < 8

// Where there are several cycles, the two may report different ones.
test "it gives the order that the library's sort does, or they both find a cycle" (
  edges: List<(Node, Node)>,
) {
  var needs = List.filled(8, List<Size>())
  for (node, need) in edges { needs[node].push(need) }
  reference = graph.Graph.of(needs, (built, needed) => {
    for need in needed { built.add(need) }
  })

  expected = reference.reverse_toposort() catch _ {
    expect sort(needs) fails Cycle { .. }
    return
  }

  expect sort(needs).nodes == expected.map(node => Size(node))
}

test "of two cycles, it reports the first that it meets" {
  expect sort([[0, 1], [0]]) fails Cycle { nodes: [0] }
}
