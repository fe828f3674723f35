import ./model { graph_of }

// The claims would hold for a search in any order, but dominators need one that's depth first.
test "a walk goes as deep as it can before it turns back" {
  walk = Walk.of(graph_of([(0, 1), (1, 2), (1, 3), (3, 4), (4, 2), (4, 1), (5, 1)]), 0)
  expect walk.nodes == [0, 1, 3, 4, 2] and walk.finders == [0, 0, 1, 2, 3]
  expect walk.ranks == [0, 1, 4, 2, 3, none, none]
}
