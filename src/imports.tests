import ./model { Edge, graph_of }

test "a module counts once, through a diamond, a cycle or a repeated import" {
  expect graph_of([(0, 1), (1, 2), (1, 3), (2, 4), (3, 4)]).page_bytes(0) == 1111
  expect graph_of([(0, 1), (1, 2), (2, 1), (2, 2)]).page_bytes(0) == 11
  expect graph_of([(0, 1), (0, 1)]).page_bytes(0) == 1
}

test "a module that the page doesn't reach doesn't count" {
  expect graph_of([(0, 1), (2, 1), (2, 3)]).page_bytes(0) == 1
  expect graph_of([]).page_bytes(0) == 0
}

test "a page's size agrees with the model" (edges: List<Edge>) {
  expect graph_of(edges).page_bytes(0) == model.reached_bytes(edges)
}
