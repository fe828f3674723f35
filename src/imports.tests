import ./model { Edge, graph_of }

test "a module counts once, through a diamond, a cycle or a repeated import" {
  expect graph_of([(0, 1), (1, 2), (1, 3), (2, 4), (3, 4)]).page_bytes(0) == 1111
  expect graph_of([(0, 1), (1, 2), (2, 1), (2, 2)]).page_bytes(0) == 11
  expect graph_of([(0, 1), (0, 1)]).page_bytes(0) == 1
}

test "a module that the page doesn't reach doesn't count" {
  expect graph_of([(0, 1), (2, 1), (2, 3)]).page_bytes(0) == 1
  expect graph_of([]).page_bytes(0) == 0
}

test "a page's size agrees with the model" (edges: List<Edge>) {
  expect graph_of(edges).page_bytes(0) == model.reached_bytes(edges)
}

test "removing an import saves only what nothing else brings in" {
  graph = graph_of([(0, 1), (1, 2), (1, 3), (2, 4), (3, 4), (2, 5), (5, 2)])
  expect graph.saving(0, Import { from: 1, to: 2 }) == Saving { bytes: 10_010, modules: [2, 5] }
  expect graph.saving(0, Import { from: 2, to: 4 }) == Saving { bytes: 0, modules: [] }
  expect graph.saving(0, Import { from: 5, to: 2 }).bytes == 0
}

test "a saving is what the model loses when the import is deleted" (edges: List<Edge>) {
  graph = graph_of(edges)
  for (from, to) in edges {
    left = model.reached_bytes(edges.filter(edge => edge != (from, to)))
    expect graph.saving(0, Import { from, to }).bytes == model.reached_bytes(edges) - left
  }
}

test "a page's size and its savings use the sizes on that page" {
  var library = Sizes.everywhere(700)
  library.set_from(1, 300)
  graph = ImportGraph.new([
    Node { name: "/a", sizes: Sizes.everywhere(0), imports: [2] },
    Node { name: "/b", sizes: Sizes.everywhere(0), imports: [2] },
    Node { name: "library", sizes: library, imports: [] },
  ])

  for page, bytes in [700, 300] {
    expect graph.page_bytes(page) == bytes
    expect graph.saving(page, Import { from: page, to: 2 }).bytes == bytes
  }
}

test "a chain takes the shortest way that's left" {
  graph = graph_of([(0, 1), (1, 2), (2, 3), (3, 4), (1, 4)])
  expect graph.chain(0, 4) is some([0, 1, 4])
  expect graph.chain(0, 4, Import { from: 1, to: 4 }) is some([0, 1, 2, 3, 4])
  expect graph.chain(0, 0) is some([0])
  expect graph.chain(0, 5) is none
}
