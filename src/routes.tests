import ./model { Edge, graph_of }

test "an import that only closes a cycle isn't a way in" {
  routes = Routes.of(graph_of([(0, 1), (1, 2), (2, 3), (3, 2), (2, 2), (4, 2)]), 0)
  expect routes.importers(2) == [1]
  expect routes.saving(Import { from: 1, to: 2 }) == 110
  expect routes.saving(Import { from: 3, to: 2 }) == 0
}

test "every saving is what the model loses, and what the proved search finds" (edges: List<Edge>) {
  modules = graph_of(edges)
  routes = Routes.of(modules, 0)
  for (from, to) in edges {
    left = model.reached_bytes(edges.filter(edge => edge != (from, to)))
    expect routes.saving(Import { from, to }) == model.reached_bytes(edges) - left
    expect routes.saving(Import { from, to }) == modules.saving(0, Import { from, to }).bytes
  }
}

// Generated graphs are often too sparse or too dense to have a tricky cycle.
test "every saving is right in every graph of four modules" {
  var possible = List<Edge>()
  for from in 1..=4 {
    for to in 1..=4 {
      if from != to { possible.push((from, to)) }
    }
  }

  for chosen in 0..(1 << possible.size) {
    var edges: List<Edge> = [(0, 1)]
    for at, edge in possible {
      if ((chosen >> at) & 1) == 1 { edges.push(edge) }
    }

    modules = graph_of(edges)
    routes = Routes.of(modules, 0)
    for (from, to) in edges {
      expect routes.saving(Import { from, to }) == modules.saving(0, Import { from, to }).bytes
    }
  }
}

test "the ranking has each import on the page, largest saving first" (edges: List<Edge>) {
  modules = graph_of(edges)
  routes = Routes.of(modules, 0)
  ranked = routes.ranked_imports(modules)
  on_page = edges.filter(edge => model.reached(edges).has(edge.0))
  expect ranked.sorted_by(line => (line.from, line.to))
    == on_page.sorted().map(((from, to)) => Import { from, to })
  expect ranked.map(line => -routes.saving(line)).is_sorted()
}
