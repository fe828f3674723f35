// Why an import saves all that its module dominates if it's the only way in, and else nothing.
part of routes

// The lists hold just the ways in from the first `count` nodes.
spec fn are_ways_in(graph: ImportGraph, page: Int, ways_in: [List<Size>], count: Int) -> Bool {
  are_ways_in_so_far(graph, page, ways_in, count, [])
}

// And also those from the next node to the modules in `done`.
spec fn are_ways_in_so_far(
  graph: ImportGraph,
  page: Int,
  ways_in: [List<Size>],
  count: Int,
  done: [Size],
) -> Bool {
  ways_in.size == graph.nodes.size and every to, listed in ways_in {
    is_rising(listed)
      and (every from in listed { from <= count and graph.is_way_in(page, from, to) })
      and every from in 0..=count {
        if graph.is_way_in(page, from, to) and (from < count or done.has(to)) { listed.has(from) }
      }
  }
}

proof fn only_way_takes_all_behind_it(graph: ImportGraph, page: Int, removed: Import) {
  require graph.is_way_in(page, removed.from, removed.to)
  require every from in 0..graph.nodes.size {
    if graph.is_way_in(page, from, removed.to) { from == removed.from }
  }

  claim every node in 0..graph.nodes.size {
    graph.reaches(page, node, removed) == graph.reaches_around(page, node, removed.to)
  }

  imports.detour_starts(graph, page, removed.to)
  prove every from in 0..graph.nodes.size {
    every to in 0..graph.nodes.size {
      if graph.reaches_around(page, from, removed.to) and graph.links(from, to, removed) {
        graph.reaches_around(page, to, removed.to)
      }
    }
  } by {
    imports.detour_extends(graph, page, from, to, removed.to)
  }

  imports.holds_of_all_reached(
    graph,
    page,
    removed,
    node => graph.reaches_around(page, node, removed.to),
  )
}

proof fn spare_way_saves_nothing(graph: ImportGraph, page: Int, removed: Import) {
  require not graph.is_way_in(page, removed.from, removed.to) or any from in 0..graph.nodes.size {
    from != removed.from and graph.is_way_in(page, from, removed.to)
  }

  claim every node in 0..graph.nodes.size { not graph.needs(page, node, removed) }

  imports.page_reaches_itself(graph, page, removed)
  imports.detour_starts(graph, page, removed.to)
  prove every from in 0..graph.nodes.size {
    if from != removed.from and graph.is_way_in(page, from, removed.to) {
      graph.reaches(page, removed.to, removed)
    }
  } by {
    imports.chain_extends(graph, page, from, removed.to, removed)
  }

  prove every from in 0..graph.nodes.size {
    every to in 0..graph.nodes.size {
      if is_safe(graph, page, removed, from) and graph.links(from, to, none) {
        is_safe(graph, page, removed, to)
      }
    }
  } by {
    imports.detour_extends(graph, page, from, to, removed.to)
  }

  imports.holds_of_all_reached(graph, page, none, node => is_safe(graph, page, removed, node))
}

// Without the import the page still reaches the node, and the import's module if that's on the way.
spec fn is_safe(graph: ImportGraph, page: Int, removed: Import, node: Int) -> Bool {
  graph.reaches(page, node, removed)
    and (graph.reaches_around(page, node, removed.to) or graph.reaches(page, removed.to, removed))
}
