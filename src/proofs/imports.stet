// Why the search in `ImportGraph.download` finds exactly the nodes that a chain leads to.
part of imports

// `found` lists the nodes that have an importer, all of which are reachable, and the imports of the
// first `done` have been followed.
spec fn ImportGraph.is_search_state(
  self,
  page: Int,
  removed: Import?,
  importers: [Size?],
  found: [Size],
  done: Int,
) -> Bool {
  importers.size == @nodes.size
    and 0 <= page < @nodes.size
    and importers[page] is not none
    and 0 <= done <= found.size
    and (every node in found { node < @nodes.size and importers[node] is not none })
    and (every node in 0..@nodes.size {
      if importers[node] is not none { found.has(node) and @reaches(page, node, removed) }
    })
    and every i in 0..done {
      every to in @nodes[found[i]].imports {
        if @links(found[i], to, removed) { importers[to] is not none }
      }
    }
}

proof fn chain_is_witness(graph: ImportGraph, chain: Chain, page: Int, end: Int, removed: Import?) {
  require graph.is_chain(chain.steps, page, end, removed)
  claim graph.reaches(page, end, removed)
}

proof fn page_reaches_itself(graph: ImportGraph, page: Int, removed: Import?) {
  claim graph.reaches(page, page, removed)

  chain_is_witness(graph, Chain { steps: [page] }, page, page, removed)
}

proof fn chain_extends(graph: ImportGraph, page: Int, from: Int, to: Int, removed: Import?) {
  require graph.reaches(page, from, removed), graph.links(from, to, removed)
  claim graph.reaches(page, to, removed)

  prove every chain: Chain {
    if graph.is_chain(chain.steps, page, from, removed) { graph.reaches(page, to, removed) }
  } by {
    chain_is_witness(graph, Chain { steps: chain.steps + [to] }, page, to, removed)
  }
}

// No import leads from a node that was found to one that wasn't.
spec fn ImportGraph.is_closed(self, removed: Import?, importers: [Size?]) -> Bool {
  importers.size == @nodes.size and every from in 0..@nodes.size {
    every to in @nodes[from].imports {
      if importers[from] is not none and @links(from, to, removed) { importers[to] is not none }
    }
  }
}

proof fn nothing_is_missed(graph: ImportGraph, page: Int, removed: Import?, importers: [Size?]) {
  require graph.is_closed(removed, importers),
    0 <= page < importers.size,
    importers[page] is not none
  claim every node in 0..importers.size {
    if graph.reaches(page, node, removed) { importers[node] is not none }
  }
}

proof fn removal_adds_nothing(graph: ImportGraph, page: Int, removed: Import) {
  claim every node in 0..graph.nodes.size {
    if graph.reaches(page, node, removed) { graph.reaches(page, node, none) }
  }
}
