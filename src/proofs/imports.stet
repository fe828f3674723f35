// Why the search in `ImportGraph.download` finds exactly the nodes that a chain leads to, and the
// facts about chains that other modules' proofs use.
part of imports

// `found` lists the nodes that have an importer, all of which are reachable, and the imports of the
// first `done` have been followed.
spec fn ImportGraph.is_search_state(
  self,
  page: Int,
  removed: Import?,
  importers: [Size?],
  found: [Size],
  done: Int,
) -> Bool {
  importers.size == @nodes.size
    and 0 <= page < @nodes.size
    and importers[page] is not none
    and 0 <= done <= found.size
    and (every node in found { node < @nodes.size and importers[node] is not none })
    and (every node in 0..@nodes.size {
      if importers[node] is not none { found.has(node) and @reaches(page, node, removed) }
    })
    and every i in 0..done {
      every to in @nodes[found[i]].imports {
        if @links(found[i], to, removed) { importers[to] is not none }
      }
    }
}

pub proof fn chain_is_witness(
  graph: ImportGraph,
  chain: Chain,
  page: Int,
  end: Int,
  removed: Import?,
) {
  require graph.is_chain(chain.steps, page, end, removed)
  claim graph.reaches(page, end, removed)
}

pub proof fn page_reaches_itself(graph: ImportGraph, page: Int, removed: Import?) {
  claim graph.reaches(page, page, removed)

  chain_is_witness(graph, Chain { steps: [page] }, page, page, removed)
}

pub proof fn chain_extends(graph: ImportGraph, page: Int, from: Int, to: Int, removed: Import?) {
  require graph.reaches(page, from, removed), graph.links(from, to, removed)
  claim graph.reaches(page, to, removed)

  prove every chain: Chain {
    if graph.is_chain(chain.steps, page, from, removed) { graph.reaches(page, to, removed) }
  } by {
    chain_is_witness(graph, Chain { steps: chain.steps + [to] }, page, to, removed)
  }
}

// No import leads from a node that was found to one that wasn't.
spec fn ImportGraph.is_closed(self, removed: Import?, importers: [Size?]) -> Bool {
  importers.size == @nodes.size and every from in 0..@nodes.size {
    every to in @nodes[from].imports {
      if importers[from] is not none and @links(from, to, removed) { importers[to] is not none }
    }
  }
}

proof fn nothing_is_missed(graph: ImportGraph, page: Int, removed: Import?, importers: [Size?]) {
  require graph.is_closed(removed, importers),
    0 <= page < importers.size,
    importers[page] is not none
  claim every node in 0..importers.size {
    if graph.reaches(page, node, removed) { importers[node] is not none }
  }
}

pub proof fn removal_adds_nothing(graph: ImportGraph, page: Int, removed: Import) {
  claim every node in 0..graph.nodes.size {
    if graph.reaches(page, node, removed) { graph.reaches(page, node, none) }
  }
}

// What's true of the page, and passes along each import, is true of all that the page reaches.
pub proof fn holds_of_all_reached(
  graph: ImportGraph,
  page: Int,
  removed: Import?,
  holds: fn(Int) -> Bool,
) {
  require holds(page),
    every from in 0..graph.nodes.size {
      every to in 0..graph.nodes.size {
        if holds(from) and graph.links(from, to, removed) { holds(to) }
      }
    }

  claim every node in 0..graph.nodes.size {
    if graph.reaches(page, node, removed) { holds(node) }
  }

  prove every chain: Chain {
    if chain.steps.size > 0
        and graph.is_chain(chain.steps, page, chain.steps[chain.steps.size - 1], removed) {
      every i in 0..chain.steps.size { holds(chain.steps[i]) }
    }
  }
}

pub proof fn chains_join(graph: ImportGraph, start: Int, middle: Int, end: Int) {
  require 0 <= end < graph.nodes.size
  claim if graph.reaches(start, middle, none) and graph.reaches(middle, end, none) {
    graph.reaches(start, end, none)
  }

  if graph.reaches(start, middle, none) {
    prove every from in 0..graph.nodes.size {
      every to in 0..graph.nodes.size {
        if graph.reaches(start, from, none) and graph.links(from, to, none) {
          graph.reaches(start, to, none)
        }
      }
    } by {
      chain_extends(graph, start, from, to, none)
    }

    holds_of_all_reached(graph, middle, none, node => graph.reaches(start, node, none))
  }
}

// ## Chains that avoid a node

// The same, for all that the page reaches without passing through `avoided`.
pub proof fn holds_around(graph: ImportGraph, page: Int, avoided: Int, holds: fn(Int) -> Bool) {
  require page == avoided or holds(page),
    every from in 0..graph.nodes.size {
      every to in 0..graph.nodes.size {
        if holds(from) and graph.links(from, to, none) and to != avoided { holds(to) }
      }
    }

  claim every node in 0..graph.nodes.size {
    if graph.reaches_around(page, node, avoided) { holds(node) }
  }

  prove every chain: Chain {
    if chain.steps.size > 0
        and graph.is_chain(chain.steps, page, chain.steps[chain.steps.size - 1], none)
        and not chain.steps.has(avoided) {
      every i in 0..chain.steps.size { holds(chain.steps[i]) }
    }
  }
}

pub proof fn detour_is_witness(
  graph: ImportGraph,
  chain: Chain,
  page: Int,
  end: Int,
  avoided: Int,
) {
  require graph.is_chain(chain.steps, page, end, none), not chain.steps.has(avoided)
  claim graph.reaches_around(page, end, avoided)
}

pub proof fn detour_starts(graph: ImportGraph, page: Int, avoided: Int) {
  claim graph.reaches_around(page, page, avoided) == (page != avoided)

  if page != avoided {
    detour_is_witness(graph, Chain { steps: [page] }, page, page, avoided)
  }
}

pub proof fn detour_extends(graph: ImportGraph, page: Int, from: Int, to: Int, avoided: Int) {
  claim if graph.reaches_around(page, from, avoided)
      and graph.links(from, to, none)
      and to != avoided {
    graph.reaches_around(page, to, avoided)
  }

  prove every chain: Chain {
    if graph.is_chain(chain.steps, page, from, none)
        and not chain.steps.has(avoided)
        and graph.links(from, to, none)
        and to != avoided {
      graph.reaches_around(page, to, avoided)
    }
  } by {
    detour_is_witness(graph, Chain { steps: chain.steps + [to] }, page, to, avoided)
  }
}
