// Why one pass forward and one back leave just the sources.
part of sources

// Whether all that a marked node imports is marked, or is still to be.
spec fn is_closed(graph: ImportGraph, marks: [Bool], pending: [Size]) -> Bool {
  marks.size == graph.nodes.size and every from, node in graph.nodes {
    every to in node.imports { not marks[from] or marks[to] or pending.has(to) }
  }
}

// Whether it's one of the nodes, and none before it leads to it.
spec fn is_unreached_before(graph: ImportGraph, nodes: [Size], node: Int) -> Bool {
  any at in 0..nodes.size {
    nodes[at] == node and every earlier in 0..at { not graph.reaches(nodes[earlier], node, none) }
  }
}

proof fn are_the_sources(graph: ImportGraph, nodes: [Size], found: [Size]) {
  require every node in nodes {
    node < graph.nodes.size and any source in found { graph.reaches(source, node, none) }
  }

  require every kept in found {
    nodes.has(kept)
      and (every other in nodes {
        if other < kept { not graph.reaches(other, kept, none) }
      })
      and every other in found {
        if other != kept { not graph.reaches(other, kept, none) }
      }
  }

  claim every node: Size { found.has(node) == is_source(graph, nodes, node) }

  prove every kept in found {
    every other in nodes {
      if graph.reaches(other, kept, none) { graph.reaches(kept, other, none) }
    }
  } by {
    spec source = found.first_where(start => graph.reaches(start, other, none)) else 0
    imports.chains_join(graph, source, other, kept)
  }
}
