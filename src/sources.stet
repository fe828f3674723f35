// Finds the *sources* of some nodes, which are the fewest of them that lead to all the rest.
// metafile_entries.stet makes a page's indirect entries this way.
import ./imports { ImportGraph }
import ./order { is_rising }

part proofs/sources

// Those that no other leads to, and the first of each circle that no other leads to.
pub fn among(graph: ImportGraph, nodes: [Size]) -> List<Size> {
  proved require is_rising(nodes), every node in nodes { node < graph.nodes.size }
  claim every node: Size { result.has(node) == is_source(graph, nodes, node) }
  claim every node in nodes {
    any source in result { graph.reaches(source, node, none) }
  }

  if nodes.is_empty() { return [] }

  // Going forward leaves just the first of each circle. Going back drops what a later one leads to.
  firsts = unreached_in_turn(graph, nodes)
  found = unreached_in_turn(graph, firsts.reversed())

  prove every node in nodes {
    any source in found { graph.reaches(source, node, none) }
  } by {
    spec first = firsts.first_where(kept => graph.reaches(kept, node, none)) else 0
    spec source = found.first_where(kept => graph.reaches(kept, first, none)) else 0
    imports.chains_join(graph, source, first, node)
  }

  proof are_the_sources(graph, nodes, found)
  found
}

pub spec fn is_source(graph: ImportGraph, nodes: [Size], node: Int) -> Bool {
  (any listed in nodes { listed == node }) and every other in nodes {
    if graph.reaches(other, node, none) { graph.reaches(node, other, none) and node <= other }
  }
}

// Keeps each node that none before it leads to.
fn unreached_in_turn(graph: ImportGraph, nodes: [Size]) -> List<Size> {
  proved require every node in nodes { node < graph.nodes.size }
  claim every node in result { is_unreached_before(graph, nodes, node) }
  claim every node in nodes {
    any start in result { graph.reaches(start, node, none) }
  }

  claim if is_rising(nodes) { is_rising(result) }

  var is_reached = List.filled(graph.nodes.size, false), kept = List<Size>()
  for at, node in nodes {
    invariant every other, mark in is_reached {
      if mark {
        any start in kept { graph.reaches(start, other, none) }
      }
    }

    if is_reached[node] { continue }

    prove every earlier in 0..at { not graph.reaches(nodes[earlier], node, none) } by {
      imports.holds_of_all_reached(
        graph,
        nodes[earlier],
        none,
        other => is_reached.get(other) == true,
      )
    }

    kept.push(node)
    mark_from(graph, node, edit is_reached)
  }

  kept
}

// It stops at what's marked already, so that many calls take no longer than one search.
fn mark_from(graph: ImportGraph, start: Size, edit is_reached: [Bool]) {
  proved require start < is_reached.size,
    is_reached.size == graph.nodes.size,
    is_closed(graph, is_reached, [])
  claim is_reached[start] and is_closed(graph, is_reached, [])
  claim every node, mark in is_reached {
    if (old is_reached)[node] { mark } else { not mark or graph.reaches(start, node, none) }
  }

  var pending: List<Size> = [start]
  proof imports.page_reaches_itself(graph, start, none)
  while pending.pop() is some(node) {
    invariant is_closed(graph, is_reached, pending) and (is_reached[start] or pending.has(start))
    invariant every next in pending { next < is_reached.size and graph.reaches(start, next, none) }

    if is_reached[node] { continue }

    prove every next in graph.nodes[node].imports { graph.reaches(start, next, none) } by {
      imports.chain_extends(graph, start, node, next, none)
    }

    is_reached[node] = true
    pending.extend(graph.nodes[node].imports)
  }
}
