// Finds the fewest of some nodes that lead to all the rest.
import ./imports { ImportGraph }
import ./routes { is_rising }

part proofs/sources

// Those that no other leads to, and the first of each circle that no other leads to.
pub fn among(graph: ImportGraph, nodes: [Size]) -> List<Size> {
  proved require is_rising(nodes), every node in nodes { node < graph.nodes.size }
  claim every node: Size { result.has(node) == is_source(graph, nodes, node) }
  claim every node in nodes {
    any source in result { graph.reaches(source, node, none) }
  }

  if nodes.is_empty() { return [] }

  // Going forward leaves just the first of each circle. Going back drops what a later one leads to.
  firsts = unreached_in_turn(graph, nodes)
  unreached_in_turn(graph, firsts.reversed())
}

pub spec fn is_source(graph: ImportGraph, nodes: [Size], node: Int) -> Bool {
  (any listed in nodes { listed == node }) and every other in nodes {
    if graph.reaches(other, node, none) { graph.reaches(node, other, none) and node <= other }
  }
}

// Keeps each node that none before it leads to.
fn unreached_in_turn(graph: ImportGraph, nodes: [Size]) -> List<Size> {
  var is_reached = List.filled(graph.nodes.size, false), kept = List<Size>()
  for node in nodes {
    if is_reached[node] { continue }

    kept.push(node)
    mark_from(graph, node, edit is_reached)
  }

  kept
}

// It stops at what's marked already, so that many calls take no longer than one search.
fn mark_from(graph: ImportGraph, start: Size, edit is_reached: [Bool]) {
  var pending: List<Size> = [start]
  while pending.pop() is some(node) {
    if is_reached[node] { continue }

    is_reached[node] = true
    pending.extend(graph.nodes[node].imports)
  }
}
