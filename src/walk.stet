// Numbers a page's nodes in the order that a depth-first search finds them. A node's number is its
// *rank*, and the page's own is 0.
import ./imports { ImportGraph }

pub type Walk {
  pub readonly graph: ProofOnly<ImportGraph>,
  pub readonly page: Size,
  // The node of each rank, and the rank of each node.
  pub readonly nodes: List<Size>,
  pub readonly ranks: List<Size?>,
  // For each rank, the rank of the importer through which it was found.
  pub readonly finders: List<Size>,
}
  claim is_numbering(@graph, @page, @nodes, @ranks, @finders)
  claim @nodes.size >= 1
  claim every node, rank in @ranks { (rank is not none) == @graph.reaches(@page, node, none) }

pub spec fn is_numbering(
  graph: ImportGraph,
  page: Int,
  nodes: [Size],
  ranks: [Size?],
  finders: [Size],
) -> Bool {
  ranks.size == graph.nodes.size
    and finders.size == nodes.size
    and (nodes.size == 0 or nodes[0] == page)
    and (every rank, node in nodes { node < ranks.size and ranks[node] == rank })
    and (every node, found in ranks {
      if found is some(rank) { rank < nodes.size and nodes[rank] == node }
    })
    and every rank in 1..nodes.size {
      finders[rank] < rank and graph.links(nodes[finders[rank]], nodes[rank], none)
    }
}

// A node that has yet to be looked at, and the rank of its importer.
data Pending { node: Size, finder: Size }

pub fn Walk.of(graph: ImportGraph, page: Size) -> Walk {
  require page < graph.nodes.size
  claim result.graph == graph and result.page == page

  var nodes = List<Size>()
  var finders = List<Size>()
  var ranks = List<Size?>.filled(graph.nodes.size, none)
  var pending: List<Pending> = [Pending { node: page, finder: 0 }]
  proof imports.page_reaches_itself(graph, page, none)
  while not pending.is_empty() {
    invariant is_numbering(graph, page, nodes, ranks, finders)
    invariant every node in nodes { graph.reaches(page, node, none) }
    invariant if nodes.size == 0 { pending.size == 1 and pending[0].node == page }
    invariant if nodes.size > 0 {
      every next in pending {
        next.finder < nodes.size and graph.links(nodes[next.finder], next.node, none)
      }
    }

    // Each import that's written in a node with a rank has been followed, or is still to be.
    invariant every node in nodes {
      every target in graph.nodes[node].imports {
        ranks[target] is not none or any next in pending { next.node == target }
      }
    }

    next = pending.pop() else panic("it isn't empty")
    if ranks[next.node] is not none { continue }

    proof if nodes.size > 0 {
      imports.chain_extends(graph, page, nodes[next.finder], next.node, none)
    }

    rank = nodes.size
    ranks[next.node] = rank
    nodes.push(next.node)
    finders.push(next.finder)
    pending.append(graph.nodes[next.node].imports.map(node => Pending { node, finder: rank }))
  }

  proof imports.holds_of_all_reached(graph, page, none, node => ranks.get(node) is some(some(_)))
  Walk { graph: proof_only(graph), page, nodes, ranks, finders }
}
