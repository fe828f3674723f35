// Which of a page's modules are reachable only through which imports.
//
// `ImportGraph.saving` searches the page once for each import that it's asked about. This answers
// for all of them at once, from a dominator tree: a module dominates those that can't be reached
// without passing through it.
import graph { Graph }
import ./imports { Download, Import, ImportGraph }

pub type Routes {
  pub readonly download: Download,
  // An edge from each module to each importer that's a way in to it.
  ways_in: Graph,
  // The bytes of each module and all those that it dominates.
  weights: List<Int>,
}

pub fn Routes.of(modules: ImportGraph, page: Size) -> Routes {
  download = modules.download(page)
  forward = Graph.filled_by(modules.nodes.size, (edges, node) => {
    if download.has(node) {
      for target in modules.nodes[node].imports { edges.add(target) }
    }
  })

  dominators = forward.dominators(page)
  ways_in = forward.filter_edges((from, edge) => not dominators.dominates(edge.target, from))

  var weights = List.filled(modules.nodes.size, 0)
  for node in dominators.tree.postorder([page]) {
    below = dominators.tree.successors(node).sum(child => weights[child])
    weights[node] = modules.nodes[node].bytes + below
  }

  Routes { download, ways_in: ways_in.reversed(), weights }
}

// The importers through which the page can first arrive at the module. That leaves out one which is
// itself only reached through the module, since such an import just closes a cycle.
pub fn Routes.importers(self, node: Size) -> [u32] { @ways_in.successors(node) }

// The bytes that would become unreachable without this import.
pub fn Routes.saving(self, removed: Import) -> Int {
  importers = @importers(removed.to)
  is_only_way = importers.first() == u32(removed.from) and importers.last() == u32(removed.from)
  if is_only_way { @weights[removed.to] } else { 0 }
}

// Every import on the page, with those that would save the most first.
pub fn Routes.ranked_imports(self, modules: ImportGraph) -> List<Import> {
  var all = List<Import>()
  for from, node in modules.nodes {
    if @download.has(from) {
      for to in node.imports { all.push(Import { from, to }) }
    }
  }

  all.sort_by_int(line => -@saving(line))
  all
}
