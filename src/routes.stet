// Which of a page's modules are reachable only through which imports.
//
// `ImportGraph.saving` searches the page once for each import that it's asked about. This answers
// for all of them at once, from a dominator tree: a module dominates those that can't be reached
// without passing through it.
import ./dominators { Dominators }
import ./imports { Import, ImportGraph }
import ./order { is_rising }

part proofs/routes

pub type Routes {
  dominators: Dominators,
  // For each module, the importers that are a way in to it, in order.
  ways_in: List<List<Size>>,
}
  claim are_ways_in(@dominators.walk.graph, @dominators.walk.page, @ways_in, @ways_in.size)

pub spec fn Routes.graph(self) -> ImportGraph { @dominators.walk.graph }

pub fn Routes.page(self) -> Size { @dominators.walk.page }

pub fn Routes.of(modules: ImportGraph, page: Size) -> Routes {
  require page < modules.nodes.size
  claim result.graph() == modules and result.page() == page

  dominators = Dominators.of(modules, page)
  var ways_in = List.filled(modules.nodes.size, List<Size>())
  for from, node in modules.nodes {
    invariant are_ways_in(modules, page, ways_in, from)

    for at, to in node.imports {
      invariant are_ways_in_so_far(modules, page, ways_in, from, node.imports[..at])

      if dominators.reaches_around(from, to) and ways_in[to].last() != from {
        ways_in[to].push(from)
      }
    }
  }

  Routes { dominators, ways_in }
}

// The importers through which the page can first arrive at the module. That leaves out one which is
// itself only reached through the module, since such an import just closes a cycle.
pub fn Routes.importers(self, node: Size) -> [Size] {
  require node < @ways_in.size
  claim every from in result { @graph().is_way_in(@page(), from, node) }
  claim every from in 0..@graph().nodes.size {
    if @graph().is_way_in(@page(), from, node) { result.has(from) }
  }

  claim is_rising(result)

  @ways_in[node]
}

pub fn Routes.saving(self, removed: Import) -> Int {
  // This is exactly the bytes that would become unreachable without the import.
  claim result == @graph().bytes_where(@page(), node => @graph().needs(@page(), node, removed))

  importers = @importers(removed.to)
  if importers is [only] and only == removed.from {
    proof only_way_takes_all_behind_it(@graph(), @page(), removed)
    return @dominators.bytes_behind(removed.to)
  }

  proof spare_way_saves_nothing(@graph(), @page(), removed)
  0
}

// Every import on the page, with those that would save the most first.
pub fn Routes.ranked_imports(self, modules: ImportGraph) -> List<Import> {
  proved require @graph() == modules
  claim every line in result { modules.is_on_page(@page(), line) }
  claim every line: Import {
    if modules.is_on_page(@page(), line) { result.has(line) }
  }

  var all = List<Import>()
  for from, node in modules.nodes {
    invariant every line: Import {
      if line.from < from and modules.is_on_page(@page(), line) { all.has(line) }
    }

    if @dominators.walk.ranks[from] is not none {
      all.append(node.imports.map(to => Import { from, to }))
    }
  }

  all.sort_by_int(line => -@saving(line))
  all
}
