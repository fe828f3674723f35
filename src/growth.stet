// Explains how a page changed between two builds, and pins its new code on imports.
import graph { Graph }
import ./report { Build }
import ./routes { Routes }

// Modules that are new to the page, and that all come in through the first of them, `head`.
pub data Lump {
  head: Size,
  // What imports the head. If there are several, no single import is responsible.
  importers: List<Size>,
  modules: List<Size>,
  bytes: Int,
}

// A module that was on the page already, and whose own size changed.
pub data Resize { node: Size, change: Int }

// Lumps and resizes are in order of the bytes that they add, largest first.
pub data Growth {
  lumps: List<Lump>,
  resizes: List<Resize>,
  // The modules that have left the page, as nodes of the earlier build.
  dropped: List<Size>,
  dropped_bytes: Int,
  is_new_page: Bool,
}

pub fn Growth.is_empty(self) -> Bool {
  @lumps.is_empty() and @resizes.is_empty() and @dropped.is_empty()
}

pub fn Growth.new_bytes(self) -> Int { @lumps.sum(lump => lump.bytes) }

pub fn Growth.change(self) -> Int {
  @new_bytes() + @resizes.sum(resize => resize.change) - @dropped_bytes
}

// Two builds, whose pages and modules are matched by name.
pub type Comparison {
  pub readonly before: Frozen<Build>,
  pub readonly after: Frozen<Build>,
  // For each node of `after`, the same one in `before`.
  earlier_nodes: List<Size?>,
}

pub fn Comparison.new(before: Frozen<Build>, after: Frozen<Build>) -> Comparison {
  var ids = Map<(Bool, Text), Size>()
  for id, node in before.graph.nodes { ids[(id < before.page_count(), node.name)] = id }

  var earlier_nodes = List<Size?>()
  for id, node in after.graph.nodes {
    earlier_nodes.push(ids.get((id < after.page_count(), node.name)))
  }

  Comparison { before, after, earlier_nodes }
}

// `page` is a page of the later build.
pub fn Comparison.growth(self, page: Size) -> Growth {
  now = @after.graph.download(page)
  was = @earlier_nodes[page].map(earlier_page => @before.graph.download(earlier_page))

  var is_new = List.filled(@earlier_nodes.size, false), resizes = List<Resize>()
  var has_stayed = List.filled(@before.graph.nodes.size, false)
  for node, earlier_node in @earlier_nodes {
    if not now.has(node) { continue }

    if earlier_node is some(earlier) and was?.has(earlier) == true {
      has_stayed[earlier] = true
      change = @after.bytes(node) - @before.bytes(earlier)
      if change != 0 { resizes.push(Resize { node, change }) }
    } else {
      is_new[node] = node != page
    }
  }

  var dropped = List<Size>()
  for earlier, stayed in has_stayed {
    if not stayed and was?.has(earlier) == true { dropped.push(earlier) }
  }

  Growth {
    lumps: if is_new.has(true) { find_lumps(@after, page, is_new) } else { [] },
    resizes: resizes.sorted_by(resize => -resize.change),
    dropped,
    dropped_bytes: dropped.sum(earlier => @before.bytes(earlier)),
    is_new_page: was is none,
  }
}

// All of the page's old code is merged into the page's own node, so that blame can't pass up
// through it to an import that was there before. Each child of that node in the dominator tree then
// heads a lump.
fn find_lumps(build: Build, page: Size, is_new: [Bool]) -> List<Lump> {
  // No growth is pinned on an import that's written in the new code.
  claim every lump in result {
    every from in lump.importers { from < is_new.size and not is_new[from] }
  }

  routes = Routes.of(build.graph, page)
  importers = Graph.filled_by(is_new.size, (edges, node) => {
    if is_new[node] {
      for from in routes.importers(node) {
        edges.add(if is_new[from] { from } else { page })
      }
    }
  })

  tree = importers.reversed().dominators(page).tree

  var lumps = List<Lump>()
  for head in tree.successors(page) {
    var modules = List<Size>(), unvisited: List<Size> = [head]
    while unvisited.pop() is some(node) {
      modules.push(node)
      for child in tree.successors(node) { unvisited.push(child) }
    }

    bytes = modules.sum(node => build.bytes(node))
    lumps.push(Lump {
      head,
      importers: routes.importers(head).map(from => Size(from)),
      modules,
      bytes,
    })
  }

  lumps.sort_by(lump => (-lump.bytes, lump.head))
  lumps
}
