// Explains how a page changed between two builds.
import ./report { Build }

// A module that was on the page already, and whose own size changed.
pub data Resize { node: Size, change: Int }

pub data Growth {
  // For each node of the later build, whether it's a module that's new to the page.
  is_new: List<Bool>,
  new_bytes: Int,
  // These are in order of the bytes that they add, largest first.
  resizes: List<Resize>,
  // The modules that have left the page, as nodes of the earlier build.
  dropped: List<Size>,
  dropped_bytes: Int,
  is_new_page: Bool,
}

pub fn Growth.is_empty(self) -> Bool {
  not @is_new.has(true) and @resizes.is_empty() and @dropped.is_empty()
}

pub fn Growth.change(self) -> Int {
  @new_bytes + @resizes.sum(resize => resize.change) - @dropped_bytes
}

// Two builds, whose pages and modules are matched by name.
pub type Comparison {
  pub readonly before: Frozen<Build>,
  pub readonly after: Frozen<Build>,
  // For each node of `after`, the same one in `before`.
  earlier_nodes: List<Size?>,
}

pub fn Comparison.new(before: Frozen<Build>, after: Frozen<Build>) -> Comparison {
  var ids = Map<(Bool, Text), Size>()
  for id, node in before.graph.nodes { ids[(id < before.page_count(), node.name)] = id }

  var earlier_nodes = List<Size?>()
  for id, node in after.graph.nodes {
    earlier_nodes.push(ids.get((id < after.page_count(), node.name)))
  }

  Comparison { before, after, earlier_nodes }
}

// `page` is a page of the later build.
pub fn Comparison.growth(self, page: Size) -> Growth {
  now = @after.graph.download(page)
  was = @earlier_nodes[page].map(earlier_page => @before.graph.download(earlier_page))

  var is_new = List.filled(@earlier_nodes.size, false), new_bytes = 0, resizes = List<Resize>()
  var has_stayed = List.filled(@before.graph.nodes.size, false)
  for node, earlier_node in @earlier_nodes {
    if not now.has(node) { continue }

    if earlier_node is some(earlier) and was?.has(earlier) == true {
      has_stayed[earlier] = true
      change = @after.bytes(node) - @before.bytes(earlier)
      if change != 0 { resizes.push(Resize { node, change }) }
    } else if node != page {
      is_new[node] = true
      new_bytes += @after.bytes(node)
    }
  }

  var dropped = List<Size>()
  for earlier, stayed in has_stayed {
    if not stayed and was?.has(earlier) == true { dropped.push(earlier) }
  }

  Growth {
    is_new,
    new_bytes,
    resizes: resizes.sorted_by(resize => -resize.change),
    dropped,
    dropped_bytes: dropped.sum(earlier => @before.bytes(earlier)),
    is_new_page: was is none,
  }
}
