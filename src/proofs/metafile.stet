// Terms and lemmas for the proof of `Build.graph_with_sizes_and_entries`.
part of report

spec fn share_of(held: [Share], node: Int) -> Int {
  held.sum(share => if share.node == node { share.bytes } else { 0 })
}

spec fn held_bytes(files: Build, shares: [List<Share>], page: Int, node: Int) -> Int {
  range_list(0, shares.size).sum(file => if files.graph.reaches(page, file, none) {
    share_of(shares[file], node)
  } else {
    0
  })
}

// The page's own node has whatever the others leave over.
spec fn due_bytes(files: Build, shares: [List<Share>], count: Int, page: Int, node: Int) -> Int {
  if node != page { return held_bytes(files, shares, page, node) }
  files.total(page) - range_list(0, count).sum(other => held_bytes(files, shares, page, other))
}

// Whether the node has been given this size on the page, and is otherwise as it was.
spec fn is_resized(was: Node, now: Node, page: Int, bytes: Int) -> Bool {
  now.name == was.name
    and now.imports == was.imports
    and now.sizes.is_unset_from(page + 1)
    and now.sizes.of_page(page) == bytes
    and every earlier in 0..page { now.sizes.of_page(earlier) == was.sizes.of_page(earlier) }
}

spec fn holds_only_modules(shares: [List<Share>], page_count: Int) -> Bool {
  every held in shares {
    every share in held { share.node >= page_count }
  }
}

proof fn pages_are_not_held(files: Build, shares: [List<Share>], page: Int, node: Int) {
  require holds_only_modules(shares, node + 1)
  claim held_bytes(files, shares, page, node) == 0
}

proof fn more_imports_reach_more(graph: ImportGraph, larger: ImportGraph, page: Int) {
  require larger.nodes.size == graph.nodes.size,
    every at, node in graph.nodes {
      every target in node.imports { larger.nodes[at].imports.has(target) }
    }

  claim every node in 0..graph.nodes.size {
    if graph.reaches(page, node, none) { larger.reaches(page, node, none) }
  }
}

spec fn Build.lead_to_strays(self, page: Int, entries: [Size], bytes: fn(Int) -> Int) -> Bool {
  every node in 0..@graph.nodes.size {
    if @is_stray(page, node, bytes) {
      any entry in entries { @graph.reaches(entry, node, none) }
    }
  }
}

// Whatever has bytes in the page's files is on the page, so none of them goes uncounted.
proof fn page_has_all_of_its_files(
  unsized: Build,
  graph: ImportGraph,
  files: Build,
  shares: [List<Share>],
  page: Int,
) {
  require 0 <= page < unsized.budgets.size, graph.nodes.size == unsized.graph.nodes.size
  require holds_only_modules(shares, unsized.budgets.size)
  require every at, node in unsized.graph.nodes {
    every target in node.imports { graph.nodes[at].imports.has(target) }
  }

  require every node in 0..graph.nodes.size {
    graph.size_on(page, node) == due_bytes(files, shares, graph.nodes.size, page, node)
  }

  require every node in unsized.budgets.size..graph.nodes.size {
    if graph.size_on(page, node) > 0 and not unsized.graph.reaches(page, node, none) {
      any entry in graph.nodes[page].imports { unsized.graph.reaches(entry, node, none) }
    }
  }

  claim graph.bytes_where(page, node => graph.reaches(page, node, none)) == files.total(page)

  more_imports_reach_more(unsized.graph, graph, page)
  imports.page_reaches_itself(graph, page, none)
  prove every node in 0..graph.nodes.size {
    graph.reaches(page, node, none) or graph.size_on(page, node) == 0
  } by {
    if node < unsized.budgets.size { pages_are_not_held(files, shares, page, node) }
    if graph.nodes[page].imports.first_where(entry => unsized.graph.reaches(entry, node, none))
        is some(entry) {
      imports.chain_extends(graph, page, page, entry, none)
      more_imports_reach_more(unsized.graph, graph, entry)
      imports.chains_join(graph, page, entry, node)
    }
  }

  pages_are_not_held(files, shares, page, page)
  sum_differs_at(
    range_list(0, graph.nodes.size),
    page,
    node => if graph.reaches(page, node, none) { graph.size_on(page, node) } else { 0 },
    node => held_bytes(files, shares, page, node),
  )
}
