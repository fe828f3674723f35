// Works out the bytes that each of a metafile's modules has on each page, from that page's files.
part of report

// Bytes that a module has in one file.
data Share { node: Size, bytes: Size }

// For each node of `files`, the nodes of `modules` that it holds.
fn Metafile.shares(self, files: Build, modules: Build) -> List<List<Share>> {
  claim if succeeds {
    result.size == files.graph.nodes.size and holds_only_modules(result, modules.budgets.size)
  }

  claim if succeeds {
    every file, held in result {
      every node in modules.budgets.size..modules.graph.nodes.size {
        share_of(held, node)
          == if file < files.budgets.size {
            0
          } else {
            @contribution(files.graph.nodes[file].name, modules.graph.nodes[node].name)
          }
      }
    }
  }

  first = modules.page_count()
  ids = number_names(modules.graph.nodes[first..].map(node => node.name[..]), first)
  List.filled_by(files.graph.nodes.size, file => {
    if file < files.page_count() { return [] }

    output = @outputs.get(files.name(file)) else panic("each file is an output")
    output.shares(ids)
  })
}

fn Output.shares(self, ids: Map<Text, Size>) -> List<Share> {
  proved require every path, id in ids {
    every other, other_id in ids {
      if id == other_id { path == other }
    }
  }

  claim every share in result {
    any _, id in ids { id == share.node }
  }

  claim every path, id in ids { share_of(result, id) == bytes_listed(@inputs.listed, path) }

  var held = List<Share>()
  for at, (path, contribution) in @inputs.listed {
    invariant every other, id in ids {
      share_of(held, id) == bytes_listed(@inputs.listed[..at], other)
    }

    node = ids.get(path) else panic("what an output holds is listed")
    held.push(Share { node, bytes: contribution.bytes_in_output })
  }

  held
}

fn set_sizes(edit nodes: [Node], page: Size, sizes: [Size]) {
  require sizes.size == nodes.size
  proved require every node in nodes { node.sizes.is_unset_from(page) }
  claim every at, node in nodes { is_resized((old nodes)[at], node, page, sizes[at]) }

  for at, bytes in sizes { nodes[at].sizes.set_from(page, bytes) }
}

// The bytes that each node has in the page's files. The page's own are what its modules leave over.
fn sizes_in(files: Build, page: Size, shares: [List<Share>], node_count: Size) -> List<Size> {
  require shares.size == files.graph.nodes.size, page < node_count
  claim result.size == node_count
  claim every node, bytes in result { bytes == due_bytes(files, shares, node_count, page, node) }

  var sizes = List<Size>.filled(node_count, 0)
  download = files.graph.download(page)
  for file, held in shares {
    invariant every node, bytes in sizes {
      bytes == range_list(0, file).sum(done => if files.graph.reaches(page, done, none) {
        share_of(shares[done], node)
      } else {
        0
      })
    }

    if download.has(file) { add_shares(edit sizes, held) }
  }

  prove sizes == range_list(0, node_count).map(node => held_bytes(files, shares, page, node))
  sizes[page] = files.graph.page_bytes(page) - sizes.sum()
  sizes
}

fn add_shares(edit sizes: [Size], held: [Share]) {
  claim every node, bytes in sizes { bytes == (old sizes)[node] + share_of(held, node) }

  for share in held { sizes[share.node] += share.bytes }
}

// ## What the claims mean by a module's bytes

spec fn bytes_listed(listed: [(Text, Contribution)], path: Str) -> Int {
  listed.sum(held => if held.0 == path { held.1.bytes_in_output } else { 0 })
}

spec fn Metafile.contribution(self, file: Str, path: Str) -> Int {
  if @outputs.get(file) is some(output) { bytes_listed(output.inputs.listed, path) } else { 0 }
}

// The sum of what the module contributes to the page's files.
spec fn Metafile.bytes_in(self, files: Build, page: Int, path: Str) -> Int {
  range_list(0, files.graph.nodes.size).sum(file => {
    if file >= files.budgets.size and files.graph.reaches(page, file, none) {
      @contribution(files.graph.nodes[file].name, path)
    } else {
      0
    }
  })
}
