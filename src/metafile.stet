// Reads esbuild's metafile.
//
// It's taken as two reports with the same pages. In one they import its inputs, and in the other
// its outputs, which are the files that they download. A module's size comes from those files.
part of report

data Metafile is Json { inputs: Map<Text, Input>, outputs: Map<Text, Output> }
data Input { imports: List<Link> }
data Link { path: Text, kind: Text, external: Bool = false }

data Output {
  bytes: Size,
  entry_point: Text?,
  css_bundle: Text?,
  imports: List<Link>,
  inputs: Map<Text, Contribution>,
}

data Contribution { bytes_in_output: Size }

Output is Json { casing = :camel }
Contribution is Json { casing = :camel }

// The members that tell the two formats apart.
data Outline is Json { pages: RawJson?, inputs: RawJson?, outputs: RawJson? }

fn has_metafile_outline(contents: [u8]) -> Bool {
  outline = json.decode<Outline>(contents) catch _ { return false }
  outline.pages is none and outline.inputs is not none and outline.outputs is not none
}

fn Build.of_metafile(metafile: Metafile) -> Build {
  for name, output in metafile.outputs { metafile.check_output(name, output) }

  lazy = metafile.lazy_outputs()
  files = Build.of(metafile.file_report(lazy))
  unsized = Build.of(metafile.module_report(lazy))
  unsized.with_sizes(files, metafile.shares(files, unsized))
}

fn Metafile.check_output(self, name: Str, output: Output) {
  for link in output.imports {
    if not link.external and not @outputs.has(link.path) { fail Problem.unlisted(name, link.path) }
  }

  if output.css_bundle is some(path) and not @outputs.has(path) {
    fail Problem.unlisted_part(name, path)
  }

  if output.entry_point is some(path) and not @inputs.has(path) {
    fail Problem.unlisted_part(name, path)
  }

  var room = output.bytes
  for path, contribution in output.inputs {
    if not @inputs.has(path) { fail Problem.unlisted_part(name, path) }
    room = Size.of(room - contribution.bytes_in_output) else fail Problem.overfull(name)
  }
}

// ## The two reports

fn Link.is_dynamic(self) -> Bool { not @external and @kind == "dynamic-import" }

fn Metafile.lazy_outputs(self) -> Set<Text> {
  var lazy = Set<Text>()
  for _, output in @outputs {
    for link in output.imports {
      if link.is_dynamic() { lazy.add(link.path) }
    }
  }

  lazy
}

fn Metafile.file_report(self, lazy: Set<Text>) -> Report {
  var report = Report { pages: [], modules: [] }
  for name, output in @outputs {
    loaded = output.imports.filter(link => not link.external and link.kind == "import-statement")
    report.modules.push(ListedModule {
      name,
      bytes: output.bytes,
      imports: loaded.map(link => link.path),
    })

    if output.entry_point is some(entry) and not lazy.has(name) {
      entries: List<Text> = if output.css_bundle is some(styles) { [name, styles] } else { [name] }
      report.pages.push(ListedPage { name: entry, entries, budget: none })
    }
  }

  report.sorted()
}

// Its modules have no bytes yet.
fn Metafile.module_report(self, lazy: Set<Text>) -> Report {
  var report = Report { pages: [], modules: [] }, lazy_entries = Set<Text>()
  for name, output in @outputs {
    entry = output.entry_point else continue
    if lazy.has(name) {
      lazy_entries.add(entry)
    } else {
      report.pages.push(ListedPage { name: entry, entries: [entry], budget: none })
    }
  }

  for name, input in @inputs {
    counted = input.imports.filter(
      link => not link.external and not (link.is_dynamic() and lazy_entries.has(link.path))
    )
    report.modules.push(ListedModule { name, bytes: 0, imports: counted.map(link => link.path) })
  }

  report.sorted()
}

// ## The sizes on each page

// The bytes that a module has in one file.
data Share { node: Size, bytes: Size }

// For each node of `files`, the nodes of `modules` that it holds.
fn Metafile.shares(self, files: Build, modules: Build) -> List<List<Share>> {
  claim if succeeds {
    result.size == files.graph.nodes.size and holds_only_modules(result, modules.budgets.size)
  }

  first = modules.page_count()
  ids = number_names(modules.graph.nodes[first..].map(node => node.name[..]), first)
  List.filled_by(files.graph.nodes.size, file => {
    if file < files.page_count() { return [] }

    output = @outputs.get(files.name(file)) else panic("each file is an output")
    output.inputs.map((path, contribution) => Share {
      node: ids.get(path) else panic("what an output holds is listed"),
      bytes: contribution.bytes_in_output,
    })
  })
}

fn Build.with_sizes(self, files: Build, shares: [List<Share>]) -> Build {
  require shares.size == files.graph.nodes.size
  proved require holds_only_modules(shares, @budgets.size)
  proved require every node in @graph.nodes { node.sizes.is_unset_from(0) }

  // The pages and the modules stay, and so do the modules' imports.
  claim result.budgets == @budgets and result.graph.nodes.size == @graph.nodes.size
  claim every at, node in result.graph.nodes {
    node.name == @graph.nodes[at].name
      and (at < @budgets.size or node.imports == @graph.nodes[at].imports)
  }

  claim every page in 0..@budgets.size {
    @are_entries(
      page,
      result.graph.nodes[page].imports,
      node => held_bytes(files, shares, page, node),
    )
  }

  claim every page in 0..@budgets.size {
    every node in @budgets.size..@graph.nodes.size {
      result.graph.size_on(page, node) == held_bytes(files, shares, page, node)
    }
  }

  // A page's size is exactly the bytes of its files, each counted once.
  claim every page in 0..@budgets.size { result.total(page) == files.total(page) }

  var nodes = copy @graph.nodes
  for page in 0..@page_count() {
    invariant nodes.size == @graph.nodes.size
    invariant every at, node in nodes {
      node.sizes.is_unset_from(page)
        and node.name == @graph.nodes[at].name
        and (at < page or node.imports == @graph.nodes[at].imports)
    }

    invariant every done in 0..page {
      @are_entries(done, nodes[done].imports, node => held_bytes(files, shares, done, node))
    }

    invariant every done in 0..page {
      every at, node in nodes {
        node.sizes.of_page(done) == due_bytes(files, shares, nodes.size, done, at)
      }
    }

    sizes = sizes_in(files, page, shares, nodes.size)
    set_sizes(edit nodes, page, sizes)
    nodes[page].imports = @entries(page, sizes)
  }

  graph = ImportGraph.new(nodes)
  prove every page in 0..@budgets.size {
    graph.bytes_where(page, node => graph.reaches(page, node, none)) == files.total(page)
  } by {
    page_has_all_of_its_files(self, graph, files, shares, page)
  }

  Build { graph, budgets: @budgets, is_metafile: true }
}

// Whether these are the page's entries, and each module with bytes that those don't reach.
spec fn Build.are_entries(self, page: Int, entries: [Size], bytes: fn(Int) -> Int) -> Bool {
  0 <= page < @budgets.size
    and (every node in entries { @budgets.size <= node < @graph.nodes.size })
    and every node in @budgets.size..@graph.nodes.size {
      entries.has(node)
        == (@graph.links(page, node, none)
          or (bytes(node) > 0 and not @graph.reaches(page, node, none)))
    }
}

// Some code is bundled though nothing imports it, such as a shim that's injected.
fn Build.entries(self, page: Size, sizes: [Size]) -> List<Size> {
  require page < @page_count(), sizes.size == @graph.nodes.size
  claim @are_entries(page, result, node => sizes.get(node) else 0)

  var entries = copy @graph.nodes[page].imports
  reached = @graph.download(page)
  for node in @page_count()..sizes.size {
    if sizes[node] > 0 and not reached.has(node) { entries.push(node) }
  }

  entries.sorted()
}

fn set_sizes(edit nodes: [Node], page: Size, sizes: [Size]) {
  require sizes.size == nodes.size
  proved require every node in nodes { node.sizes.is_unset_from(page) }
  claim every at, node in nodes { is_resized((old nodes)[at], node, page, sizes[at]) }

  for at, bytes in sizes {
    invariant every other, node in nodes {
      if other < at {
        is_resized((old nodes)[other], node, page, sizes[other])
      } else {
        node == (old nodes)[other]
      }
    }

    nodes[at].sizes.set_from(page, bytes)
  }
}

// The bytes that each node has in the page's files. The page's own are what its modules leave over.
fn sizes_in(files: Build, page: Size, shares: [List<Share>], node_count: Size) -> List<Size> {
  require shares.size == files.graph.nodes.size, page < node_count
  claim result.size == node_count
  claim every node, bytes in result { bytes == due_bytes(files, shares, node_count, page, node) }

  var sizes = List<Size>.filled(node_count, 0)
  download = files.graph.download(page)
  for file, held in shares {
    invariant sizes.size == node_count
    invariant every node, bytes in sizes {
      bytes == range_list(0, file).sum(done => if files.graph.reaches(page, done, none) {
        share_of(shares[done], node)
      } else {
        0
      })
    }

    if download.has(file) { add_shares(edit sizes, held) }
  }

  prove sizes == range_list(0, node_count).map(node => held_bytes(files, shares, page, node))
  sizes[page] = files.graph.page_bytes(page) - sizes.sum()
  sizes
}

fn add_shares(edit sizes: [Size], held: [Share]) {
  claim every node, bytes in sizes { bytes == (old sizes)[node] + share_of(held, node) }

  for share in held { sizes[share.node] += share.bytes }
}
