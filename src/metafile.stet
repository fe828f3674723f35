// Reads esbuild's metafile.
//
// It's taken as two reports with the same pages. In one they import its inputs, and in the other
// its outputs, which are the files that they download. A module's size comes from those files.
part of report

data Metafile is Json { inputs: Map<Text, Input>, outputs: Map<Text, Output> }
data Input { imports: List<Link> }
data Link { path: Text, kind: Text, external: Bool = false }

data Output {
  bytes: Size,
  entry_point: Text?,
  css_bundle: Text?,
  imports: List<Link>,
  inputs: Contributions,
}

data Contribution { bytes_in_output: Size }

Output is Json { casing = :camel }
Contribution is Json { casing = :camel }

// This is an object that may repeat a name, which a Map would refuse. An output can hold an input
// twice, such as a style sheet that's imported under two conditions.
data Contributions { listed: List<(Text, Contribution)> }

Contributions is Json {
  fn put_to(self, edit _out: json.Out, _: format.Levels) { panic("a metafile is only read") }

  fn get_from<I: format.Reader of json.In>(edit input: I, depth: format.Levels) -> Contributions? {
    _ = try input.begin_map()
    var listed = List<(Text, Contribution)>()
    while try input.more_entries(listed.size) {
      path = try input.key()
      listed.push((path, try Contribution.get_from(edit input, depth)))
    }

    Contributions { listed }
  }
}

// The members that tell the two formats apart.
data Outline is Json { pages: RawJson?, inputs: RawJson?, outputs: RawJson? }

fn has_metafile_outline(contents: [u8]) -> Bool {
  outline = json.decode<Outline>(contents) catch _ { return false }
  outline.pages is none and outline.inputs is not none and outline.outputs is not none
}

fn Build.of_metafile(metafile: Metafile) -> Build {
  // It has the pages and the modules, and each module's imports.
  claim if succeeds { result.has_modules_of(metafile.module_report()) }

  // A page has the bytes of its files, and a module has those that it contributes to them.
  claim if succeeds and Build.of(metafile.file_report()) returns files {
    files.budgets.size == result.budgets.size and every page in 0..result.budgets.size {
      files.graph.nodes[page].name == result.graph.nodes[page].name
        and result.total(page) == files.total(page)
        and every node in result.budgets.size..result.graph.nodes.size {
          result.graph.size_on(page, node)
            == metafile.bytes_in(files, page, result.graph.nodes[node].name)
        }
    }
  }

  // Its entries are its entry point, and just those modules with bytes that nothing else leads to.
  claim if succeeds and Build.of(metafile.module_report()) returns unsized {
    every page in 0..result.budgets.size {
      unsized.are_entries(
        page,
        result.graph.nodes[page].imports,
        node => result.graph.size_on(page, node),
      )
    }
  }

  for name, output in metafile.outputs { metafile.check_output(name, output) }

  files = Build.of(metafile.file_report())
  unsized = Build.of(metafile.module_report())
  unsized.with_sizes(files, metafile.shares(files, unsized))
}

fn Metafile.check_output(self, name: Str, output: Output) {
  for link in output.imports {
    if not link.external and not @outputs.has(link.path) { fail Problem.unlisted(name, link.path) }
  }

  if output.css_bundle is some(path) and not @outputs.has(path) {
    fail Problem.unlisted_part(name, path)
  }

  if output.entry_point is some(path) and not @inputs.has(path) {
    fail Problem.unlisted_part(name, path)
  }

  var room = output.bytes
  for (path, contribution) in output.inputs.listed {
    if not @inputs.has(path) { fail Problem.unlisted_part(name, path) }
    room = Size.of(room - contribution.bytes_in_output) else fail Problem.overfull(name)
  }
}

// ## What the claims mean by a page, its files and its modules

spec fn Output.loads_lazily(self, file: Str) -> Bool {
  any link in @imports {
    link.path == file and link.kind == "dynamic-import" and not link.external
  }
}

spec fn Metafile.is_lazy(self, file: Str) -> Bool {
  any _, output in @outputs { output.loads_lazily(file) }
}

// Whether the output is that of this page.
spec fn Metafile.is_page(self, file: Str, output: Output, page: ListedPage) -> Bool {
  not @is_lazy(file)
    and output.entry_point == page.name
    and page.budget is none
    and every path: Text {
      page.entries.has(path) == (path == file or output.css_bundle == path)
    }
}

spec fn Output.is_listed_as(self, listed: ListedModule) -> Bool {
  listed.bytes == @bytes and every path: Text {
    listed.imports.has(path) == any link in @imports {
      link.path == path and link.kind == "import-statement" and not link.external
    }
  }
}

spec fn Metafile.is_lazy_entry(self, path: Str) -> Bool {
  any file, output in @outputs { output.entry_point == path and @is_lazy(file) }
}

spec fn Metafile.are_imports_of(self, input: Input, paths: [Text]) -> Bool {
  every path: Text {
    paths.has(path) == any link in input.imports {
      link.path == path
        and not link.external
        and not (link.kind == "dynamic-import" and @is_lazy_entry(path))
    }
  }
}

spec fn bytes_listed(listed: [(Text, Contribution)], path: Str) -> Int {
  listed.sum(held => if held.0 == path { held.1.bytes_in_output } else { 0 })
}

spec fn Metafile.contribution(self, file: Str, path: Str) -> Int {
  if @outputs.get(file) is some(output) { bytes_listed(output.inputs.listed, path) } else { 0 }
}

// The sum of what the module contributes to the page's files.
spec fn Metafile.bytes_in(self, files: Build, page: Int, path: Str) -> Int {
  range_list(0, files.graph.nodes.size).sum(file => {
    if file >= files.budgets.size and files.graph.reaches(page, file, none) {
      @contribution(files.graph.nodes[file].name, path)
    } else {
      0
    }
  })
}

spec fn Build.has_modules_of(self, report: Report) -> Bool {
  @budgets.size == report.pages.size
    and @graph.nodes.size == report.pages.size + report.modules.size
    and (every at, page in report.pages {
      @graph.nodes[at].name == page.name and @budgets[at] == page.budget
    })
    and every at, listed in report.modules {
      @graph.nodes[report.pages.size + at].name == listed.name
        and report.are_named(@graph.nodes[report.pages.size + at].imports, listed.imports)
    }
}

// ## The two reports

fn Link.is_dynamic(self) -> Bool { not @external and @kind == "dynamic-import" }

fn Metafile.lazy_outputs(self) -> Set<Text> {
  claim every file: Text { result.has(file) == @is_lazy(file) }

  var lazy = Set<Text>()
  for _, output in @outputs {
    invariant every file: Text {
      lazy.has(file)
        == any name, done in @outputs { not _rest.has(name) and done.loads_lazily(file) }
    }

    lazy.extend(output.imports.filter(link => link.is_dynamic()).map(link => link.path))
  }

  lazy
}

fn Metafile.lazy_entries(self) -> Set<Text> {
  claim every path: Text { result.has(path) == @is_lazy_entry(path) }

  lazy = @lazy_outputs()
  var entries = Set<Text>()
  for file, output in @outputs {
    if output.entry_point is some(entry) and lazy.has(file) { entries.add(entry) }
  }

  entries
}

// Their entries are outputs.
fn Metafile.pages(self) -> List<ListedPage> {
  claim every page in result {
    any file, output in @outputs { @is_page(file, output, page) }
  }

  claim every file, output in @outputs {
    output.entry_point is none
      or @is_lazy(file)
      or any page in result { @is_page(file, output, page) }
  }

  lazy = @lazy_outputs()
  var pages = List<ListedPage>()
  for file, output in @outputs {
    if output.entry_point is some(name) and not lazy.has(file) {
      entries: List<Text> = if output.css_bundle is some(styles) { [file, styles] } else { [file] }
      pages.push(ListedPage { name, entries, budget: none })
    }
  }

  pages.sorted_by(page => page.name[..])
}

fn Metafile.file_report(self) -> Report {
  claim result.pages == @pages()
  claim every file, _ in @outputs { result.modules.any(listed => listed.name == file) }
  claim every listed in result.modules {
    @outputs.get(listed.name) is some(output) and output.is_listed_as(listed)
  }

  Report { pages: @pages(), modules: @outputs.map((name, output) => output.listed(name)) }
}

fn Output.listed(self, name: Str) -> ListedModule {
  claim result.name == name and @is_listed_as(result)

  loaded = @imports.filter(link => not link.external and link.kind == "import-statement")
  ListedModule { name, bytes: @bytes, imports: loaded.map(link => link.path) }
}

// Its modules have no bytes yet.
fn Metafile.module_report(self) -> Report {
  claim result.pages.size == @pages().size and every at, page in result.pages {
    page.name == @pages()[at].name and page.entries == [page.name] and page.budget is none
  }

  claim every path, _ in @inputs { result.modules.any(listed => listed.name == path) }
  claim every listed in result.modules {
    @inputs.get(listed.name) is some(input) and @are_imports_of(input, listed.imports)
  }

  lazy_entries = @lazy_entries()
  var modules = @inputs.map((name, input) => {
    counted = input.imports.filter(
      link => not link.external and not (link.is_dynamic() and lazy_entries.has(link.path))
    )
    ListedModule { name, bytes: 0, imports: counted.map(link => link.path) }
  })

  modules.sort_by(listed => listed.name[..])
  pages = @pages().map(page => ListedPage { name: page.name, entries: [page.name], budget: none })
  Report { pages, modules }
}

// ## The sizes on each page

// Bytes that a module has in one file.
data Share { node: Size, bytes: Size }

// For each node of `files`, the nodes of `modules` that it holds.
fn Metafile.shares(self, files: Build, modules: Build) -> List<List<Share>> {
  claim if succeeds {
    result.size == files.graph.nodes.size and holds_only_modules(result, modules.budgets.size)
  }

  claim if succeeds {
    every file, held in result {
      every node in modules.budgets.size..modules.graph.nodes.size {
        share_of(held, node)
          == if file < files.budgets.size {
            0
          } else {
            @contribution(files.graph.nodes[file].name, modules.graph.nodes[node].name)
          }
      }
    }
  }

  first = modules.page_count()
  ids = number_names(modules.graph.nodes[first..].map(node => node.name[..]), first)
  List.filled_by(files.graph.nodes.size, file => {
    if file < files.page_count() { return [] }

    output = @outputs.get(files.name(file)) else panic("each file is an output")
    output.shares(ids)
  })
}

fn Output.shares(self, ids: Map<Text, Size>) -> List<Share> {
  proved require every path, id in ids {
    every other, other_id in ids {
      if id == other_id { path == other }
    }
  }

  claim every share in result {
    any _, id in ids { id == share.node }
  }

  claim every path, id in ids { share_of(result, id) == bytes_listed(@inputs.listed, path) }

  var held = List<Share>()
  for at, (path, contribution) in @inputs.listed {
    invariant every other, id in ids {
      share_of(held, id) == bytes_listed(@inputs.listed[..at], other)
    }

    node = ids.get(path) else panic("what an output holds is listed")
    held.push(Share { node, bytes: contribution.bytes_in_output })
  }

  held
}

fn Build.with_sizes(self, files: Build, shares: [List<Share>]) -> Build {
  require shares.size == files.graph.nodes.size
  proved require holds_only_modules(shares, @budgets.size)
  proved require every node in @graph.nodes { node.sizes.is_unset_from(0) }

  // The pages and the modules stay, and so do the modules' imports.
  claim result.budgets == @budgets and result.graph.nodes.size == @graph.nodes.size
  claim every at, node in result.graph.nodes {
    node.name == @graph.nodes[at].name
      and (at < @budgets.size or node.imports == @graph.nodes[at].imports)
  }

  claim every page in 0..@budgets.size {
    @are_entries(
      page,
      result.graph.nodes[page].imports,
      node => held_bytes(files, shares, page, node),
    )
  }

  claim every page in 0..@budgets.size {
    every node in @budgets.size..@graph.nodes.size {
      result.graph.size_on(page, node) == held_bytes(files, shares, page, node)
    }
  }

  // A page's size is exactly the bytes of its files, each counted once.
  claim every page in 0..@budgets.size { result.total(page) == files.total(page) }

  var nodes = copy @graph.nodes
  for page in 0..@page_count() {
    invariant every at, node in nodes {
      node.sizes.is_unset_from(page)
        and node.name == @graph.nodes[at].name
        and (at < page or node.imports == @graph.nodes[at].imports)
    }

    invariant every done in 0..page {
      @are_entries(done, nodes[done].imports, node => held_bytes(files, shares, done, node))
        and @lead_to_strays(
          done,
          nodes[done].imports,
          node => held_bytes(files, shares, done, node),
        )
    }

    invariant every done in 0..page {
      every at, node in nodes {
        node.sizes.of_page(done) == due_bytes(files, shares, nodes.size, done, at)
      }
    }

    sizes = sizes_in(files, page, shares, nodes.size)
    set_sizes(edit nodes, page, sizes)
    nodes[page].imports = @entries(page, sizes)
  }

  graph = ImportGraph.new(nodes)
  prove every page in 0..@budgets.size {
    graph.bytes_where(page, node => graph.reaches(page, node, none)) == files.total(page)
  } by {
    page_has_all_of_its_files(self, graph, files, shares, page)
  }

  Build { graph, budgets: @budgets, is_metafile: true }
}

// Whether the module has bytes on the page, though the page's entry point doesn't reach it.
spec fn Build.is_stray(self, page: Int, node: Int, bytes: fn(Int) -> Int) -> Bool {
  @budgets.size <= node < @graph.nodes.size
    and bytes(node) > 0
    and not @graph.reaches(page, node, none)
}

// Whether these are the page's entries, and each stray that no other leads to. Of a circle, that's
// the first.
spec fn Build.are_entries(self, page: Int, entries: [Size], bytes: fn(Int) -> Int) -> Bool {
  0 <= page < @budgets.size
    and (every node in entries { @budgets.size <= node < @graph.nodes.size })
    and every node in @budgets.size..@graph.nodes.size {
      entries.has(node)
        == (@graph.links(page, node, none)
          or (@is_stray(page, node, bytes) and every other in 0..@graph.nodes.size {
            if @is_stray(page, other, bytes) and @graph.reaches(other, node, none) {
              @graph.reaches(node, other, none) and node <= other
            }
          }))
    }
}

// Some code is bundled though the entry point doesn't reach it, such as a shim that's injected, or
// the styles of lazy code.
fn Build.entries(self, page: Size, sizes: [Size]) -> List<Size> {
  require page < @page_count(), sizes.size == @graph.nodes.size
  claim @are_entries(page, result, node => sizes.get(node) else 0)
  claim @lead_to_strays(page, result, node => sizes.get(node) else 0)

  var strays = List<Size>()
  reached = @graph.download(page)
  for node in @page_count()..sizes.size {
    invariant routes.is_rising(strays)
    invariant every other: Size {
      strays.has(other) == (other < node and @is_stray(page, other, at => sizes.get(at) else 0))
    }

    if sizes[node] > 0 and not reached.has(node) { strays.push(node) }
  }

  (@graph.nodes[page].imports + sources.among(@graph, strays)).sorted()
}

fn set_sizes(edit nodes: [Node], page: Size, sizes: [Size]) {
  require sizes.size == nodes.size
  proved require every node in nodes { node.sizes.is_unset_from(page) }
  claim every at, node in nodes { is_resized((old nodes)[at], node, page, sizes[at]) }

  for at, bytes in sizes { nodes[at].sizes.set_from(page, bytes) }
}

// The bytes that each node has in the page's files. The page's own are what its modules leave over.
fn sizes_in(files: Build, page: Size, shares: [List<Share>], node_count: Size) -> List<Size> {
  require shares.size == files.graph.nodes.size, page < node_count
  claim result.size == node_count
  claim every node, bytes in result { bytes == due_bytes(files, shares, node_count, page, node) }

  var sizes = List<Size>.filled(node_count, 0)
  download = files.graph.download(page)
  for file, held in shares {
    invariant every node, bytes in sizes {
      bytes == range_list(0, file).sum(done => if files.graph.reaches(page, done, none) {
        share_of(shares[done], node)
      } else {
        0
      })
    }

    if download.has(file) { add_shares(edit sizes, held) }
  }

  prove sizes == range_list(0, node_count).map(node => held_bytes(files, shares, page, node))
  sizes[page] = files.graph.page_bytes(page) - sizes.sum()
  sizes
}

fn add_shares(edit sizes: [Size], held: [Share]) {
  claim every node, bytes in sizes { bytes == (old sizes)[node] + share_of(held, node) }

  for share in held { sizes[share.node] += share.bytes }
}
