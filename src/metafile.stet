// Decodes and checks esbuild's metafile, and makes a Build of it in three steps:
// 1. metafile_reports.stet takes it as two plain reports, one of its modules and one of its files.
// 2. metafile_sizes.stet gives each module the bytes that it has in each page's files.
// 3. metafile_entries.stet adds entries, so that each page reaches all that has bytes there.
part of report

data Metafile is Json { inputs: Map<Text, Input>, outputs: Map<Text, Output> }
data Input { imports: List<Link> }
data Link { path: Text, kind: Text, external: Bool = false }

data Output {
  bytes: Size,
  entry_point: Text?,
  css_bundle: Text?,
  imports: List<Link>,
  inputs: Contributions,
}

data Contribution { bytes_in_output: Size }

Output is Json { casing = :camel }
Contribution is Json { casing = :camel }

// This is an object that may repeat a name, which a Map would refuse. An output can hold an input
// twice, such as a style sheet that's imported under two conditions.
data Contributions { listed: List<(Text, Contribution)> }

Contributions is Json {
  fn put_to(self, edit _out: json.Out, _: format.Levels) { panic("a metafile is only read") }

  fn get_from<I: format.Reader of json.In>(edit input: I, depth: format.Levels) -> Contributions? {
    _ = try input.begin_map()
    var listed = List<(Text, Contribution)>()
    while try input.more_entries(listed.size) {
      path = try input.key()
      listed.push((path, try Contribution.get_from(edit input, depth)))
    }

    Contributions { listed }
  }
}

// The members that tell the two formats apart.
data Outline is Json { pages: RawJson?, inputs: RawJson?, outputs: RawJson? }

fn has_metafile_outline(contents: [u8]) -> Bool {
  outline = json.decode<Outline>(contents) catch _ { return false }
  outline.pages is none and outline.inputs is not none and outline.outputs is not none
}

fn Build.of_metafile(metafile: Metafile) -> Build {
  // It has the pages and the modules, and each module's imports.
  claim if succeeds { result.has_modules_of(metafile.module_report()) }

  // A page has the bytes of its files, and a module has those that it contributes to them.
  claim if succeeds and Build.of(metafile.file_report()) returns files {
    files.budgets.size == result.budgets.size and every page in 0..result.budgets.size {
      files.graph.nodes[page].name == result.graph.nodes[page].name
        and result.total(page) == files.total(page)
        and every node in result.budgets.size..result.graph.nodes.size {
          result.graph.size_on(page, node)
            == metafile.bytes_in(files, page, result.graph.nodes[node].name)
        }
    }
  }

  // Its entries are its entry point, and just those modules with bytes that nothing else leads to.
  claim if succeeds and Build.of(metafile.module_report()) returns unsized {
    every page in 0..result.budgets.size {
      unsized.are_entries(
        page,
        result.graph.nodes[page].imports,
        node => result.graph.size_on(page, node),
      )
    }
  }

  for name, output in metafile.outputs { metafile.check_output(name, output) }

  files = Build.of(metafile.file_report())
  unsized = Build.of(metafile.module_report())
  graph = unsized.graph_with_sizes_and_entries(files, metafile.shares(files, unsized))
  Build { graph, budgets: unsized.budgets, is_metafile: true }
}

fn Metafile.check_output(self, name: Str, output: Output) {
  for link in output.imports {
    if not link.external and not @outputs.has(link.path) { fail Problem.unlisted(name, link.path) }
  }

  if output.css_bundle is some(path) and not @outputs.has(path) {
    fail Problem.unlisted_part(name, path)
  }

  if output.entry_point is some(path) and not @inputs.has(path) {
    fail Problem.unlisted_part(name, path)
  }

  var room = output.bytes
  for (path, contribution) in output.inputs.listed {
    if not @inputs.has(path) { fail Problem.unlisted_part(name, path) }
    room = Size.of(room - contribution.bytes_in_output) else fail Problem.overfull(name)
  }
}

// This build has the modules, with no bytes yet, and each page has just its entry point.
fn Build.graph_with_sizes_and_entries(self, files: Build, shares: [List<Share>]) -> ImportGraph {
  require shares.size == files.graph.nodes.size
  proved require holds_only_modules(shares, @budgets.size)
  proved require every node in @graph.nodes { node.sizes.is_unset_from(0) }

  // The pages and the modules stay, and so do the modules' imports.
  claim result.nodes.size == @graph.nodes.size
  claim every at, node in result.nodes {
    node.name == @graph.nodes[at].name
      and (at < @budgets.size or node.imports == @graph.nodes[at].imports)
  }

  claim every page in 0..@budgets.size {
    @are_entries(page, result.nodes[page].imports, node => held_bytes(files, shares, page, node))
  }

  claim every page in 0..@budgets.size {
    every node in @budgets.size..@graph.nodes.size {
      result.size_on(page, node) == held_bytes(files, shares, page, node)
    }
  }

  // A page's size is exactly the bytes of its files, each counted once.
  claim every page in 0..@budgets.size {
    result.bytes_where(page, node => result.reaches(page, node, none)) == files.total(page)
  }

  var nodes = copy @graph.nodes
  for page in 0..@page_count() {
    invariant every at, node in nodes {
      node.sizes.is_unset_from(page)
        and node.name == @graph.nodes[at].name
        and (at < page or node.imports == @graph.nodes[at].imports)
    }

    invariant every done in 0..page {
      @are_entries(done, nodes[done].imports, node => held_bytes(files, shares, done, node))
        and @lead_to_strays(
          done,
          nodes[done].imports,
          node => held_bytes(files, shares, done, node),
        )
    }

    invariant every done in 0..page {
      every at, node in nodes {
        node.sizes.of_page(done) == due_bytes(files, shares, nodes.size, done, at)
      }
    }

    sizes = sizes_in(files, page, shares, nodes.size)
    set_sizes(edit nodes, page, sizes)
    nodes[page].imports = @entries(page, sizes)
  }

  graph = ImportGraph.new(nodes)
  prove every page in 0..@budgets.size {
    graph.bytes_where(page, node => graph.reaches(page, node, none)) == files.total(page)
  } by {
    page_has_all_of_its_files(self, graph, files, shares, page)
  }

  graph
}
