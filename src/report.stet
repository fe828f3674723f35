// Reads a build report, and refuses one that isn't whole.
import format
import json { Json, RawJson }
import ./imports { Import, ImportGraph, Node }
import ./order { is_rising }
import ./sizes { Sizes }
import ./sources

part metafile, metafile_reports, metafile_sizes, metafile_entries, proofs/metafile

data Report is Json { pages: List<ListedPage>, modules: List<ListedModule> }
data ListedPage { name: Text, entries: List<Text>, budget: Size? }
data ListedModule { name: Text, bytes: Size, imports: List<Text> }

// A complete report. Its pages are the graph's first nodes, and its modules are the rest.
pub type Build {
  pub readonly graph: ImportGraph,
  pub readonly budgets: List<Size?>,
  pub readonly is_metafile: Bool = false,
}
  claim 1 <= @budgets.size <= @graph.nodes.size
  // Nothing imports a page.
  claim every node in @graph.nodes {
    every target in node.imports { target >= @budgets.size }
  }
  // No page is there twice, and nor is any module.
  claim every a in 0..@graph.nodes.size {
    every b in 0..a {
      if (a < @budgets.size) == (b < @budgets.size) { @graph.nodes[a].name != @graph.nodes[b].name }
    }
  }

pub fn Build.page_count(self) -> Size { @budgets.size }

pub fn Build.all_nodes(self) -> List<Size> { List.filled_by(@graph.nodes.size, node => node) }

pub fn Build.name(self, node: Size) -> Str { @graph.nodes[node].name }

pub fn Build.bytes(self, page: Size, node: Size) -> Size { @graph.nodes[node].sizes.on(page) }

// Whether this is an entry of a metafile's page other than its entry point, which has the page's
// name. No line of code imports it. metafile_entries.stet says where these come from.
pub fn Build.is_indirect(self, line: Import) -> Bool {
  @is_metafile and line.from < @page_count() and @name(line.to) != @name(line.from)
}

spec fn Build.total(self, page: Int) -> Int {
  @graph.bytes_where(page, node => @graph.reaches(page, node, none))
}

pub fn Build.find_page(self, name: Str) -> Size? {
  @graph.nodes[..@page_count()].find_where(page => page.name == name)
}

pub type Problem =
  | not_json
  | wrong_shape(Text)
  | no_pages
  | listed_twice(Text)
  | unlisted(importer: Text, name: Text)
  | unlisted_part(output: Text, name: Text)
  | overfull(output: Text)
  | too_many_bytes

// What's wrong comes before any name, since the screen cuts a long message short.
pub fn Problem.message(self) -> Text {
  match self {
    :not_json => "it's half-written, or isn't JSON"
    :wrong_shape(reason) => reason
    :no_pages => "it lists no pages"
    :listed_twice(name) => "it repeats {name}"
    :unlisted(importer, name) => "it doesn't list {name}, which {importer} imports"
    :unlisted_part(output, name) => "it doesn't list {name}, which {output} names"
    :overfull(output) => "the modules add up to more than the bytes of {output}"
    :too_many_bytes => "its sizes add up to more than can be counted"
  }
}

// Everything is sorted, so that a bundler which lists the same modules in another order gives an
// equal Build.
pub fn parse(contents: [u8]) -> Build {
  var report = decode<Report>(contents) catch problem {
    if problem is :not_json or not has_metafile_outline(contents) { fail problem }
    return Build.of_metafile(decode<Metafile>(contents))
  }

  report.pages.sort_by(page => page.name[..])
  report.modules.sort_by(listed => listed.name[..])
  Build.of(report)
}

fn decode<T: Json + Owned>(contents: [u8]) -> T {
  json.decode<T>(contents) catch e {
    fail if e.cause is :not_json { Problem.not_json } else { Problem.wrong_shape(misfit(e)) }
  }
}

// The library follows "is null" with advice that only a programmer could take.
fn misfit(error: json.Error) -> Text {
  if not "{error.reason}".starts_with("is null") { return "{error}" }
  "{json.Error { ..error, reason: "is null" }}"
}

fn Build.of(report: Report) -> Build {
  // Each page and each module has a node, with just what the report says of it.
  claim if succeeds {
    result.budgets.size == report.pages.size
      and result.graph.nodes.size == report.pages.size + report.modules.size
  }

  claim if succeeds {
    every at, page in report.pages {
      result.budgets[at] == page.budget
        and report.describes(result.graph.nodes[at], page.name, 0, page.entries)
    }
  }

  claim if succeeds {
    every at, listed in report.modules {
      report.describes(
        result.graph.nodes[report.pages.size + at],
        listed.name,
        listed.bytes,
        listed.imports,
      )
    }
  }

  if report.pages.is_empty() { fail Problem.no_pages }
  check_total(report.modules)
  _ = number_names(report.pages.map(page => page.name[..]), 0)
  ids = number_names(report.modules.map(listed => listed.name[..]), report.pages.size)

  var nodes = List<Node>()
  for page in report.pages { nodes.push(report.node(page.name, 0, page.entries, ids)) }
  for listed in report.modules {
    nodes.push(report.node(listed.name, listed.bytes, listed.imports, ids))
  }

  Build { graph: ImportGraph.new(nodes), budgets: report.pages.map(page => page.budget) }
}

// Whether the node has this name, has this size on every page, and imports the modules of these
// names and no others.
spec fn Report.describes(self, node: Node, name: Str, bytes: Int, imported: [Text]) -> Bool {
  node.name == name and node.sizes.is_everywhere(bytes) and @are_named(node.imports, imported)
}

spec fn Report.are_named(self, targets: [Size], names: [Text]) -> Bool {
  (every target in targets {
    @modules.get(target - @pages.size) is some(listed) and names.has(listed.name)
  })
    and every wanted in names {
      any target in targets {
        @modules.get(target - @pages.size) is some(listed) and listed.name == wanted
      }
    }
}

// After this, no sum of a build's modules can overflow.
fn check_total(modules: [ListedModule]) {
  var total: Size = 0
  for listed in modules {
    total = Size.of(total + listed.bytes) else fail Problem.too_many_bytes
  }
}

fn number_names(names: [Str], first: Size) -> Map<Text, Size> {
  claim if succeeds {
    every at, name in names { result.get(name) is some(id) and id == first + at }
  }

  claim if succeeds {
    every name, id in result { names.get(id - first) is some(listed) and listed == name }
  }

  var ids = Map<Text, Size>()
  for at, name in names {
    if ids.has(name) { fail Problem.listed_twice(name) }
    ids[name] = first + at
  }

  ids
}

spec fn Report.is_numbered_by(self, ids: Map<Text, Size>) -> Bool {
  every name, id in ids {
    @modules.get(id - @pages.size) is some(listed) and listed.name == name
  }
}

fn Report.node(self, name: Str, bytes: Size, imported: [Text], ids: Map<Text, Size>) -> Node {
  proved require @is_numbered_by(ids)
  claim if succeeds { @describes(result, name, bytes, imported) }

  Node { name, sizes: Sizes.everywhere(bytes), imports: resolve(name, imported, ids) }
}

fn resolve(importer: Str, names: [Text], ids: Map<Text, Size>) -> List<Size> {
  claim if succeeds {
    every name in names { ids.get(name) is some(id) and result.has(id) }
  }

  claim if succeeds {
    every id in result {
      any name in names { ids.get(name) == id }
    }
  }

  var targets = names.map(name => ids.get(name) else fail Problem.unlisted(importer, name))
  targets.sort()
  targets.dedup()
  targets
}
