// Reads a build report, and refuses one that isn't whole.
import json { Json }
import ./imports { ImportGraph, Node }

data Report is Json { pages: List<ListedPage>, modules: List<ListedModule> }
data ListedPage { name: Text, entries: List<Text>, budget: Size? }
data ListedModule { name: Text, bytes: Size, imports: List<Text> }

// A complete report. Its pages are the graph's first nodes, and its modules are the rest.
pub type Build { pub readonly graph: ImportGraph, pub readonly budgets: List<Size?> }
  claim 1 <= @budgets.size <= @graph.nodes.size

pub fn Build.page_count(self) -> Size { @budgets.size }

pub fn Build.name(self, node: Size) -> Str { @graph.nodes[node].name }

pub fn Build.bytes(self, node: Size) -> Size { @graph.nodes[node].bytes }

pub fn Build.find_page(self, name: Str) -> Size? {
  @graph.nodes[..@page_count()].find_where(page => page.name == name)
}

pub type Problem =
  | not_json
  | wrong_shape(Text)
  | no_pages
  | listed_twice(Text)
  | unlisted(importer: Text, name: Text)
  | too_many_bytes

pub fn Problem.message(self) -> Text {
  match self {
    :not_json => "it's half-written, or isn't JSON"
    :wrong_shape(reason) => reason
    :no_pages => "it lists no pages"
    :listed_twice(name) => "it lists {name} twice"
    :unlisted(importer, name) => "{importer} imports {name}, which it doesn't list"
    :too_many_bytes => "its sizes add up to more than can be counted"
  }
}

// Everything is sorted, so that a bundler which lists the same modules in another order gives an
// equal Build.
pub fn parse(contents: [u8]) -> Build {
  var report = json.decode<Report>(contents) catch e {
    fail if e.cause is :not_json { Problem.not_json } else { Problem.wrong_shape("{e}") }
  }

  if report.pages.is_empty() { fail Problem.no_pages }
  report.pages.sort_by(page => page.name[..])
  report.modules.sort_by(listed => listed.name[..])
  check_total(report.modules)
  _ = number_names(report.pages.map(page => page.name[..]), 0)
  ids = number_names(report.modules.map(listed => listed.name[..]), report.pages.size)

  var nodes = List<Node>()
  for page in report.pages {
    nodes.push(Node { name: page.name, bytes: 0, imports: resolve(page.name, page.entries, ids) })
  }

  for listed in report.modules {
    targets = resolve(listed.name, listed.imports, ids)
    nodes.push(Node { name: listed.name, bytes: listed.bytes, imports: targets })
  }

  Build { graph: ImportGraph.new(nodes), budgets: report.pages.map(page => page.budget) }
}

// After this, no sum of a build's modules can overflow.
fn check_total(modules: [ListedModule]) {
  var total: Size = 0
  for listed in modules {
    total = Size.of(total + listed.bytes) else fail Problem.too_many_bytes
  }
}

fn number_names(names: [Str], first: Size) -> Map<Text, Size> {
  var ids = Map<Text, Size>()
  for at, name in names {
    if ids.has(name) { fail Problem.listed_twice(name) }
    ids[name] = first + at
  }

  ids
}

fn resolve(importer: Str, names: [Text], ids: Map<Text, Size>) -> List<Size> {
  var targets = names.map(name => ids.get(name) else fail Problem.unlisted(importer, name))
  targets.sort()
  targets.dedup()
  targets
}
