// What the interface holds about each page of a generated site, against the model in sites.tests.
import ./detail { Step }
import ./findings { Finding }
import ./imports { Import }
import ./sites { Line, Site }

const default_budget = 100

// One page, in the two builds that should be compared.
data Expected { before: Site, after: Site, page: Text }

fn line_of(build: Build, line: Import) -> Line { (build.name(line.from), build.name(line.to)) }

fn names_of(build: Build, nodes: [Size]) -> List<Text> {
  nodes.map(node => copy build.name(node)).sorted()
}

fn Analysis.all_rows(self) -> List<Finding> {
  List.filled_by(@open.rows.count(), row => @open.rows.get(row) else panic("row {row} is missing"))
}

fn Analysis.describe(self, finding: Finding) -> Text {
  build = @build()
  match finding {
    :culprit(culprit) => {
      modules = names_of(build, culprit.lump.modules)
      added = if culprit.added is some(bytes) { "{bytes}" } else { "also" }
      "{added} {modules} by {line_of(build, culprit.line)} saves {culprit.saving}"
    }
    :resized(resize) => "{resize.change} in {build.name(resize.node)}"
    :dropped(bytes, count) => "{bytes} went with {count}"
    :bundler(change) => "{change} by the bundler"
    :candidate(line, saving) => "{line_of(build, line)} saves {saving}"
  }
}

fn Expected.saving(self, line: Line) -> Int { @after.bytes(@after.lost_without(@page, line)) }

fn Expected.changes(self) -> List<Text> {
  var rows = List<Text>()
  for lump in @after.lumps_since(@before, @page) {
    for at, line in lump.lines {
      added = if at == 0 { "{@after.bytes(lump.modules)}" } else { "also" }
      rows.push("{added} {lump.modules} by {line} saves {@saving(line)}")
    }
  }

  kept = @after.modules_of(@page).filter(name => @before.modules_of(@page).has(name))
  edits = kept.map(name => (@after.bytes([name]) - @before.bytes([name]), name))
  for (change, name) in edits.sorted_by(pair => -pair.0) {
    if change != 0 { rows.push("{change} in {name}") }
  }

  gone = @before.modules_not_in(@after, @page)
  if not gone.is_empty() { rows.push("{@before.bytes(gone)} went with {gone.size}") }
  rows
}

fn Expected.imports(self) -> List<Text> {
  ranked = @after.lines(@page).sorted_by(line => -@saving(line))
  ranked.map(line => "{line} saves {@saving(line)}")
}

// Checks that the chain is real and starts at the page, and returns its last link.
fn Expected.check_chain(self, chain: [Step]) -> Line {
  links = List<Line>.filled_by(chain.size - 1, at => (chain[at].name, chain[at + 1].name))
  expect chain[0].name == @page and Set.of(@after.lines(@page)).has_all(Set.of(links))

  new_code = @after.modules_not_in(@before, @page)
  expect chain.all(step => step.is_new == new_code.has(step.name))

  // A module comes up twice only if the last link can't be reached without it.
  last = links[links.size - 1]
  repeats = chain.size - Set.of(chain.map(step => step.name)).size
  expect repeats == if @after.only_closes_cycle(@page, last) { 1 } else { 0 }
  last
}

fn Expected.check_detail(self, analysis: Analysis, finding: Finding) {
  build = analysis.build()
  row_line = match finding {
    :culprit(culprit) => line_of(build, culprit.line)
    :candidate(line, _) => line_of(build, line)
    :resized(_) | :dropped(_, _) | :bundler(_) => none
  }

  match analysis.detail else panic("a row has a detail") {
    :only_way(chain, saving, modules, _) => {
      line = @check_chain(chain)
      expect line == row_line and saving == @saving(line)
      expect names_of(build, modules) == @after.lost_without(@page, line)
    }
    :one_way_of_several(chain, other, _) => {
      line = @check_chain(chain)
      expect line == row_line and @after.lost_without(@page, line).is_empty()
      expect build.name(other) != line.0 and @after.lines(@page).has((build.name(other), line.1))
    }
    :resized(chain, was, now) => {
      (_, name) = @check_chain(chain)
      expect finding is :resized(resize) and build.name(resize.node) == name
      expect was == @before.bytes([name]) and now == @after.bytes([name])
    }
    :dropped(_, modules) => {
      expect finding is :dropped(_, _)
      expect names_of(analysis.comparison.before, modules) == @before.modules_not_in(@after, @page)
    }
    :bundler(_, _) => panic("only a metafile has any")
  }
}

fn Expected.check_rows(self, edit analysis: Analysis, rows: [Text]) {
  expect analysis.all_rows().map(finding => analysis.describe(finding)) == rows
  for row, finding in analysis.all_rows() {
    analysis.select_row(row)
    @check_detail(analysis, finding)
  }
}

fn check_every_page(take shown: Analysis, before: Site, after: Site) {
  var analysis = take shown
  expect analysis.pages.size == after.pages.size
  for page, name in after.page_names() {
    summary = analysis.pages.value[page]
    bytes = after.bytes(after.modules_of(name))
    expect analysis.build().name(page) == name
    expect summary.size == PageSize { bytes, budget: after.budget(name) else default_budget }
    expect summary.change == bytes - before.bytes(before.modules_of(name))
    expect summary.new_bytes == after.bytes(after.modules_not_in(before, name))

    expected = Expected { before, after, page: name }
    changes = expected.changes()
    analysis.select_page(page)
    expect analysis.open.growth.is_new_page != before.page_names().has(name)
    expected.check_rows(
      edit analysis,
      if changes.is_empty() { expected.imports() } else { changes },
    )
    analysis.switch_listing()
    expected.check_rows(edit analysis, expected.imports())
  }
}

fn check_rebuilds(builds: [Site]) {
  var app = App.new(Budgets { fallback: default_budget }), before = builds[0], latest = builds[0]
  for site in builds {
    for delay in [0s, 1s] { app.see(site.report(), Clock.monotonic() + delay) }

    // A rebuild that changes nothing keeps the last comparison.
    if report.parse(site.report()) != report.parse(latest.report()) {
      (before, latest) = (latest, site)
    }

    check_every_page(app.analysis else panic("it has a build"), before, latest)
  }

  app.switch_baseline()
  check_every_page(app.analysis else panic("it has a build"), builds[0], latest)
}

test "every page's summary, rows and details are the model's, after each rebuild" (seed: u64) {
  check_rebuilds(sites.builds(seed, 3))
}

// A generated test may be given only a few seeds, and some cases are one in dozens.
test "the same holds for 60 fixed seeds" {
  set_time_limit(120s)
  check_rebuilds(sites.builds(u64(each(0..60)), 3))
}
