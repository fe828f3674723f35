// What the interface holds about each page of a generated site, against the models in sites.tests,
// bundles.tests and folders.tests.
import random
import ./bundles { Bundle }
import ./detail { Step }
import ./findings { Finding, all_rows }
import ./folders
import ./imports { Import }
import ./installs
import ./sites { Line, Site }

const default_budget = 100

// A report only counts once it has held still, so this shows it to the app twice, a second apart.
pub fn let_settle(edit app: App, contents: [u8]) {
  for delay in [0s, 1s] { app.see(copy contents, Clock.monotonic() + delay) }
}

// One page, in the two builds that should be compared.
data Expected {
  before: Site,
  after: Site,
  page: Text,
  bundler_before: Int = 0,
  bundler_now: Int = 0,
}

fn Expected.of(before: Site, after: Site, page: Str) -> Expected {
  Expected { before: folders.as_named_in(before, after, page), after, page }
}

fn importer_name(build: Build, node: Size) -> Text {
  name = build.name(node)
  if build.is_metafile and node < build.page_count() { sites.label(name) } else { name }
}

fn line_of(build: Build, line: Import) -> Line {
  (importer_name(build, line.from), build.name(line.to))
}

fn names_of(build: Build, nodes: [Size]) -> List<Text> {
  nodes.map(node => copy build.name(node)).sorted()
}

fn Analysis.describe(self, finding: Finding) -> Text {
  build = @build()
  match finding {
    :culprit(culprit) => {
      modules = names_of(build, culprit.lump.modules)
      added = if culprit.added is some(bytes) { "{bytes}" } else { "also" }
      "{added} {modules} by {line_of(build, culprit.line)} saves {culprit.saving}"
    }
    :resized(resize) => "{resize.change} in {build.name(resize.node)}"
    :dropped(bytes, count) => "{bytes} went with {count}"
    :bundler(change) => "{change} by the bundler"
    :candidate(line, saving) => "{line_of(build, line)} saves {saving}"
  }
}

fn Expected.size_before(self) -> Int { @before.bytes(@before.modules_of(@page)) + @bundler_before }

fn Expected.size_now(self) -> Int { @after.bytes(@after.modules_of(@page)) + @bundler_now }

fn Expected.budget(self) -> Size { @after.budget(@page) else default_budget }

fn Expected.saving(self, line: Line) -> Int { @after.bytes(@after.lost_without(@page, line)) }

// The change in each module that was kept.
fn Expected.edits(self) -> List<(Int, Text)> {
  kept = @after.modules_of(@page).filter(name => @before.modules_of(@page).has(name))
  kept.map(name => (@after.bytes([name]) - @before.bytes([name]), name))
}

// The sum of the amounts in the rows that have a +.
fn Expected.gain(self) -> Int {
  lumps = @after.lumps_since(@before, @page).map(lump => @after.bytes(lump.modules))
  amounts = lumps + @edits().map(pair => pair.0) + [@bundler_now - @bundler_before]
  amounts.filter(amount => amount > 0).sum()
}

fn Expected.changes(self) -> List<Text> {
  var rows = List<Text>()
  for lump in @after.lumps_since(@before, @page) {
    for at, line in lump.lines {
      added = if at == 0 { "{@after.bytes(lump.modules)}" } else { "also" }
      rows.push("{added} {lump.modules} by {line} saves {@saving(line)}")
    }
  }

  for (change, name) in @edits().sorted_by(pair => -pair.0) {
    if change != 0 { rows.push("{change} in {name}") }
  }

  gone = @before.modules_not_in(@after, @page)
  if not gone.is_empty() { rows.push("{@before.bytes(gone)} went with {gone.size}") }
  if @bundler_now != @bundler_before {
    rows.push("{@bundler_now - @bundler_before} by the bundler")
  }

  rows
}

fn Expected.imports(self) -> List<Text> {
  ranked = @after.lines(@page).sorted_by(line => -@saving(line))
  ranked.map(line => "{line} saves {@saving(line)}")
}

// Checks that the chain is real and starts at the page, and returns its last link.
fn Expected.check_chain(self, chain: [Step]) -> Line {
  names = [@page] + chain[1..].map(step => step.name)
  links = List<Line>.filled_by(chain.size - 1, at => (names[at], names[at + 1]))
  expect chain[0].name == sites.without_mark(@page)
    and Set.of(@after.lines(@page)).has_all(Set.of(links))

  new_code = @after.modules_not_in(@before, @page)
  expect chain.map(step => step.is_new) == names.map(name => new_code.has(name))

  // A module comes up twice only if the last link can't be reached without it.
  last = links[links.size - 1]
  repeats = chain.size - Set.of(names).size
  expect repeats == if @after.only_closes_cycle(@page, last) { 1 } else { 0 }
  last
}

fn Expected.check_detail(self, analysis: Analysis, finding: Finding) {
  build = analysis.build()
  row_line = match finding {
    :culprit(culprit) => line_of(build, culprit.line)
    :candidate(line, _) => line_of(build, line)
    :resized(_) | :dropped(_, _) | :bundler(_) => none
  }

  match analysis.detail else panic("a row has a detail") {
    :only_way(chain, saving, modules, _) => {
      line = @check_chain(chain)
      expect line == row_line and saving == @saving(line)
      expect names_of(build, modules) == @after.lost_without(@page, line)
    }
    :one_way_of_several(chain, other, _) => {
      line = @check_chain(chain)
      expect line == row_line and @after.lost_without(@page, line).is_empty()
      importer = importer_name(build, other)
      expect importer != line.0 and @after.lines(@page).has((importer, line.1))
    }
    :resized(chain, was, now) => {
      (_, name) = @check_chain(chain)
      expect finding is :resized(resize) and build.name(resize.node) == name
      expect was == @before.bytes([name]) and now == @after.bytes([name])
    }
    :dropped(earlier_page, modules) => {
      earlier = analysis.comparison.before
      expect finding is :dropped(_, _)
      names = modules.map(node => folders.as_gone(earlier.name(node)))
      expect modules.map(node => earlier.bytes(earlier_page, node))
        == names.map(name => @before.bytes([name])).sorted().reversed()
      expect names.sorted() == @before.modules_not_in(@after, @page)
    }
    :bundler(was, now) =>
      expect finding is :bundler(_) and was == @bundler_before and now == @bundler_now
  }
}

fn Expected.check_rows(self, edit analysis: Analysis, rows: [Text]) {
  expect all_rows(analysis.open.rows).map(finding => analysis.describe(finding)) == rows
  for row, finding in all_rows(analysis.open.rows) {
    analysis.select_row(row)
    @check_detail(analysis, finding)
  }
}

fn Expected.check_page(self, edit analysis: Analysis, page: Size) {
  summary = analysis.pages.value[page]
  expect analysis.build().name(page) == sites.without_mark(@page)
  expect summary.size == PageSize { bytes: @size_now(), budget: @budget() }
  expect summary.change == @size_now() - @size_before()
  expect summary.gain == @gain()

  changes = @changes()
  analysis.select_page(page)
  expect analysis.open.growth.new_bytes == @after.bytes(@after.modules_not_in(@before, @page))
  expect analysis.open.growth.is_new_page != @before.page_names().has(@page)
  @check_rows(edit analysis, if changes.is_empty() { @imports() } else { changes })
  analysis.switch_listing()
  @check_rows(edit analysis, @imports())
}

fn check_every_page(take shown: Analysis, before: Site, after: Site) {
  var analysis = take shown
  expect analysis.pages.size == after.pages.size
  for page, name in after.page_names() {
    Expected.of(before, after, name).check_page(edit analysis, page)
  }
}

fn check_rebuilds(builds: [Site]) {
  var app = App.new(Budgets { fallback: default_budget }), before = builds[0], latest = builds[0]
  for site in builds {
    let_settle(edit app, site.report())

    // A rebuild that changes nothing keeps the last comparison.
    if report.parse(site.report()) != report.parse(latest.report()) {
      (before, latest) = (latest, site)
    }

    check_every_page(app.analysis else panic("it has a build"), before, latest)
  }

  app.switch_baseline()
  check_every_page(app.analysis else panic("it has a build"), builds[0], latest)
}

test "every page's summary, rows and details are the model's, after each rebuild" (seed: u64) {
  check_rebuilds(sites.builds(seed, 3))
}

// A generated test may be given only a few seeds, and some cases are one in dozens.
test "every page's summary, rows and details are the model's for 60 fixed seeds" {
  set_time_limit(120s)
  check_rebuilds(sites.builds(u64(each(0..60)), 3))
}

// ## Metafiles

fn bundled_page(before: Bundle, after: Bundle, name: Str) -> Expected {
  Expected {
    ..Expected.of(before.site_of(name), after.site_of(name), sites.label(name)),
    bundler_before: before.bundler_bytes(name),
    bundler_now: after.bundler_bytes(name),
  }
}

fn check_every_bundled_page(take shown: Analysis, before: Bundle, after: Bundle) {
  var analysis = take shown
  expect analysis.pages.size == after.page_names().size
  for page, name in after.page_names() {
    summary = analysis.pages.value[page]
    expect summary.size.bytes == after.file_bytes(name)
    expect summary.change == after.file_bytes(name) - before.file_bytes(name)

    bundled_page(before, after, name).check_page(edit analysis, page)
  }
}

fn check_rebundles(builds: [Bundle]) {
  var app = App.new(Budgets { fallback: default_budget })
  var before = builds[0], latest = builds[0], count = 1
  for bundle in builds {
    let_settle(edit app, bundle.report())
    if not bundle.has_pages_of(latest) {
      (before, latest) = (latest, bundle)
      count += 1
    }

    expect app.watch.trouble is none and app.watch.history?.count == count
    check_every_bundled_page(app.analysis else panic("it has a build"), before, latest)
  }

  app.switch_baseline()
  check_every_bundled_page(app.analysis else panic("it has a build"), builds[0], latest)
}

test "a metafile's pages, rows and details are the model's, and so is whether it's new" (
  seed: u64,
) {
  check_rebundles(bundles.builds(seed, 3))
}

test "a metafile's pages, rows and details are the model's for 60 fixed seeds" {
  set_time_limit(120s)
  check_rebundles(bundles.builds(u64(each(0..60)), 3))
}

// ## Which page is selected

// `selected` is the page that was selected until now.
fn worst_page(pages: [Expected], selected: Text?) -> Text? {
  just_over = pages.filter(page => page.size_before() <= page.budget() < page.size_now())
  candidates = if just_over.is_empty() { copy pages } else { just_over }
  most = candidates.map(page => page.gain()).max()
  tied =
    candidates.filter(page => page.gain() == most).map(page => copy sites.without_mark(page.page))
  if selected is some(name) and tied.has(name) { name } else { tied.sorted().first() }
}

fn App.selected_page(self) -> Text? {
  @analysis.map(shown => copy shown.build().name(shown.open.page))
}

// Moves to any page and row, and returns that page's name.
fn App.wander(edit self, edit rng: random.Rng) -> Text? {
  edit analysis = @analysis else return none
  analysis.select_page(rng.below(analysis.pages.size))
  analysis.select_row(rng.below(max(analysis.open.rows.count(), 1)))
  @selected_page()
}

fn App.check_choice(self, pages: [Expected], selected: Text?) {
  expect @selected_page() == worst_page(pages, selected) and @analysis?.selected_row == 0
}

// Shows each report and then presses s twice, each time from any page and row. `compare` gives the
// model's pages for two of the reports.
fn check_choices(seed: u64, reports: [List<u8>], compare: fn(Int, Int) -> List<Expected>) {
  var app = App.new(Budgets { fallback: default_budget }), rng = random.new(seed), previous = 0
  for at, contents in reports {
    count = app.watch.history?.count
    var selected = app.wander(edit rng)
    let_settle(edit app, contents)
    if app.watch.history?.count == count { continue }

    app.check_choice(compare(previous, at), selected)
    for before in [0, previous] {
      selected = app.wander(edit rng)
      app.switch_baseline()
      app.check_choice(compare(before, at), selected)
    }

    previous = at
  }
}

fn check_site_choices(seed: u64) { check_choices_of_sites(seed, sites.builds(seed, 4)) }

fn check_choices_of_sites(seed: u64, builds: [Site]) {
  check_choices(seed, builds.map(site => site.report()), (was, now) => {
    builds[now].page_names().map(page => Expected.of(builds[was], builds[now], page))
  })
}

fn check_bundle_choices(seed: u64) {
  builds = bundles.builds(seed, 4)
  check_choices(seed, builds.map(bundle => bundle.report()), (was, now) => {
    builds[now].page_names().map(name => bundled_page(builds[was], builds[now], name))
  })
}

test "a new build or s selects the model's page, in either format" (seed: u64) {
  check_site_choices(seed)
  check_bundle_choices(seed)
}

test "it selects the model's page for 100 fixed seeds of sites" {
  set_time_limit(120s)
  check_site_choices(u64(each(0..100)))
}

test "it selects the model's page for 100 fixed seeds of metafiles" {
  set_time_limit(120s)
  check_bundle_choices(u64(each(0..100)))
}

// ## Upgrades by pnpm

fn check_upgrades(seed: u64) {
  builds = folders.scattered(sites.builds(seed, 3), seed)
  check_rebuilds(builds)
  check_choices_of_sites(seed, builds)
  check_rebundles(folders.scattered(bundles.builds(seed, 3), seed))
}

test "the rows and the page are the model's when modules move among pnpm's folders" (seed: u64) {
  check_upgrades(seed)
}

test "the rows and the page are the model's for 60 fixed seeds of upgrades" {
  set_time_limit(120s)
  check_upgrades(u64(each(0..60)))
}

// This seed once failed, because nothing else on the page is to be paired.
test "the rows are the model's when a circle makes a version that's still used look replaced" {
  check_rebundles(folders.scattered(bundles.builds(1209, 3), 1209))
}

fn check_story(seed: u64) {
  told = installs.story(seed)
  var app = App.new(Budgets { fallback: default_budget })
  for site in [told.before, told.after] { let_settle(edit app, site.report()) }

  edit analysis = app.analysis else panic("it has a build")
  for finding in all_rows(analysis.open.rows) {
    if finding is :culprit(culprit) {
      expect line_of(analysis.build(), culprit.line) == ("app", "widget")
    }
  }

  before = folders.as_named_by(told.before, told.origins, "/")
  expect all_rows(analysis.open.rows).map(finding => analysis.describe(finding))
    == Expected { before, after: told.after, page: "/" }.changes()
}

test "whatever is upgraded, only the added line is blamed, and the rows tell the true story" (
  seed: u64,
) {
  check_story(seed)
}

test "only the added line is blamed, and the rows tell the true story, for 200 fixed seeds" {
  set_time_limit(120s)
  check_story(u64(each(0..200)))
}

// This doesn't depend on which copies are paired, so it needs no model.
test "new folders and sizes alone blame no import, however many copies a page has" (seed: u64) {
  var rng = random.new(seed), builds = folders.scattered(sites.builds(seed, 0), seed)
  builds.push(folders.upgraded(builds[0], edit rng))
  for edit listed in builds[1].modules { listed.bytes = rng.below(50) }

  var app = App.new(Budgets {})
  for site in builds { let_settle(edit app, site.report()) }

  edit analysis = app.analysis else panic("it has a build")
  for page in 0..analysis.pages.size {
    analysis.select_page(page)
    expect all_rows(analysis.open.rows).all(finding => finding is :resized(_) | :candidate(_, _))
  }
}
