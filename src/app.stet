// The state of the interface: the builds, what has been worked out from them, and the selection.
//
// It's copied for each event, so whatever grows with the report is Frozen.
import ./budgets { Budgets }
import ./detail { Detail }
import ./findings { Rows }
import ./growth { Comparison, Growth }
import ./page_size { PageSize }
import ./report { Build }
import ./watch { Watch }

// `change` is the difference in size, and `gain` is the sum of just the parts that grew.
pub data PageSummary { size: PageSize, change: Int, gain: Int }

// Whether this has the page's size now, how far that is from its size before, and its gain.
spec fn PageSummary.is_of(self, comparison: Comparison, page: Int) -> Bool {
  now = comparison.after.graph
  @size.bytes == now.bytes_where(page, node => now.reaches(page, node, none))
    and @change
      == @size.bytes - comparison.bytes_before(page, earlier => comparison.had(page, earlier))
    and @gain == comparison.gain(page)
}

// A page that has just gone over its budget comes before any that hasn't, whatever they gained.
fn PageSummary.urgency(self) -> (Bool, Int) {
  has_just_gone_over = @size.bytes - @change <= @size.budget < @size.bytes
  (has_just_gone_over, @gain)
}

pub type Listing = changes | imports

// The selected page, and the rows that explain it.
pub data OpenPage { page: Size, growth: Growth, listing: Listing, rows: Rows }

// Whether the growth and the rows are those of this page, in these builds.
spec fn OpenPage.is_of(self, comparison: Comparison) -> Bool {
  @rows.subject.graph == comparison.after.graph
    and @rows.subject.page == @page
    and (@listing is :imports or @rows.subject.is_new == @growth.is_new)
    and @growth.is_new.size == comparison.after.graph.nodes.size
    and every node, is_new in @growth.is_new { is_new == comparison.is_new(@page, node) }
}

// All that the screen says about the latest build.
pub type Analysis {
  pub readonly comparison: Frozen<Comparison>,
  pub readonly pages: Frozen<List<PageSummary>>,
  // A name that was given a budget, and that no page has.
  pub readonly unknown_page: Text?,
  pub readonly open: Frozen<OpenPage>,
  pub readonly selected_row: Size = 0,
  // This is none for a page with no imports, which has no rows.
  pub readonly detail: Frozen<Detail>?,
  // Whether the box that has the focus has all the room. It's kept here, so that it ends with the
  // builds that it was asked for.
  pub readonly is_zoomed: Bool = false,
}
  // Nothing that's shown is left over from another page, row or build.
  claim @pages.size == @comparison.after.budgets.size
  claim every page, summary in @pages.value { summary.is_of(@comparison, page) }
  claim @open.is_of(@comparison)
  claim is_detail_of(@detail, @comparison, @open, @selected_row)
  claim every method { @comparison == old @comparison and @pages == old @pages }

spec fn is_detail_of(
  detail: Frozen<Detail>?,
  comparison: Comparison,
  open: OpenPage,
  row: Size,
) -> Bool {
  if open.rows.get(row) returns some(finding) {
    detail is some(shown) and shown.explains(comparison.after, open.page, open.growth, finding)
  }
}

// Whether the page is over its budget, and its size in the earlier build was within that budget.
spec fn Analysis.has_just_gone_over(self, page: Int) -> Bool {
  @pages.get(page) is some(summary)
    and summary.size.bytes > summary.size.budget
    and @comparison.bytes_before(page, earlier => @comparison.had(page, earlier))
      <= summary.size.budget
}

// Whether the selected page has just gone over if any has, and has gained as much as any other that
// it was chosen from.
spec fn Analysis.selects_worst_page(self) -> Bool {
  every other in 0..@pages.size {
    if @has_just_gone_over(other) == @has_just_gone_over(@open.page) {
      @comparison.gain(other) <= @comparison.gain(@open.page)
    } else {
      @has_just_gone_over(@open.page)
    }
  }
}

// `followed` is the name of the page that was selected.
fn Analysis.new(take comparison: Comparison, budgets: Budgets, followed: Str?) -> Analysis {
  claim result.comparison.value == old comparison and not result.is_zoomed
  claim result.selects_worst_page()
  claim every page, summary in result.pages.value {
    budgets.allow(result.comparison.after, page, summary.size.budget)
  }

  build = comparison.after
  pages = List.filled_by(build.page_count(), page => {
    growth = comparison.growth(page)
    size = PageSize { bytes: growth.bytes, budget: budgets.of_page(build, page) }
    PageSummary { size, change: growth.change(), gain: growth.gain() }
  })

  // The most urgent page is opened, so that its culprit shows without a key.
  stay = if followed is some(name) { build.find_page(name) else 0 } else { 0 }
  worst = pages.find_max_by(summary => summary.urgency()) else panic("a build has a page")
  page = if pages[worst].urgency() > pages[stay].urgency() { worst } else { stay }
  open = Frozen.of(open_page(comparison, page, :changes))
  detail = open_row(comparison, open, 0)
  unknown_page = budgets.unknown_page(build)
  Analysis {
    comparison: Frozen.of(comparison),
    pages: Frozen.of(pages),
    unknown_page,
    open,
    detail,
  }
}

// A page that hasn't changed lists its imports, whichever is wanted.
fn open_page(comparison: Comparison, page: Size, wanted: Listing) -> OpenPage {
  claim result.page == page and result.is_of(comparison)

  growth = comparison.growth(page)
  if wanted is :changes and not growth.is_empty() {
    rows = findings.changes(comparison.after, page, growth)
    return OpenPage { page, growth, listing: :changes, rows }
  }

  rows = findings.candidates(comparison.after, page)
  OpenPage { page, growth, listing: :imports, rows }
}

pub fn Analysis.build(self) -> Frozen<Build> { @comparison.after }

pub fn Analysis.select_page(edit self, page: Size) {
  if page != @open.page { @reopen(page, :changes) }
}

pub fn Analysis.switch_listing(edit self) {
  @reopen(@open.page, if @open.listing is :changes { :imports } else { :changes })
}

pub fn Analysis.switch_zoom(edit self) {
  claim @is_zoomed != old @is_zoomed

  // It changes no figure, nor which page and row are selected.
  claim @open == old @open and @selected_row == old @selected_row and @detail == old @detail

  @is_zoomed = not @is_zoomed
}

fn Analysis.reopen(edit self, page: Size, wanted: Listing) {
  @open = Frozen.of(open_page(@comparison, page, wanted))
  @selected_row = 0
  @detail = open_row(@comparison, @open, 0)
}

pub fn Analysis.select_row(edit self, row: Size) {
  if row == @selected_row { return }

  @selected_row = row
  @detail = open_row(@comparison, @open, row)
}

fn open_row(comparison: Comparison, open: OpenPage, row: Size) -> Frozen<Detail>? {
  proved require open.is_of(comparison)
  claim is_detail_of(result, comparison, open, row)

  Frozen.of(Detail.of(comparison, open.page, open.growth, try open.rows.get(row)))
}

// The build that the latest is compared with.
pub type Baseline = previous | first

pub type App {
  budgets: Budgets,
  pub readonly watch: Watch = Watch.new(),
  pub readonly baseline: Baseline = :previous,
  pub analysis: Analysis? = none,
}

// Whether the analysis is of the latest complete build, against the one that was chosen.
spec fn App.is_up_to_date(self) -> Bool {
  if @watch.history is some(history) {
    @analysis is some(shown)
      and shown.comparison.after == history.latest
      and shown.comparison.before
        == if @baseline is :first { history.first } else { history.previous }
  }
}

spec fn App.shows_every_box(self) -> Bool { @analysis is some(shown) and not shown.is_zoomed }

spec fn App.selects_worst_page(self) -> Bool {
  @analysis is some(shown) and shown.selects_worst_page()
}

pub fn App.new(take budgets: Budgets) -> App {
  claim result.is_up_to_date()

  App { budgets }
}

// Takes what the report's file holds now.
pub fn App.see(edit self, take contents: List<u8>, now: MonotonicTime) {
  claim if (old self).is_up_to_date() { @is_up_to_date() }

  // A complete report that has held still is shown, and nothing else changes the builds.
  claim @watch.remembers(old contents)
  claim if (old @watch).has_held_still(old contents, now) { @watch.shows_if_complete(old contents) }
  claim @watch.history == old @watch.history
    or ((old @watch).has_held_still(old contents, now) and report.parse(old contents) returns _)

  // A new build brings back all the boxes and chooses a page, and any other report leaves the
  // screen as it was.
  claim if @watch.history == old @watch.history {
    @analysis == old @analysis
  } else {
    @shows_every_box() and @selects_worst_page()
  }

  if @watch.see(contents, now) { @analyze() }
}

pub fn App.miss(edit self, reason: Str) {
  claim if (old self).is_up_to_date() { @is_up_to_date() }
  claim @watch.history == old @watch.history and @analysis == old @analysis

  @watch.miss(reason)
}

pub fn App.switch_baseline(edit self) {
  claim @is_up_to_date()
  claim if @watch.history is not none { @shows_every_box() and @selects_worst_page() }

  @baseline = if @baseline is :previous { :first } else { :previous }
  @analyze()
}

fn App.analyze(edit self) {
  history = @watch.history else return
  before = if @baseline is :previous { history.previous } else { history.first }
  followed = @analysis.map(shown => copy shown.comparison.after.name(shown.open.page))
  @analysis = Analysis.new(Comparison.new(before, history.latest), @budgets, followed)
}
