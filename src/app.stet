// The state of the interface: the builds, what has been worked out from them, and the selection.
//
// It's copied for each event, so whatever grows with the report is Frozen.
import ./page_size { PageSize }
import ./report { Build }
import ./watch { Watch }

pub type App {
  default_budget: Size,
  pub readonly watch: Watch = Watch.new(),
  // One for each page of the latest build.
  pub readonly pages: Frozen<List<PageSize>> = Frozen.of([]),
  pub readonly selected_page: Size = 0,
}

pub fn App.new(default_budget: Size) -> App { App { default_budget } }

pub fn App.build(self) -> Frozen<Build>? { @watch.history?.latest }

// Takes what the report's file holds now.
pub fn App.see(edit self, take contents: List<u8>) {
  followed: Text? = @build()?.name(@selected_page)
  if not @watch.see(contents) { return }

  build = @build() else panic("a new build is kept")
  @pages =
    Frozen.of(List.filled_by(build.page_count(), page => PageSize.of(build, page, @default_budget)))
  @selected_page = if followed is some(name) { build.find_page(name) else 0 } else { 0 }
}

pub fn App.miss(edit self, reason: Str) { @watch.miss(reason) }

pub fn App.select_page(edit self, page: Size) { @selected_page = page }
