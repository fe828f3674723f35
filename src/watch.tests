import tasks

fn report_of(bytes: Int) -> Text {
  pages = `"pages": [{"name": "/", "entries": ["a.js"]}]`
  "\{{pages}, \"modules\": [\{\"name\": \"a.js\", \"bytes\": {bytes}, \"imports\": []}]}"
}

// Takes the next look, 200 ms after the last.
fn Watch.look(edit self, contents: [u8]) -> Bool {
  _ = tasks.sleep(200ms)
  @see(copy contents, Clock.monotonic())
}

fn Watch.see_twice(edit self, text: Str) {
  for _ in 0..2 { _ = @look(text) }
}

// The page's size in the first, the previous and the latest build.
fn Watch.sizes(self) -> List<Int> {
  kept = @history else return []
  [kept.first, kept.previous, kept.latest].map(build => build.graph.page_bytes(0))
}

test "a report is shown once it has held still" {
  var watch = Watch.new()
  expect not watch.look(report_of(1)) and watch.sizes().is_empty()
  expect watch.look(report_of(1)) and watch.sizes() == [1, 1, 1]

  // Half of 22 overwritten by 33 is valid JSON too.
  expect not watch.look(report_of(32))
  watch.see_twice(report_of(33))
  expect watch.sizes() == [1, 1, 33]
}

test "a half-written report leaves the last complete one, and says why" {
  var watch = Watch.new()
  watch.see_twice(report_of(1))
  watch.see_twice(report_of(2)[..30])
  expect watch.sizes() == [1, 1, 1] and watch.trouble == "it's half-written, or isn't JSON"

  watch.see_twice(report_of(2))
  expect watch.sizes() == [1, 1, 2] and watch.trouble is none
}

test "a rebuild that changes nothing keeps the last comparison" {
  var watch = Watch.new()
  for bytes in [1, 2, 3] { watch.see_twice(report_of(bytes)) }
  watch.miss("it's missing")
  watch.see_twice("{report_of(3)}\n")
  expect watch.sizes() == [1, 2, 3] and watch.history?.count == 3 and watch.trouble is none
}

type Version = Int where 1 <= it <= 3
type FileState = whole(Version) | half(Version) | missing

test "the builds are the complete reports that were seen twice running" (states: List<FileState>) {
  var watch = Watch.new(), builds = List<Int>()
  for at, state in states {
    match state {
      :whole(bytes) => _ = watch.look(report_of(bytes))
      :half(bytes) => _ = watch.look(report_of(bytes)[..90])
      :missing => watch.miss("it's missing")
    }

    if state is :whole(bytes) and at > 0 and states[at - 1] == state { builds.push(bytes) }
    builds.dedup()
    if builds.last() is some(latest) {
      expect watch.sizes() == [builds[0], builds[max(builds.size - 2, 0)], latest]
    } else {
      expect watch.history is none
    }
  }
}
