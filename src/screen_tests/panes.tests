// How the boxes share the screen, and how they scroll, take the focus and zoom.
import random
import extra/tui
import ../layout { BoxId }
import ../sites { Site }
import ./reading { box_heights, box_lines, has_line, pages_shown, rows_shown, selection, titles }
import ./samples {
  Listed, expect_p17_is_selected, first_build, lone_app, report_with, shop, with_moment,
}
import ./screens { Screen, down, end, expect_row_and_boxes, home, shift_tab, up }

const shop_titles: List<Text> = [
  "Pages",
  "Why /p17 grew by 60.0 kB",
  "Chain",
  "Without this import",
]

// The app imports each library, which is a chain of 20 modules, largest first.
fn with_libraries(libraries: [Str], last_bytes: Int = 1) -> List<u8> {
  var modules: List<Listed> = [("app", 1000, libraries.map(library => "{library}0").join(" "))]
  for library in libraries {
    for at in 0..19 {
      modules.push(("{library}{at}", 900 - at, "{library}{at + 1}"))
    }

    modules.push(("{library}19", last_bytes, ""))
  }

  report_with(modules)
}

fn expect_moment_is_explained(shown: Str) {
  expect_p17_is_selected(shown)
  expect box_lines(shown, "Chain").last_items(2)
    == ["→ src/cart.js", "→ node_modules/moment/moment.js new"]
  expect box_lines(shown, "Without this import").first_items(2)
    == ["Saves 60,000 bytes in 1 module.", "87.0 kB left → 147.0 kB left"]
}

// A generated site and its rebuilds, with up to 30 more pages that are empty.
fn crowded_builds(seed: u64, count: Size) -> List<List<u8>> {
  extra =
    List.filled_by(Int(seed % 31), at => sites.Page { name: "/x{at}", entries: [], budget: none })
  sites.builds(seed, count).map(site => Site { ..site, pages: site.pages + extra }.report())
}

table box_titled(title: Str) -> BoxId {
  "Pages"       => :pages
  "Chain"       => :chain
  "Without this import" or "Its own code" or "No longer downloaded" => :outcome
  "Shared lump" => :lump
  else          => :findings
}

// What's selected, which is all that the figures depend on once the builds are chosen.
fn Screen.place(self) -> (Size, Size, Bool)? {
  @app.analysis.map(shown => (shown.open.page, shown.selected_row, shown.open.listing is :changes))
}

// ## Boxes that were scrolled

test "a new build's largest module is shown, though the last build's box was scrolled" {
  var screen = Screen.after([with_libraries([]), with_libraries(["a"])])
  expect not screen.press("\t\t\t{end}").contains("900 B a0")
  screen.rebuild(with_libraries(["a", "b"]))
  expect screen.press().contains("900 B b0")
}

// Builds 1 to 4 add a library each, and the later ones edit the end of each chain.
test "after a rebuild or s, the boxes are as on a screen that was never scrolled" (seed: u64) {
  var rng = random.new(seed), screen = Screen.after([with_libraries([])])
  for build in 1..=8 {
    for _ in 0..3 {
      _ = screen.press("\t".repeat(1 + rng.below(3)) + [home, end][rng.below(2)])
    }

    if rng.below(3) == 0 {
      _ = screen.press("s")
    } else {
      libraries: List<Str> = ["a", "b", "c", "d"]
      screen.rebuild(with_libraries(libraries.first_items(build), last_bytes: max(build, 4)))
    }

    var unscrolled = Screen { ..Screen.new(), app: screen.app }
    expect screen.press() == unscrolled.press()
  }
}

// ## A short pane

test "a short pane shows the culprit's chain and saving" {
  (first, count) = each((0, 30), (14, 4))
  var screen = Screen.after([shop(1, first, count), shop(2, first, count)], 80, each(12..=15))
  expect_moment_is_explained(screen.press())
}

test "in a short pane, a long warning leaves the selected page and row" {
  var screen = Screen.after([shop(1), shop(2)], 80, 12)
  _ = screen.press()
  screen.rebuild(report_with([("app", 1000, "x".repeat(5000))]))
  shown = screen.press()
  expect shown.contains("Keeping build 2. Can't use the report")
  expect_p17_is_selected(shown)
}

test "from 80 by 12 up, any row shows with its page and two lines of each box" (seed: u64) {
  var rng = random.new(seed)
  builds = crowded_builds(seed, 1)
  for rows in 12..=20 {
    columns = [80, 80 + rng.below(100)][rng.below(2)]
    var screen = Screen.after(builds, columns, rows)
    for keys in ["", "\t{down}", end, "i"] {
      expect_row_and_boxes(screen.press(keys), screen.at_full_height(columns))
    }

    screen.app.miss("x".repeat(rng.below(4 * columns)))
    shown = screen.press()
    expect shown.contains("Can't use")
      and selection(shown) == selection(screen.at_full_height(columns))
  }
}

test "from 16 rows up, the pages have up to a third of the room, and the others share the rest" {
  page_count = each(1, 4, 30)
  var screen = Screen.after([shop(1, 17, page_count), shop(2, 17, page_count)], 80, 12)
  for warning_lines in 0..=3 {
    if warning_lines > 0 { screen.app.miss("x".repeat(80 * warning_lines - 79)) }
    for rows in 16..=40 {
      screen.session.resize((80, rows))
      room = rows - 2 - warning_lines
      pages = min(page_count, room / 3) + 2
      findings = (room - pages) / 2
      expect box_heights(screen.press()) == [pages, findings, room - pages - findings]
    }
  }
}

// ## The focus

test "Tab reaches every box in turn, whatever it holds" (seed: u64) {
  builds = crowded_builds(seed, 1)
  for rows in [12, 40] {
    var screen = Screen.after(builds, 80, rows)
    for _ in 0..6 {
      for title in titles(screen.press()) {
        expect screen.session.focused_name() == box_titled(title).name
        _ = screen.press("\t")
      }

      expect screen.session.focused_name() == "pages"
      _ = screen.press("\t{down}{shift_tab}")
    }
  }
}

test "Tab reaches a box that's only a sentence, and one that's empty" {
  var screen = Screen.after([first_build, with_moment])
  expect screen.press("\t{down}\t\t").contains("Its own code")
  expect screen.session.focused_name() == "outcome"

  screen = Screen.after([report_with(lone_app, pages: [("/", "")])])
  expect rows_shown(screen.press("\t")).is_empty() and screen.session.focused_name() == "findings"
}

// ## The zoom

test "z gives the chain the room, which then goes with the focus" {
  detour: List<Text> = ["src/a.js", "src/b.js", "src/c.js"]
  var screen = Screen.after([shop(1, detour: detour), shop(2, detour: detour)], 80, 12)
  expect screen.press().contains("z zoom")
  expect box_lines(screen.press("\t\tz"), "Chain") == [
    "/p17",
    "→ src/p17.js",
    "→ src/a.js",
    "→ src/b.js",
    "→ src/c.js",
    "→ src/cart.js",
    "→ node_modules/moment/moment.js new",
  ]

  beside = screen.press("\t")
  expect titles(beside) == ["Without this import"]
  expect beside.contains("86.7 kB left → 146.7 kB left")

  restored = screen.press("z")
  expect titles(restored) == shop_titles and screen.session.focused_name() == "outcome"
  expect has_line(restored, ["▸ /p17"]) and has_line(restored, ["▸", "src/cart.js → moment"])
}

test "the zoom outlasts a refused report and the same build, but not a new one" {
  var screen = Screen.after([shop(1), shop(2)], 80, 12)
  _ = screen.press()
  zoomed = screen.press("z")
  expect pages_shown(zoomed).size == 8 and has_line(zoomed, ["▸ /p17"])

  screen.rebuild(shop(2)[..200])
  warned = screen.press()
  expect warned.contains("Keeping build 2") and has_line(warned, ["▸ /p17"])
  expect titles(warned) == ["Pages"] and warned.lines()[10].starts_with("╰")

  screen.rebuild(shop(2))
  again = screen.press()
  expect not again.contains("Keeping") and box_heights(again) == [10]

  screen.rebuild(shop(1))
  expect titles(screen.press()) == ["Pages", "Why /p17 shrank by 60.0 kB", "No longer downloaded"]
}

test "s brings back all the boxes" {
  var screen = Screen.after([shop(1), shop(2)], 80, 12)
  expect titles(screen.press("\t\tz")) == ["Chain"]
  expect_moment_is_explained(screen.press("s"))
}

test "z does nothing before the first build" {
  var screen = Screen.new()
  waiting = screen.press()
  expect screen.press("z") == waiting
  screen.rebuild(with_moment)
  expect titles(screen.press()).size == 4
}

test "the help names z, and has room for it without another line" {
  (keys, one_line_from) = each(("", 65), ("s", 70))
  var screen = Screen.after([shop(1), shop(2)], 80, 12)
  _ = screen.press(keys)
  for columns in 40..=100 {
    screen.session.resize((columns, 24))
    shown = screen.press()
    expect shown.contains("zoom") and shown.contains("quit")
    expect box_heights(shown).sum() == if columns >= one_line_from { 22 } else { 21 }
  }
}

test "a zoomed or resized screen follows the keys just as a plain one does" (seed: u64) {
  var rng = random.new(seed)
  builds = crowded_builds(seed, 1)
  var plain = Screen.after(builds, 80, 40), screen = Screen.after(builds, 80, 12)
  var is_zoomed = false
  for _ in 0..30 {
    if rng.below(4) == 0 {
      is_zoomed = not is_zoomed
      _ = screen.press("z")
    }

    (columns, rows) = (rng.below(160), rng.below(30))
    screen.session.resize((columns, rows))
    keys = ["\t", "\t", shift_tab, up, down, home, end, "i"][rng.below(8)]
    (in_full, shown) = (plain.press(keys), screen.press(keys))
    expect screen.place() == plain.place()
    expect screen.session.focused_name() == plain.session.focused_name()

    if is_zoomed and columns >= 80 and rows >= 12 {
      focused =
        titles(in_full).filter(title => box_titled(title).name == plain.session.focused_name())
      expect titles(shown) == focused and box_heights(shown) == [rows - 2]
      expect tui.display_width(shown.lines()[1]) == columns
      if screen.session.focused_name() == "pages" { expect has_line(shown, ["▸ /"]) }
    }
  }
}

test "whatever was pressed before, a new build or s shows the page, the row and its boxes" (
  seed: u64,
) {
  var rng = random.new(seed)
  (columns, rows) = (80 + 40 * rng.below(2), 12 + rng.below(6))
  var screen = Screen.new(columns, rows)
  for contents in crowded_builds(seed, 6) {
    _ = screen.press()
    for _ in 0..rng.below(12) {
      events = screen.session.active_events()
      screen.session.send_event(events[rng.below(events.size)])
      _ = screen.press(["", "", "z"][rng.below(3)])
    }

    count = screen.app.watch.history?.count
    screen.rebuild(contents)
    is_same_build = screen.app.watch.history?.count == count
    shown = screen.press(if is_same_build { "s" } else { "" })
    expect_row_and_boxes(shown, screen.at_full_height(columns))
    expect box_heights(shown).size >= 2 and has_line(shown, ["▸ /"])
  }
}
