// Names that are too long for their room, or hard to draw.
import json
import random
import ../names { awkward }
import ./reading { box_lines, has_line, pages_shown, rows_title }
import ./samples { first_build, lone_app, report_with, with_moment }
import ./screens { Screen }

fn expect_checkout_grew(shown: Str) {
  expect shown.contains("Keeping build 2") and pages_shown(shown).size == 4
  expect has_line(shown, ["/checkout", "19.5 kB over"]) and has_line(shown, ["+73.6 kB", "saves"])
  expect box_lines(shown, "Chain").any(line => line.contains("moment"))
}

// The names in the pages' rows, if none has a space in it.
fn names_shown(pages: [Text], columns: Int) -> List<Text> {
  var screen =
    Screen.after([report_with(lone_app, pages.map(name => (name, "app")))], columns, rows: 40)
  pages_shown(screen.press()).map(row => copy row.cut(' ').0)
}

fn translated_pages() -> List<Text> {
  var pages = List<Text>()
  for language in ["de", "en", "fr"] {
    for path in [
      "account/orders/[id]/return-request", "cart", "docs/getting-started/installation",
    ] {
      pages.push("/{language}/{path}")
    }
  }

  pages
}

// Two builds, in which a page with a long name grows by 5,000 bytes.
fn deep_page_builds() -> List<List<u8>> {
  name = "src/routes/shop/account/orders/details/shipping/returns/confirmation/page.tsx"
  [
    report_with([("a", 1000, "")], pages: [(name, "a")]),
    report_with([("a", 1000, "c"), ("c", 5000, "")], pages: [(name, "a")]),
  ]
}

// Calls `check` with each form of that title, and the words on either side of the page's name.
fn each_title(name: Str, columns: Int, check: fn(Text, Str, Str)) {
  var screen = Screen.after([report_with(lone_app, pages: [("other", "")])], columns)
  for (entry, bytes, lead, tail) in [
    ("a", 1000, "", " is a new page of 1.0 kB"),
    ("a", 124_400, "Why ", " grew by 123.4 kB"),
    ("a", 124_399, "Why ", " shrank by 1 B"),
    ("b", 124_399, "", " changed, but is the same size"),
  ] {
    screen.rebuild(report_with([(entry, bytes, "")], pages: [(name, entry)]))
    check(rows_title(screen.press()), lead, tail)
  }

  check(rows_title(screen.press("i")), "Every import of ", ", by what it would save")
}

// ## Awkward names

test "a long name with a tab in it doesn't stop a build from being shown" {
  name = "data:text/javascript,{"x".repeat(60)}\\t{"y".repeat(each(0..8))}"
  after = report_with([("app", 1000, "inline"), ("inline", 500, "")]).replace("inline", name)
  var screen = Screen.after([report_with(lone_app), after], 80, 40)
  expect has_line(screen.press(), ["▸", "+500 B app → …xxx", "saves 500 B"])
}

test "whatever the names, each row is drawn with its figures" (seed: u64) {
  var rng = random.new(seed)
  for columns in 40..=100 by 5 {
    var before = report_with([("APP", 1000, "")], pages: [("PAGE", "APP")])
    var after = report_with([("APP", 1000, "LIB"), ("LIB", 500, "")], pages: [("PAGE", "APP")])
    for at, marker in ["PAGE", "APP", "LIB"] {
      name = json.encode("{at}{awkward(edit rng)}")
      before = before.replace("\"{marker}\"", name)
      after = after.replace("\"{marker}\"", name)
    }

    var screen = Screen.after([before, after], columns)
    shown = screen.press()
    expect has_line(shown, ["248.5 kB left"]) and has_line(shown, ["+500 B", "→", "saves 500 B"])
  }
}

test "a refused report with a very long name leaves the last build on the screen" {
  var screen = Screen.after([first_build, with_moment])
  screen.rebuild(report_with([("app", 1000, "data:image/png;base64,{"A".repeat(4000)}")]))
  shown = screen.press()
  expect shown.contains("Keeping build 2") and has_line(shown, ["/checkout", "19.5 kB over"])
}

test "whatever a warning quotes, the pages and the culprit stay on the screen" (seed: u64) {
  var rng = random.new(seed)
  for columns in 60..=120 by 10 {
    var screen = Screen.after([first_build, with_moment], columns)

    name = awkward(edit rng, max_pieces: 2000)
    screen.app.miss(name)
    expect_checkout_grew(screen.press())
    for refused in [report_with([("app", 1, "X")]), report_with([("X", 1, ""), ("X", 1, "")])] {
      screen.rebuild(refused.replace(`"X"`, json.encode("x{name}")))
      expect_checkout_grew(screen.press())
    }
  }
}

// ## Long page names

test "a wide screen has long page names whole" {
  expect names_shown(translated_pages(), each(120, 160)) == translated_pages()
}

test "a page's name that's too long keeps its start and its end" {
  names = names_shown(translated_pages(), 80)
  expect names.first_items(3)
    == ["/de/ac…d]/return-request", "/de/cart", "/de/do…rted/installation"]
  expect Set.of(names).size == 9
}

// Of a row's columns, 40 go to the frame, the figures and the gaps.
test "pages look alike only if they differ where a name has to be cut" (seed: u64) {
  var rng = random.new(seed)
  for columns in 80..=200 by 15 {
    // The names differ from each other in one place, which may be anywhere.
    length = 2 + rng.below(100)
    pages = Set.of(List.filled_by(8, _ => {
      at = rng.below(length - 1)
      "/{"a".repeat(at)}b{"a".repeat(length - 2 - at)}"
    }))
      .keys()
      .sorted()

    room = max((columns - 40) / 2, 24)
    (start, tail) = (room / 4, room - room / 4 - 1)
    expect names_shown(pages, columns) == pages.map(name => {
      if length <= room { name } else { "{name.first_bytes(start)}…{name.last_bytes(tail)}" }
    })
  }
}

test "the title over the rows keeps the end of a long name, and the amount" {
  var screen = Screen.after(deep_page_builds(), 80, 16)
  grew = rows_title(screen.press())
  expect grew.starts_with("Why …")
  expect grew.ends_with("/returns/confirmation/page.tsx grew by 5.0 kB")

  imports = rows_title(screen.press("i"))
  expect imports.starts_with("Every import of …")
  expect imports.ends_with("/confirmation/page.tsx, by what it would save")
}

test "once the name in that title is down to 12 columns, the words are cut" {
  var screen = Screen.after(deep_page_builds(), 40, 24)
  expect rows_title(screen.press()) == "Why …rmation/page.tsx grew by 5.0 kB"
  expect rows_title(screen.press("i")) == "Every import of …on/page.tsx, by wh…"
}

// The frame and the spaces around the title take four columns.
test "from 80 columns up, each title has all of its words, and as much of the name's end as fits" {
  columns = each(80, 81, 120)
  for length in 1..=columns {
    name = List.filled_by(length, at => "{at % 10}").join("")
    each_title(name, columns, (title, lead, tail) => {
      room = columns - 4 - lead.size - tail.size
      kept = if length <= room { name } else { "…{name.last_bytes(room - 1)}" }
      expect title == "{lead}{kept}{tail}"
    })
  }
}

test "whatever the page's name, each title has all of its words" (seed: u64) {
  var rng = random.new(seed)
  for columns in 80..=120 by 10 {
    each_title("{awkward(edit rng, 120)}.js", columns, (title, lead, tail) => {
      expect title.starts_with(lead) and title.ends_with("js{tail}")
    })
  }
}

test "on a narrow screen, the title still has a short name whole" {
  each_title("/checkout", each(32..80), (title, lead, _) => {
    expect title.starts_with("{lead}/checkout")
  })
}
