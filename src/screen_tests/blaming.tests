// Who is blamed for new code, above all when it's shared, and the box of a shared lump.
import ./reading { box_lines, has_line, rows_shown }
import ./samples { Listed, lone_app, report_with }
import ./screens { Screen, down, end, rows_between }

const with_picker: List<Listed> = [
  ("app", 1000, "moment picker"),
  ("moment", 700, ""),
  ("picker", 100, "moment"),
]

fn with_shared_helpers() -> List<u8> {
  helpers = List<Listed>.filled_by(12, at => ("h{at}", 800, ""))
  names = helpers.map(helper => helper.0).join(" ")
  users: List<Listed> = [
    ("app", 1000, "debounce merge"),
    ("debounce", 500, names),
    ("merge", 500, names),
  ]
  report_with(users + helpers)
}

test "helpers that two new libraries share are pinned on the lines that import the libraries" {
  var screen = Screen.after([report_with(lone_app), with_shared_helpers()], 80, 40)
  expect rows_shown(screen.press()) == [
    "+9.6 kB app → debounce saves 500 B",
    "also by app → merge saves 500 B",
    "+500 B app → debounce saves 500 B",
    "+500 B app → merge saves 500 B",
  ]
}

test "an import is named in each lump that it brings in, with its own saving" {
  expect rows_between(
    lone_app,
    [
      ("app", 1000, "a b c"),
      ("a", 10, "x y"),
      ("b", 20, "x y z"),
      ("c", 30, "y z"),
      ("x", 400, ""),
      ("y", 200, ""),
      ("z", 100, ""),
    ],
    rows: 40,
  )
    == [
      "+400 B app → a saves 10 B",
      "also by app → b saves 20 B",
      "+200 B app → a saves 10 B",
      "also by app → b saves 20 B",
      "also by app → c saves 30 B",
      "+100 B app → b saves 20 B",
      "also by app → c saves 30 B",
      "+30 B app → c saves 30 B",
      "+20 B app → b saves 20 B",
      "+10 B app → a saves 10 B",
    ]
}

test "an import between two new modules isn't blamed, but is still in the list of every import" {
  var screen = Screen.after([report_with(lone_app), report_with(with_picker)], 80, 40)
  expect rows_shown(screen.press()) == [
    "+700 B app → moment saves 0 B",
    "also by app → picker saves 100 B",
    "+100 B app → picker saves 100 B",
  ]
  expect rows_shown(screen.press("i")).has("picker → moment saves 0 B")
}

test "what a new page's entries share is pinned on all of them" {
  modules = lone_app + [("a", 10, "x y"), ("b", 20, "x y"), ("x", 300, ""), ("y", 200, "")]
  after = report_with(modules, pages: [("/", "app"), ("/new", "a b")])
  var screen = Screen.after([report_with(lone_app), after], 80, 40)
  expect rows_shown(screen.press()) == [
    "+500 B /new → a saves 10 B",
    "also by /new → b saves 20 B",
    "+20 B /new → b saves 20 B",
    "+10 B /new → a saves 10 B",
  ]
}

test "new modules that import each other are one lump" {
  expect rows_between(lone_app, [("app", 1000, "a b"), ("a", 10, "b"), ("b", 20, "a")])
    == ["+30 B app → a saves 0 B", "also by app → b saves 0 B"]
}

test "blame doesn't travel along an import that only closes a cycle" {
  expect rows_between(
    [("app", 1000, "old"), ("old", 50, "")],
    [("app", 1000, "wrap"), ("wrap", 10, "old"), ("old", 50, "lib"), ("lib", 300, "wrap")],
  ) == ["+300 B old → lib saves 300 B", "+10 B app → wrap saves 360 B"]
}

test "the chain to a blamed import doesn't take a shortcut through the module that it brings in" {
  detour: List<Listed> = [("x", 1, "y"), ("y", 1, "old")]
  before: List<Listed> = [("app", 1000, "x"), ("old", 50, "")]
  after: List<Listed> = [("app", 1000, "x lib"), ("old", 50, "lib"), ("lib", 900, "old")]
  var screen = Screen.after([report_with(before + detour), report_with(after + detour)], 80, 40)
  shown = screen.press("\t{down}")
  expect has_line(shown, ["▸", "also by old → lib"])
  expect box_lines(shown, "Chain") == ["/", "→ app", "→ x", "→ y", "→ old", "→ lib new"]
}

test "a lump's imports are in order of name, even if one is a page's entry" {
  before = report_with(lone_app, pages: [("home", "app")])
  modules: List<Listed> = [("app", 1000, "b"), ("a", 0, "b"), ("b", 20, "")]
  var screen = Screen.after([before, report_with(modules, pages: [("home", "app a")])], 80, 40)
  expect rows_shown(screen.press())
    == ["+20 B app → b saves 0 B", "also by home → a saves 0 B", "home → a saves 0 B"]
}

test "lumps of one size are in order of the module that's imported" {
  expect rows_between(
    [("app", 1000, "old"), ("old", 50, "")],
    [("app", 1000, "old y"), ("old", 50, "x"), ("x", 10, ""), ("y", 5, "a"), ("a", 5, "")],
  ) == ["+10 B old → x saves 10 B", "+10 B app → y saves 10 B"]
}

test "edits are largest first, and a module of no bytes that leaves is still listed" {
  before: List<Listed> = [
    ("app", 1000, "a b empty"),
    ("a", 10, ""),
    ("b", 10, ""),
    ("empty", 0, ""),
  ]
  expect rows_between(before, [("app", 999, "a b"), ("a", 15, ""), ("b", 30, "")]) == [
    "+20 B b its own code",
    "+5 B a its own code",
    "-1 B app its own code",
    "1 module left the page",
  ]
}

test "each row of a shared lump shows the lump's modules, apart from what the import would save" {
  var screen = Screen.after([report_with(lone_app), with_shared_helpers()], 80, 40)
  helpers = List.filled_by(12, at => "800 B h{at}").sorted()
  for (keys, library) in [("\t", "debounce"), (down, "merge")] {
    shown = screen.press(keys)
    expect box_lines(shown, "Chain") == ["/", "→ app", "→ {library} new"]
    expect box_lines(shown, "Without this import")
      == ["Saves 500 bytes in 1 module.", "238.4 kB left → 238.9 kB left", "500 B {library}"]
    expect box_lines(shown, "Shared lump") == ["9.6 kB in 12 modules"] + helpers
  }

  // A lump with one import has no such box, and nor does a row in the list of every import.
  expect not screen.press(down).contains("Shared lump")
  expect not screen.press("i").contains("Shared lump")
}

test "a shared lump's modules are largest first, even beside an import that saves nothing" {
  modules: List<Listed> = [("app", 1000, "a b"), ("a", 10, "b"), ("b", 20, "a")]
  var screen = Screen.after([report_with(lone_app), report_with(modules)], 80, 40)
  shown = screen.press()
  expect box_lines(shown, "Shared lump") == ["30 B in 2 modules", "20 B b", "10 B a"]
  expect box_lines(shown, "Without this import").first() == "Saves nothing by itself."
}

test "a shared lump that doesn't fit can be scrolled" {
  var screen = Screen.after([report_with(lone_app), with_shared_helpers()])
  expect not screen.press().contains("h9")
  shown = screen.press("\t\t\t\t{end}")
  expect shown.contains("800 B h9") and shown.contains("500 B debounce")
}

// Each module of a chain is a lump, which names the import of it and of each one before it.
test "the last of two million rows is the right one" {
  names = List.filled_by(2000, at => "m{at.zero_pad(4)}")
  chain = List<Listed>.filled_by(2000, at => (names[at], 2000 - at, names.get(at + 1) else ""))
  after = report_with([("app", 1000, names.join(" "))] + chain)
  var screen = Screen.after([report_with(lone_app), after], 80, 40)
  expect screen.app.analysis?.open.rows.count() == 2000 * 2001 / 2
  expect rows_shown(screen.press()).first_items(3) == [
    "+2.0 kB app → m0000 saves 2.0 kB",
    "+2.0 kB app → m0000 saves 2.0 kB",
    "also by app → m0001 saves 0 B",
  ]
  expect has_line(screen.press("\t{end}"), ["▸", "also by app → m1999"])
  expect box_lines(screen.press(), "Shared lump") == ["1 B in 1 module", "1 B m1999"]
}

test "a long chain that 200 imports share is one lump, which names them all" {
  names = List.filled_by(200, at => "m{at.zero_pad(3)}")
  users = List<Listed>.filled_by(200, at => (names[at], 10, "c0"))
  chain = List<Listed>.filled_by(20_000, at => {
    ("c{at}", 100, if at < 19_999 { "c{at + 1}" } else { "" })
  })

  var screen = Screen.after(
    [report_with(lone_app), report_with([("app", 1000, names.join(" "))] + users + chain)],
    rows: 820,
  )
  expect rows_shown(screen.press())
    == ["+2.0 MB app → m000 saves 10 B"]
      + names[1..].map(name => "also by app → {name} saves 10 B")
      + names.map(name => "+10 B app → {name} saves 10 B")
}
