// Pages that have several versions of a package in pnpm's folders.
import ./reading { has_line, rows_shown }
import ./samples {
  Listed, app_using, components_using, in_pnpm, package_in, qs, react_in, report_with,
}
import ./screens { Screen, rows_between }

const react_grew = "+300 B react/cjs/react.js its own code"

// `app` and `lib` each import a version of qs.
fn two_copies(
  own: Str,
  other: Str,
  own_bytes: Int = 8000,
  other_bytes: Int = 8000,
) -> List<Listed> {
  users: List<Listed> = [
    ("app", 1000, "lib {qs(own)}index.js"),
    ("lib", 500, "{qs(other)}index.js"),
  ]
  users + package_in(qs(own), own_bytes) + package_in(qs(other), other_bytes)
}

fn with_old_react_widget() -> List<u8> {
  react = in_pnpm("react", "18.2.0")
  widget: List<Listed> = [("src/widget.js", 100, "{react}index.js")]
  components_using(in_pnpm("react", "18.3.1"), 70_300, widget + react_in(react, 70_000))
}

// The app imports `a` and `b`, which import these.
fn two_users(by_a: Str, by_b: Str) -> List<Listed> {
  [("app", 1000, "a b"), ("a", 100, by_a), ("b", 100, by_b)]
}

fn dates(version: Str, file: Str) -> Text { "{in_pnpm("date-fns", version)}{file}.js" }

// `a` uses add.js and `b` uses sub.js, in these versions.
fn dates_in(of_a: Str, of_b: Str, add_bytes: Int = 400) -> List<Listed> {
  (add, sub) = (dates(of_a, "add"), dates(of_b, "sub"))
  two_users(add, sub) + [(add, add_bytes, ""), (sub, 600, "")]
}

// ## Several copies of a package

test "a second copy is pinned on the import that brought it in, even during an upgrade" {
  (one, two) = (app_using(qs("6.1.0")), two_copies(each("6.1.0", "6.2.0"), each("5.0.0", "7.0.0")))
  expect rows_between(one, two) == ["+10.5 kB app → lib saves 10.5 kB"]
  expect rows_between(two, one) == ["-10.5 kB 3 modules left the page"]
}

test "if just one of a package's two users is upgraded, the page gains a copy" {
  users: List<Listed> = [
    ("app", 1000, "lib {qs("6.1.0")}index.js"),
    ("lib", 500, "{qs("6.1.0")}index.js"),
  ]
  expect rows_between(users + package_in(qs("6.1.0")), two_copies("6.1.0", "6.2.0"))
    == ["+10.0 kB lib → qs/index.js saves 10.0 kB"]
}

test "two copies that are both upgraded are each compared with their own earlier version" {
  before = two_copies("9.0.0", "8.1.0", 8000, 3000)
  expect rows_between(before, two_copies("10.0.0", "8.2.0", 8300, 3020))
    == ["+300 B qs/parse.js its own code", "+20 B qs/parse.js its own code"]
}

test "a page that catches up with another's version has only been upgraded" {
  pages: List<(Text, Text)> = [("/", "app"), ("/b", "b")]
  other: List<Listed> = [("b", 1000, "{qs("6.2.0")}index.js")]
  var screen = Screen.after(
    [
      report_with(app_using(qs("6.1.0")) + package_in(qs("6.2.0"), 8300) + other, pages),
      report_with(app_using(qs("6.2.0"), 8300) + other, pages),
    ],
    120,
  )
  expect rows_shown(screen.press()) == ["+300 B qs/parse.js its own code"]
}

test "a package that gets a new importer still tells which copy below it is the old one" {
  (was, now) = (in_pnpm("url", "1.0.0"), in_pnpm("url", "2.0.0"))
  before: List<Listed> = [("app", 1000, "{was}a.js"), ("{was}a.js", 100, "{qs("6.1.0")}index.js")]
  after: List<Listed> = [
    ("app", 1000, "lib wrapper"),
    ("lib", 500, "{qs("5.0.0")}index.js"),
    ("wrapper", 50, "{now}a.js"),
    ("{now}a.js", 100, "{qs("6.2.0")}index.js"),
  ]
  expect rows_between(
    before + package_in(qs("6.1.0")),
    after + package_in(qs("5.0.0")) + package_in(qs("6.2.0")),
  ) == ["+10.5 kB app → lib saves 10.5 kB", "+50 B app → wrapper saves 10.2 kB"]
}

// ## Which version is the old one

test "new code that keeps the earlier version on the page is blamed, and the upgrade isn't" {
  first = components_using(in_pnpm("react", "18.2.0"), 70_000)
  rows: List<Text> = ["+70.3 kB src/app.js → src/widget.js saves 70.3 kB", react_grew]
  var screen = Screen.after([first, with_old_react_widget()], 120)
  expect has_line(screen.press(), ["▸ src/app.js", "171.8 kB", "+70.6 kB"])
  expect rows_shown(screen.press()) == rows

  upgraded = components_using(in_pnpm("react", "18.3.1"), 70_300)
  screen = Screen.after([first, upgraded, with_old_react_widget()], 120)
  expect rows_shown(screen.press("s")) == rows
}

test "so is old code that starts to import the earlier version" {
  first = components_using(in_pnpm("react", "18.2.0"), 70_000, [("src/widget.js", 100, "")])
  var screen = Screen.after([first, with_old_react_widget()], 120)
  expect rows_shown(screen.press())
    == ["+70.2 kB src/widget.js → react/index.js saves 70.2 kB", react_grew]
}

test "a new version's file isn't taken for one that an upgrade dropped" {
  expect rows_between(app_using(qs("6.1")), [
    ("app", 1000, "lib {qs("6.2")}index.js"),
    ("{qs("6.2")}index.js", 2000, ""),
    ("lib", 100, "{qs("5")}index.js"),
    ("{qs("5")}index.js", 10, "{qs("5")}parse.js"),
    ("{qs("5")}parse.js", 8000, "{qs("5")}utils.js"),
    ("{qs("5")}utils.js", 20_000, ""),
  ]) == ["+28.1 kB app → lib saves 28.1 kB", "-8.0 kB 1 module left the page"]
}

test "a version that one importer still uses is old, and the import that moved is blamed" {
  (was, now) = ("{qs("6.1")}index.js", "{qs("6.2")}index.js")
  expect rows_between(
    two_users(was, was) + package_in(qs("6.1")),
    two_users(now, was) + package_in(qs("6.1")) + package_in(qs("6.2"), 8300),
  ) == ["+10.3 kB a → qs/index.js saves 10.3 kB"]
}

test "two versions may become one, and one may become two, if their files are different" {
  (before, after) = each((("2", "3"), ("4", "4")), (("2", "2"), ("3", "4")))
  expect rows_between(dates_in(before.0, before.1), dates_in(after.0, after.1, 450))
    == ["+50 B date-fns/add.js its own code"]
}

test "a file that only the importer who moved used isn't matched with the second version's" {
  expect rows_between(dates_in("2", "2"), dates_in("3", "2", 450))
    == ["+450 B a → date-fns/add.js saves 450 B", "-400 B 1 module left the page"]
}

test "if importers of one file move to two versions, the second is new with all of its files" {
  index = ["6.1", "6.2", "6.3"].map(version => "{qs(version)}index.js")
  expect rows_between(
    two_users(index[0], index[0]) + package_in(qs("6.1")),
    two_users(index[1], index[2]) + package_in(qs("6.3")) + [(index[1], 2000, "")],
  ) == ["+10.0 kB b → qs/index.js saves 10.0 kB", "-8.0 kB 1 module left the page"]
}

test "a version that takes another's place is compared with that, and not with its namesake" {
  expect rows_between(two_copies("6.1", "6.2", 8000, 8300), two_copies("6.2", "6.3", 8300, 8350))
    == ["+300 B qs/parse.js its own code", "+50 B qs/parse.js its own code"]
}

test "an importer of two versions can move from both, while new code keeps one" {
  index = ["1", "2", "3", "4"].map(version => "{qs(version)}index.js")
  expect rows_between(
    [("app", 1000, "{index[0]} {index[1]}"), (index[0], 10, ""), (index[1], 20, "")],
    [
      ("app", 1000, "{index[2]} {index[3]} lib"),
      ("lib", 100, index[0]),
      (index[0], 10, ""),
      (index[2], 10, ""),
      (index[3], 20, ""),
    ],
  ) == ["+110 B app → lib saves 110 B"]
}

test "a version that no earlier importer uses is matched as any copy is" {
  (was, now) = ("{qs("1")}index.js", "{qs("9")}index.js")
  other: List<Listed> = [("{qs("5")}index.js", 70, "")]
  expect rows_between(
    two_users(was, other[0].0) + other + [(was, 1000, "")],
    two_users("", "{other[0].0} {now}") + other + [(now, 50_000, "")],
  ) == ["+49.0 kB qs/index.js its own code"]
}

test "versions go by their names if no file of the package has a new one" {
  (first, second) = ("{qs("6.1")}index.js", "{qs("6.2")}index.js")
  both = package_in(qs("6.1")) + package_in(qs("6.2"), 8300)
  users: List<Listed> = [
    ("app", 1000, "a b widget"),
    ("a", 100, second),
    ("b", 100, second),
    ("widget", 100, first),
  ]
  expect rows_between(two_users(first, second) + both, users + both)
    == ["+100 B app → widget saves 10.1 kB"]
}

test "an importer that goes from versions 1 and 2 to 2 and 3 still uses 2" {
  index = ["1", "2", "3"].map(version => "{qs(version)}index.js")
  expect rows_between(
    [("app", 1000, "{index[0]} {index[1]}"), (index[0], 1000, ""), (index[1], 2000, "")],
    [("app", 1000, "{index[1]} {index[2]}"), (index[1], 2000, ""), (index[2], 3500, "")],
  ) == ["+2.5 kB qs/index.js its own code"]
}

test "in a circle of packages, a version that its importer still uses stays old" {
  (first, second) = ("{qs("1")}index.js", "{qs("2")}index.js")
  (was, now) = ("{in_pnpm("url", "1")}index.js", "{in_pnpm("url", "2")}index.js")
  expect rows_between(
    [("app", 1000, first), (first, 10, was), (was, 500, first)],
    [("app", 1000, second), (second, 20, now), (first, 10, now), (now, 500, first)],
  ) == ["+20 B app → qs/index.js saves 530 B"]
}
