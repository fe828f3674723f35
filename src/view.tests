// The pages, the rows, the warnings and the main keys. screen_tests/ has the helpers, and a file
// for each other subject.
import random
import ./budgets { Budgets }
import ./bundles { store, store_json }
import ./model { Edge, report_of }
import ./names { awkward }
import ./sites
import ./screen_tests/reading { box_heights, box_lines, has_line, pages_shown, rows_shown }
import ./screen_tests/samples {
  Listed, app_using, components_using, expect_p17_is_selected, first_build, in_pnpm, metafile_with,
  package_in, qs, react_in, report_with, shop, with_lodash, with_moment,
}
import ./screen_tests/screens { Screen, down, home, rows_between, up }

test "each page has a bar, a size and an allowance" {
  var screen = Screen.after([with_moment])
  shown = screen.press()
  expect has_line(shown, ["/account", "█·", "156.4 kB", "93.6 kB left"])
  expect has_line(shown, ["/checkout", "█▒", "239.5 kB", "19.5 kB over"])
}

test "it waits for the first report, and says what's wrong with it" {
  var screen = Screen.new()
  screen.app.miss("it's missing")
  shown = screen.press()
  expect shown.contains("Waiting") and shown.contains("Can't use the report: it's missing.")
}

test "a field that's null is named, with no advice" {
  (contents, field) = each(
    (`{"pages": null, "modules": []}`, "pages"),
    (
      `{"pages": [], "modules": [{"name": "a", "bytes": 1, "imports": null}]}`,
      "modules[0].imports",
    ),
  )
  var screen = Screen.after([contents.bytes], 120)
  expect screen.press().lines()[1] == "Can't use the report: \"{field}\": is null."
}

test "a budget that's null is no budget, and one with an exponent is refused" {
  contents = `
    {"pages": [{"name": "/", "entries": ["app"], "budget": null}],
    "modules": [{"name": "app", "bytes": 1000, "imports": []}]}
    `
  var screen = Screen.after([contents.bytes], 120)
  expect has_line(screen.press(), ["▸ /", "249.0 kB left"])

  screen.rebuild(contents.replace("null", "2.2e5"))
  expect screen.press().lines()[1]
    == `Keeping build 1. Can't use the report: "pages[0].budget": must be a whole number.`
}

test "the selection stays on its page when the one above it goes" {
  var screen = Screen.after([first_build])
  expect has_line(screen.press(down), ["▸ /account"])
  screen.rebuild(first_build.replace(`{"name": "/", "entries": ["src/pages/home.js"]},`, ""))
  expect has_line(screen.press(), ["▸ /account"]) and screen.press().contains("build 2")
}

test "a rebuild opens the page that grew, and names the import" {
  var screen = Screen.after([first_build, with_moment])
  shown = screen.press()
  expect has_line(shown, ["▸ /checkout", "█▓", "▓▒", "+73.7 kB", "19.5 kB over"])
  expect shown.contains("Why /checkout grew by 73.7 kB") and shown.contains("build 2 against 1")
  expect has_line(shown, ["▸", "+73.6 kB", "src/delivery.js → moment/moment.js", "saves 73.6 kB"])
  expect has_line(shown, ["+60 B", "src/delivery.js", "its own code"])
}

test "a lump with two imports is counted once, and neither is promised a saving" {
  var screen = Screen.after([with_moment, with_lodash])
  shown = screen.press()
  expect shown.contains("Why /search grew by 48.0 kB")
  expect has_line(shown, ["+71.5 kB", "src/filters.js → lodash/lodash.js", "saves 0 B"])
  expect has_line(shown, ["also by", "src/pages/search.js → lodash/lodash.js", "saves 0 B"])
  expect has_line(shown, ["-23.5 kB", "1 module left the page"])
  expect has_line(screen.press(up + up), ["+66.1 kB", "src/orders.js → src/spending.js"])
}

test "a page that shrinks, and one that's new, say so" {
  var screen = Screen.after([first_build, with_moment, first_build])
  expect screen.press().contains("Why /checkout shrank by 73.7 kB")
  screen.rebuild(first_build.replace(`"/account"`, `"/profile"`))
  expect screen.press().contains("/profile is a new page of 156.4 kB")
}

test "s brings back a lump from an earlier rebuild" {
  var screen = Screen.after([first_build, with_moment, with_lodash])
  expect not screen.press().contains("+73.7 kB")
  shown = screen.press("s")
  expect shown.contains("build 3 against 1") and has_line(shown, ["+73.6 kB", "moment/moment.js"])
  expect screen.press("s").contains("build 3 against 2")
}

test "s can be pressed before there's any report" {
  var screen = Screen.new(120)
  _ = screen.press("s")
  for bytes in [1000, 1200, 1500] { screen.rebuild(report_with([("app", bytes, "")])) }
  shown = screen.press()
  expect shown.lines()[0].ends_with("build 3 against 1")
  expect rows_shown(shown) == ["+500 B app its own code"]
}

test "i lists every import, as does a page that hasn't changed" {
  var screen = Screen.after([first_build, with_moment])
  expect has_line(screen.press("i"), ["src/layout.js → react-dom/index.js", "saves 134.3 kB"])
  expect screen.press("i").contains("Why /checkout grew")
  expect screen.press(up).contains("Every import of /account")
}

test "the selected import has its chain, its exact saving and what would go" {
  var screen = Screen.after([first_build, with_moment])
  shown = screen.press()
  expect box_lines(shown, "Chain") == [
    "/checkout",
    "→ src/pages/checkout.js",
    "→ src/cart.js",
    "→ src/delivery.js",
    "→ node_modules/moment/moment.js new",
  ]
  expect shown.contains("Saves 73,600 bytes in 4 modules.")
  expect shown.contains("19.5 kB over → 54.1 kB left")
  expect shown.contains("8.2 kB moment/locale/ru.js")

  resized = screen.press("\t{down}")
  expect box_lines(resized, "Chain").last() == "→ src/delivery.js"
    and resized.contains("was 2,100 bytes")
}

test "a shared import names the other way in, and what left the page is listed" {
  var screen = Screen.after([with_moment, with_lodash])
  expect screen.press().contains("Saves nothing by itself.")
  expect has_line(screen.press(), ["││src/pages/search.js."])
  expect screen.press("\t{down}").contains("││src/filters.js.")
  expect screen.press(down).contains("23.5 kB fuse.js/index.js")
}

test "a name can't send escape codes to the terminal" {
  var screen = Screen.after([first_build, with_moment.replace("moment.js", `\u001b[2J\n.js`)])
  expect screen.press().contains("moment/?[2J?.js") and not screen.press().contains("\x1b")
}

test "a screen of any size can be drawn" (columns: u8, rows: u8) {
  var screen = Screen.after([first_build, with_lodash], columns, rows)
  _ = screen.press()
  _ = screen.press("\t{down}i")
}

test "a narrow screen leaves out whole figures, and keeps the allowance" {
  for (columns, checkout) in [
    (50, "/checkout ▒ 239.5 kB +73.7 kB 19.5 kB over"),
    (40, "/checkout ▒ 239.5 kB 19.5 kB over"),
    (24, "/…ut 19.5 kB over"),
    (12, "over"),
  ] {
    var screen = Screen.after([first_build, with_moment], columns)
    expect pages_shown(screen.press())[2] == checkout
  }
}

// The longest allowance is that of /broke, and the pages have a scroll bar if `rows` isn't 24.
test "at every width, each page says whether it's over, and no figure is cut short" {
  pages = `
    {"name": "/a/page/with/a/very/long/name", "entries": ["app"], "budget": 999899},
    {"name": "/broke", "entries": ["app"], "budget": 0},
    {"name": "/exact", "entries": ["app"], "budget": 999900},
    {"name": "/roomy", "entries": ["app"], "budget": 1019400},
    {"name": "/void", "entries": [], "budget": 0}
    `
  allowances = [("1 B", "over"), ("999.9 kB", "over"), ("0 B", "left"), ("19.5 kB", "left")]
  var screen = Screen.new()
  for bytes in [0, 999_900] {
    modules = "[\{\"name\": \"app\", \"bytes\": {bytes}, \"imports\": []}]"
    screen.rebuild("\{\"pages\": [{pages}], \"modules\": {modules}}")
  }

  rows = each(12, 13, 24)
  for columns in 7..=120 {
    screen.session.resize((columns, rows))
    shown = pages_shown(screen.press())
    listed = if rows == 24 { 4 } else if rows == 12 and columns >= 80 { 1 } else { 2 }
    for at, (amount, word) in allowances.first_items(listed) {
      expect shown[at].ends_with(if columns >= 16 { "{amount} {word}" } else { word })

      // Only a name may be cut, and not at its end.
      (first, rest) = shown[at].cut(' ')
      is_name = first.starts_with("/") or first.starts_with("…")
      expect not (if is_name { rest else "" } else { shown[at] }).contains("…")
      expect first == "…" or not first.ends_with("…")
    }
  }
}

type Action = rebuild(List<Edge>, padding: u8) | event(u8) | move_down
type Actions = List<Action> where it.size <= 12

test "whatever is pressed or rebuilt, the row and the box below it agree" (actions: Actions) {
  var screen = Screen.new()
  _ = screen.press()
  for action in actions {
    match action {
      :rebuild(edges, padding) => screen.rebuild(report_of(edges, padding))
      :event(choice) => {
        events = screen.session.active_events()
        screen.session.send_event(events[choice % events.size])
      }
      :move_down => screen.session.send_keys("\t{down}")
    }

    _ = screen.press()
    analysis = screen.app.analysis else continue
    promised = match analysis.open.rows.get(analysis.selected_row) else continue {
      :culprit(culprit) => culprit.saving
      :candidate(_, saving) => saving
      :resized(_) | :dropped(_, _) | :bundler(_) => 0
    }

    expect promised == if analysis.detail is some(:only_way(_, saving, _, _)) { saving } else { 0 }
  }
}

// ## Generated sites

// Their sizes are all under 1 kB, so the screen has them to the byte.
test "the screen has the model's figures for each page, whatever was half-written since" (
  seed: u64,
) {
  builds = sites.builds(seed, 2)
  (before, after, next) = (builds[0], builds[1], builds[2].report())
  var screen = Screen.after([before.report(), after.report(), next[..next.size - 1]], 80, 300)
  _ = screen.press(home)
  for at, page in after.page_names() {
    shown = screen.press(if at == 0 { "" } else { down })
    bytes = after.bytes(after.modules_of(page))
    change = bytes - before.bytes(before.modules_of(page))
    left = (after.budget(page) else 250_000) - bytes
    figures = [
      "{bytes} B",
      if change == 0 { "" } else if change > 0 { "+{change} B" } else { "{change} B" },
      if left < 0 { "{-left} B over" } else { "{words.size(left)} left" },
    ]

    row = pages_shown(shown)[at]
    expect row.starts_with("{page} ")
      and row.ends_with(" {figures.filter(part => part != "").join(" ")}")

    var expected = List<Text>()
    for lump in after.lumps_since(before, page) {
      added = after.bytes(lump.modules)
      for position, line in lump.lines {
        lead = if position > 0 { "also by " } else if added > 0 { "+{added} B " } else { "" }
        expected.push(
          "{lead}{line.0} → {line.1} saves {after.bytes(after.lost_without(page, line))} B"
        )
      }
    }

    expect rows_shown(shown).first_items(expected.size) == expected
  }
}

// ## Budgets by name

test "a budget's unknown name is told while the latest build lacks it, and nothing else is wrong" {
  var screen = Screen.new(120, 40, Budgets.parse(["src/pay.js=1kB", "src/cart.js=9kB"]))
  var only_home = store()
  expect not screen.press().contains("No page")
  screen.rebuild(store_json)
  expect screen.press().lines()[1] == "No page is called src/cart.js."

  screen.rebuild(store_json[..500])
  expect screen.press().contains("Keeping build 1") and not screen.press().contains("No page")

  only_home.outputs["out/pay.js"].entry_point = none
  screen.rebuild(only_home.report())
  expect screen.press().lines()[1] == "No page is called src/pay.js."

  screen.rebuild(store_json.replace("src/home.js", "src/cart.js"))
  expect not screen.press().contains("No page") and not screen.press("s").contains("No page")
}

test "whatever the unknown name, it takes one line, and leaves a short pane its rows" (seed: u64) {
  var rng = random.new(seed)
  name = awkward(edit rng, max_pieces: 200)
  var screen = Screen.new(80, 12, Budgets.parse(["x{name}\n=1"]))
  for build in 1..=2 { screen.rebuild(shop(build)) }
  shown = screen.press()
  expect shown.lines()[1].starts_with("No page is called x") and box_heights(shown) == [3, 3, 3]
  expect_p17_is_selected(shown)
}

// ## Upgrades by pnpm

// The whole chain on one line, since a long name wraps in its box.
fn Screen.chain(edit self) -> Text {
  _ = @press("\t\t")
  box_lines(@press("z"), "Chain").join(" ")
}

test "an upgrade of React is its own code, and none of its 60 imports is blamed" {
  react = in_pnpm("react", "18.3.1")
  var screen = Screen.after(
    [components_using(in_pnpm("react", "18.2.0"), 70_000), components_using(react, 70_300)],
    120,
  )
  shown = screen.press()
  expect has_line(shown, ["▸ src/app.js", "101.5 kB", "+300 B"])
  expect rows_shown(shown) == ["+300 B react/cjs/react.js its own code"]
  expect shown.contains("It was 70,000 bytes, and is now 70,300 bytes.")
  expect screen.chain()
    == "src/app.js → src/app.js → src/c0.js → {react}index.js → {react}cjs/react.js"
}

test "a module that only the later version has is new, and one that it lacks has left" {
  var screen = Screen.after(
    [report_with(app_using(qs("6.1.0"))), report_with(app_using(qs("6.2.0"), 3000, "formats.js"))],
    120,
  )
  shown = screen.press()
  expect has_line(shown, ["▸ /", "6.0 kB", "-5.0 kB"])
  expect rows_shown(shown)
    == ["+3.0 kB qs/index.js → qs/formats.js saves 3.0 kB", "-8.0 kB 1 module left the page"]
  expect screen.chain() == "/ → app → {qs("6.2.0")}index.js → {qs("6.2.0")}formats.js new"
}

test "a new folder alone is a new build, in which the page hasn't changed" {
  (is_metafile, folder) = (each(false, true), qs("6.1.0_react@18.3.1"))
  var screen = Screen.after(
    [app_using(qs("6.1.0")), app_using(folder)].map(modules => {
      if is_metafile { metafile_with(modules) } else { report_with(modules) }
    }),
    120,
  )

  page = if is_metafile { "app" } else { "/" }
  shown = screen.press()
  expect shown.contains("build 2 against 1") and has_line(shown, ["▸ {page}", "11.0 kB"])
  expect shown.contains("Every import of {page}, by what it would save")
  expect has_line(screen.press("\t{down}"), ["▸ app → qs/index.js", "saves 10.0 kB"])
  expect box_lines(screen.press("\tz"), "Chain") == [page, "→ app", "→ {folder}index.js"]
}

test "a scoped package is known again, in a folder above the project" {
  var screen = Screen.after(
    [
      report_with(app_using("../../{in_pnpm("@tanstack/query-core", "5.1.0")}")),
      report_with(app_using("../../{in_pnpm("@tanstack/query-core", "5.2.0")}", 7000)),
    ],
    120,
  )
  expect rows_shown(screen.press()) == ["-1.0 kB @tanstack/query-core/parse.js its own code"]
}

test "s knows a package after two upgrades" {
  var screen = Screen.after(
    [
      report_with(app_using(qs("6.1.0"))),
      report_with(app_using(qs("6.2.0"), 8100)),
      report_with(app_using(qs("6.3.0"), 8300)),
    ],
    120,
  )
  expect rows_shown(screen.press()) == ["+200 B qs/parse.js its own code"]
  expect rows_shown(screen.press("s")) == ["+300 B qs/parse.js its own code"]
}

test "an upgrade gains a page only what its modules grew by" {
  pages: List<(Text, Text)> = [("/", "app"), ("/b", "b")]
  var screen = Screen.after(
    [
      report_with(app_using(qs("6.1.0")) + [("b", 1000, "")], pages),
      report_with(app_using(qs("6.2.0"), 8300) + [("b", 1000, "chart"), ("chart", 500, "")], pages),
    ],
    120,
  )
  shown = screen.press()
  expect has_line(shown, ["▸ /b", "+500 B"]) and has_line(shown, ["  / ", "11.3 kB", "+300 B"])
}

test "modules that move in any other way are new" {
  (from, to, name) = each(
    ("vendor/qs@6.1.0/", "vendor/qs@6.2.0/", "vendor/qs@6.2.0"),
    ("my_{qs("6.1.0")}", "my_{qs("6.2.0")}", "qs"),
    (qs("6.1.0"), in_pnpm("query-string", "9.0.0"), "query-string"),
  )
  var screen = Screen.after([report_with(app_using(from)), report_with(app_using(to))], 120)
  expect rows_shown(screen.press())
    == ["+10.0 kB app → {name}/index.js saves 10.0 kB", "-10.0 kB 2 modules left the page"]
}

test "a page in one of pnpm's folders goes by its whole name" {
  var screen = Screen.after(
    [qs("6.1.0"), qs("6.2.0")].map(folder => metafile_with(package_in(folder), "{folder}index.js")),
    120,
  )
  expect screen.press().contains("is a new page of 10.0 kB")
}

// ## Several copies of a package

// `app` and `lib` each import a version of qs.
fn two_copies(
  own: Str,
  other: Str,
  own_bytes: Int = 8000,
  other_bytes: Int = 8000,
) -> List<Listed> {
  users: List<Listed> = [
    ("app", 1000, "lib {qs(own)}index.js"),
    ("lib", 500, "{qs(other)}index.js"),
  ]
  users + package_in(qs(own), own_bytes) + package_in(qs(other), other_bytes)
}

test "a second copy is pinned on the import that brought it in, even during an upgrade" {
  (one, two) = (app_using(qs("6.1.0")), two_copies(each("6.1.0", "6.2.0"), each("5.0.0", "7.0.0")))
  expect rows_between(one, two) == ["+10.5 kB app → lib saves 10.5 kB"]
  expect rows_between(two, one) == ["-10.5 kB 3 modules left the page"]
}

test "if just one of a package's two users is upgraded, the page gains a copy" {
  users: List<Listed> = [
    ("app", 1000, "lib {qs("6.1.0")}index.js"),
    ("lib", 500, "{qs("6.1.0")}index.js"),
  ]
  expect rows_between(users + package_in(qs("6.1.0")), two_copies("6.1.0", "6.2.0"))
    == ["+10.0 kB lib → qs/index.js saves 10.0 kB"]
}

test "two copies that are both upgraded are each compared with their own earlier version" {
  before = two_copies("9.0.0", "8.1.0", 8000, 3000)
  expect rows_between(before, two_copies("10.0.0", "8.2.0", 8300, 3020))
    == ["+300 B qs/parse.js its own code", "+20 B qs/parse.js its own code"]
}

test "a page that catches up with another's version has only been upgraded" {
  pages: List<(Text, Text)> = [("/", "app"), ("/b", "b")]
  other: List<Listed> = [("b", 1000, "{qs("6.2.0")}index.js")]
  var screen = Screen.after(
    [
      report_with(app_using(qs("6.1.0")) + package_in(qs("6.2.0"), 8300) + other, pages),
      report_with(app_using(qs("6.2.0"), 8300) + other, pages),
    ],
    120,
  )
  expect rows_shown(screen.press()) == ["+300 B qs/parse.js its own code"]
}

test "a package that gets a new importer still tells which copy below it is the old one" {
  (was, now) = (in_pnpm("url", "1.0.0"), in_pnpm("url", "2.0.0"))
  before: List<Listed> = [("app", 1000, "{was}a.js"), ("{was}a.js", 100, "{qs("6.1.0")}index.js")]
  after: List<Listed> = [
    ("app", 1000, "lib wrapper"),
    ("lib", 500, "{qs("5.0.0")}index.js"),
    ("wrapper", 50, "{now}a.js"),
    ("{now}a.js", 100, "{qs("6.2.0")}index.js"),
  ]
  expect rows_between(
    before + package_in(qs("6.1.0")),
    after + package_in(qs("5.0.0")) + package_in(qs("6.2.0")),
  ) == ["+10.5 kB app → lib saves 10.5 kB", "+50 B app → wrapper saves 10.2 kB"]
}

// ## Which version is the old one

fn with_old_react_widget() -> List<u8> {
  react = in_pnpm("react", "18.2.0")
  widget: List<Listed> = [("src/widget.js", 100, "{react}index.js")]
  components_using(in_pnpm("react", "18.3.1"), 70_300, widget + react_in(react, 70_000))
}

const react_grew = "+300 B react/cjs/react.js its own code"

test "new code that keeps the earlier version on the page is blamed, and the upgrade isn't" {
  first = components_using(in_pnpm("react", "18.2.0"), 70_000)
  rows: List<Text> = ["+70.3 kB src/app.js → src/widget.js saves 70.3 kB", react_grew]
  var screen = Screen.after([first, with_old_react_widget()], 120)
  expect has_line(screen.press(), ["▸ src/app.js", "171.8 kB", "+70.6 kB"])
  expect rows_shown(screen.press()) == rows

  upgraded = components_using(in_pnpm("react", "18.3.1"), 70_300)
  screen = Screen.after([first, upgraded, with_old_react_widget()], 120)
  expect rows_shown(screen.press("s")) == rows
}

test "so is old code that starts to import the earlier version" {
  first = components_using(in_pnpm("react", "18.2.0"), 70_000, [("src/widget.js", 100, "")])
  var screen = Screen.after([first, with_old_react_widget()], 120)
  expect rows_shown(screen.press())
    == ["+70.2 kB src/widget.js → react/index.js saves 70.2 kB", react_grew]
}

test "a new version's file isn't taken for one that an upgrade dropped" {
  expect rows_between(app_using(qs("6.1")), [
    ("app", 1000, "lib {qs("6.2")}index.js"),
    ("{qs("6.2")}index.js", 2000, ""),
    ("lib", 100, "{qs("5")}index.js"),
    ("{qs("5")}index.js", 10, "{qs("5")}parse.js"),
    ("{qs("5")}parse.js", 8000, "{qs("5")}utils.js"),
    ("{qs("5")}utils.js", 20_000, ""),
  ]) == ["+28.1 kB app → lib saves 28.1 kB", "-8.0 kB 1 module left the page"]
}

// The app imports `a` and `b`, which import these.
fn two_users(by_a: Str, by_b: Str) -> List<Listed> {
  [("app", 1000, "a b"), ("a", 100, by_a), ("b", 100, by_b)]
}

test "a version that one importer still uses is old, and the import that moved is blamed" {
  (was, now) = ("{qs("6.1")}index.js", "{qs("6.2")}index.js")
  expect rows_between(
    two_users(was, was) + package_in(qs("6.1")),
    two_users(now, was) + package_in(qs("6.1")) + package_in(qs("6.2"), 8300),
  ) == ["+10.3 kB a → qs/index.js saves 10.3 kB"]
}

fn dates(version: Str, file: Str) -> Text { "{in_pnpm("date-fns", version)}{file}.js" }

// `a` uses add.js and `b` uses sub.js, in these versions.
fn dates_in(of_a: Str, of_b: Str, add_bytes: Int = 400) -> List<Listed> {
  (add, sub) = (dates(of_a, "add"), dates(of_b, "sub"))
  two_users(add, sub) + [(add, add_bytes, ""), (sub, 600, "")]
}

test "two versions may become one, and one may become two, if their files are different" {
  (before, after) = each((("2", "3"), ("4", "4")), (("2", "2"), ("3", "4")))
  expect rows_between(dates_in(before.0, before.1), dates_in(after.0, after.1, 450))
    == ["+50 B date-fns/add.js its own code"]
}

test "a file that only the importer who moved used isn't matched with the second version's" {
  expect rows_between(dates_in("2", "2"), dates_in("3", "2", 450))
    == ["+450 B a → date-fns/add.js saves 450 B", "-400 B 1 module left the page"]
}

test "if importers of one file move to two versions, the second is new with all of its files" {
  index = ["6.1", "6.2", "6.3"].map(version => "{qs(version)}index.js")
  expect rows_between(
    two_users(index[0], index[0]) + package_in(qs("6.1")),
    two_users(index[1], index[2]) + package_in(qs("6.3")) + [(index[1], 2000, "")],
  ) == ["+10.0 kB b → qs/index.js saves 10.0 kB", "-8.0 kB 1 module left the page"]
}

test "a version that takes another's place is compared with that, and not with its namesake" {
  expect rows_between(two_copies("6.1", "6.2", 8000, 8300), two_copies("6.2", "6.3", 8300, 8350))
    == ["+300 B qs/parse.js its own code", "+50 B qs/parse.js its own code"]
}

test "an importer of two versions can move from both, while new code keeps one" {
  index = ["1", "2", "3", "4"].map(version => "{qs(version)}index.js")
  expect rows_between(
    [("app", 1000, "{index[0]} {index[1]}"), (index[0], 10, ""), (index[1], 20, "")],
    [
      ("app", 1000, "{index[2]} {index[3]} lib"),
      ("lib", 100, index[0]),
      (index[0], 10, ""),
      (index[2], 10, ""),
      (index[3], 20, ""),
    ],
  ) == ["+110 B app → lib saves 110 B"]
}

test "a version that no earlier importer uses is matched as any copy is" {
  (was, now) = ("{qs("1")}index.js", "{qs("9")}index.js")
  other: List<Listed> = [("{qs("5")}index.js", 70, "")]
  expect rows_between(
    two_users(was, other[0].0) + other + [(was, 1000, "")],
    two_users("", "{other[0].0} {now}") + other + [(now, 50_000, "")],
  ) == ["+49.0 kB qs/index.js its own code"]
}

test "versions go by their names if no file of the package has a new one" {
  (first, second) = ("{qs("6.1")}index.js", "{qs("6.2")}index.js")
  both = package_in(qs("6.1")) + package_in(qs("6.2"), 8300)
  users: List<Listed> = [
    ("app", 1000, "a b widget"),
    ("a", 100, second),
    ("b", 100, second),
    ("widget", 100, first),
  ]
  expect rows_between(two_users(first, second) + both, users + both)
    == ["+100 B app → widget saves 10.1 kB"]
}

test "an importer that goes from versions 1 and 2 to 2 and 3 still uses 2" {
  index = ["1", "2", "3"].map(version => "{qs(version)}index.js")
  expect rows_between(
    [("app", 1000, "{index[0]} {index[1]}"), (index[0], 1000, ""), (index[1], 2000, "")],
    [("app", 1000, "{index[1]} {index[2]}"), (index[1], 2000, ""), (index[2], 3500, "")],
  ) == ["+2.5 kB qs/index.js its own code"]
}

test "in a circle of packages, a version that its importer still uses stays old" {
  (first, second) = ("{qs("1")}index.js", "{qs("2")}index.js")
  (was, now) = ("{in_pnpm("url", "1")}index.js", "{in_pnpm("url", "2")}index.js")
  expect rows_between(
    [("app", 1000, first), (first, 10, was), (was, 500, first)],
    [("app", 1000, second), (second, 20, now), (first, 10, now), (now, 500, first)],
  ) == ["+20 B app → qs/index.js saves 530 B"]
}
