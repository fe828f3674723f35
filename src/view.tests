// The pages, the rows, the warnings and the main keys. screen_tests/ has the helpers, and a file
// for each other subject.
import random
import ./budgets { Budgets }
import ./bundles { store, store_json }
import ./model { Edge, report_of }
import ./names { awkward }
import ./sites
import ./screen_tests/reading { box_heights, box_lines, has_line, pages_shown, rows_shown }
import ./screen_tests/samples {
  expect_p17_is_selected, first_build, report_with, shop, with_lodash, with_moment,
}
import ./screen_tests/screens { Screen, down, home, up }

type Action = rebuild(List<Edge>, padding: u8) | event(u8) | move_down
type Actions = List<Action> where it.size <= 12

test "each page has a bar, a size and an allowance" {
  var screen = Screen.after([with_moment])
  shown = screen.press()
  expect has_line(shown, ["/account", "█·", "156.4 kB", "93.6 kB left"])
  expect has_line(shown, ["/checkout", "█▒", "239.5 kB", "19.5 kB over"])
}

test "it waits for the first report, and says what's wrong with it" {
  var screen = Screen.new()
  screen.app.miss("it's missing")
  shown = screen.press()
  expect shown.contains("Waiting") and shown.contains("Can't use the report: it's missing.")
}

test "a field that's null is named, with no advice" {
  (contents, field) = each(
    (`{"pages": null, "modules": []}`, "pages"),
    (
      `{"pages": [], "modules": [{"name": "a", "bytes": 1, "imports": null}]}`,
      "modules[0].imports",
    ),
  )
  var screen = Screen.after([contents.bytes], 120)
  expect screen.press().lines()[1] == "Can't use the report: \"{field}\": is null."
}

test "a budget that's null is no budget, and one with an exponent is refused" {
  contents = `
    {"pages": [{"name": "/", "entries": ["app"], "budget": null}],
    "modules": [{"name": "app", "bytes": 1000, "imports": []}]}
    `
  var screen = Screen.after([contents.bytes], 120)
  expect has_line(screen.press(), ["▸ /", "249.0 kB left"])

  screen.rebuild(contents.replace("null", "2.2e5"))
  expect screen.press().lines()[1]
    == `Keeping build 1. Can't use the report: "pages[0].budget": must be a whole number.`
}

test "the selection stays on its page when the one above it goes" {
  var screen = Screen.after([first_build])
  expect has_line(screen.press(down), ["▸ /account"])
  screen.rebuild(first_build.replace(`{"name": "/", "entries": ["src/pages/home.js"]},`, ""))
  expect has_line(screen.press(), ["▸ /account"]) and screen.press().contains("build 2")
}

test "a rebuild opens the page that grew, and names the import" {
  var screen = Screen.after([first_build, with_moment])
  shown = screen.press()
  expect has_line(shown, ["▸ /checkout", "█▓", "▓▒", "+73.7 kB", "19.5 kB over"])
  expect shown.contains("Why /checkout grew by 73.7 kB") and shown.contains("build 2 against 1")
  expect has_line(shown, ["▸", "+73.6 kB", "src/delivery.js → moment/moment.js", "saves 73.6 kB"])
  expect has_line(shown, ["+60 B", "src/delivery.js", "its own code"])
}

test "a lump with two imports is counted once, and neither is promised a saving" {
  var screen = Screen.after([with_moment, with_lodash])
  shown = screen.press()
  expect shown.contains("Why /search grew by 48.0 kB")
  expect has_line(shown, ["+71.5 kB", "src/filters.js → lodash/lodash.js", "saves 0 B"])
  expect has_line(shown, ["also by", "src/pages/search.js → lodash/lodash.js", "saves 0 B"])
  expect has_line(shown, ["-23.5 kB", "1 module left the page"])
  expect has_line(screen.press(up + up), ["+66.1 kB", "src/orders.js → src/spending.js"])
}

test "a page that shrinks, and one that's new, say so" {
  var screen = Screen.after([first_build, with_moment, first_build])
  expect screen.press().contains("Why /checkout shrank by 73.7 kB")
  screen.rebuild(first_build.replace(`"/account"`, `"/profile"`))
  expect screen.press().contains("/profile is a new page of 156.4 kB")
}

test "s brings back a lump from an earlier rebuild" {
  var screen = Screen.after([first_build, with_moment, with_lodash])
  expect not screen.press().contains("+73.7 kB")
  shown = screen.press("s")
  expect shown.contains("build 3 against 1") and has_line(shown, ["+73.6 kB", "moment/moment.js"])
  expect screen.press("s").contains("build 3 against 2")
}

test "s can be pressed before there's any report" {
  var screen = Screen.new(120)
  _ = screen.press("s")
  for bytes in [1000, 1200, 1500] { screen.rebuild(report_with([("app", bytes, "")])) }
  shown = screen.press()
  expect shown.lines()[0].ends_with("build 3 against 1")
  expect rows_shown(shown) == ["+500 B app its own code"]
}

test "i lists every import, as does a page that hasn't changed" {
  var screen = Screen.after([first_build, with_moment])
  expect has_line(screen.press("i"), ["src/layout.js → react-dom/index.js", "saves 134.3 kB"])
  expect screen.press("i").contains("Why /checkout grew")
  expect screen.press(up).contains("Every import of /account")
}

test "the selected import has its chain, its exact saving and what would go" {
  var screen = Screen.after([first_build, with_moment])
  shown = screen.press()
  expect box_lines(shown, "Chain") == [
    "/checkout",
    "→ src/pages/checkout.js",
    "→ src/cart.js",
    "→ src/delivery.js",
    "→ node_modules/moment/moment.js new",
  ]
  expect shown.contains("Saves 73,600 bytes in 4 modules.")
  expect shown.contains("19.5 kB over → 54.1 kB left")
  expect shown.contains("8.2 kB moment/locale/ru.js")

  resized = screen.press("\t{down}")
  expect box_lines(resized, "Chain").last() == "→ src/delivery.js"
    and resized.contains("was 2,100 bytes")
}

test "a shared import names the other way in, and what left the page is listed" {
  var screen = Screen.after([with_moment, with_lodash])
  expect screen.press().contains("Saves nothing by itself.")
  expect has_line(screen.press(), ["││src/pages/search.js."])
  expect screen.press("\t{down}").contains("││src/filters.js.")
  expect screen.press(down).contains("23.5 kB fuse.js/index.js")
}

test "a name can't send escape codes to the terminal" {
  var screen = Screen.after([first_build, with_moment.replace("moment.js", `\u001b[2J\n.js`)])
  expect screen.press().contains("moment/?[2J?.js") and not screen.press().contains("\x1b")
}

test "a screen of any size can be drawn" (columns: u8, rows: u8) {
  var screen = Screen.after([first_build, with_lodash], columns, rows)
  _ = screen.press()
  _ = screen.press("\t{down}i")
}

test "a narrow screen leaves out whole figures, and keeps the allowance" {
  for (columns, checkout) in [
    (50, "/checkout ▒ 239.5 kB +73.7 kB 19.5 kB over"),
    (40, "/checkout ▒ 239.5 kB 19.5 kB over"),
    (24, "/…ut 19.5 kB over"),
    (12, "over"),
  ] {
    var screen = Screen.after([first_build, with_moment], columns)
    expect pages_shown(screen.press())[2] == checkout
  }
}

// The longest allowance is that of /broke, and the pages have a scroll bar if `rows` isn't 24.
test "at every width, each page says whether it's over, and no figure is cut short" {
  pages = `
    {"name": "/a/page/with/a/very/long/name", "entries": ["app"], "budget": 999899},
    {"name": "/broke", "entries": ["app"], "budget": 0},
    {"name": "/exact", "entries": ["app"], "budget": 999900},
    {"name": "/roomy", "entries": ["app"], "budget": 1019400},
    {"name": "/void", "entries": [], "budget": 0}
    `
  allowances = [("1 B", "over"), ("999.9 kB", "over"), ("0 B", "left"), ("19.5 kB", "left")]
  var screen = Screen.new()
  for bytes in [0, 999_900] {
    modules = "[\{\"name\": \"app\", \"bytes\": {bytes}, \"imports\": []}]"
    screen.rebuild("\{\"pages\": [{pages}], \"modules\": {modules}}")
  }

  rows = each(12, 13, 24)
  for columns in 7..=120 {
    screen.session.resize((columns, rows))
    shown = pages_shown(screen.press())
    listed = if rows == 24 { 4 } else if rows == 12 and columns >= 80 { 1 } else { 2 }
    for at, (amount, word) in allowances.first_items(listed) {
      expect shown[at].ends_with(if columns >= 16 { "{amount} {word}" } else { word })

      // Only a name may be cut, and not at its end.
      (first, rest) = shown[at].cut(' ')
      is_name = first.starts_with("/") or first.starts_with("…")
      expect not (if is_name { rest else "" } else { shown[at] }).contains("…")
      expect first == "…" or not first.ends_with("…")
    }
  }
}

test "whatever is pressed or rebuilt, the row and the box below it agree" (actions: Actions) {
  var screen = Screen.new()
  _ = screen.press()
  for action in actions {
    match action {
      :rebuild(edges, padding) => screen.rebuild(report_of(edges, padding))
      :event(choice) => {
        events = screen.session.active_events()
        screen.session.send_event(events[choice % events.size])
      }
      :move_down => screen.session.send_keys("\t{down}")
    }

    _ = screen.press()
    analysis = screen.app.analysis else continue
    promised = match analysis.open.rows.get(analysis.selected_row) else continue {
      :culprit(culprit) => culprit.saving
      :candidate(_, saving) => saving
      :resized(_) | :dropped(_, _) | :bundler(_) => 0
    }

    expect promised == if analysis.detail is some(:only_way(_, saving, _, _)) { saving } else { 0 }
  }
}

// ## Generated sites

// Their sizes are all under 1 kB, so the screen has them to the byte.
test "the screen has the model's figures for each page, whatever was half-written since" (
  seed: u64,
) {
  builds = sites.builds(seed, 2)
  (before, after, next) = (builds[0], builds[1], builds[2].report())
  var screen = Screen.after([before.report(), after.report(), next[..next.size - 1]], 80, 300)
  _ = screen.press(home)
  for at, page in after.page_names() {
    shown = screen.press(if at == 0 { "" } else { down })
    bytes = after.bytes(after.modules_of(page))
    change = bytes - before.bytes(before.modules_of(page))
    left = (after.budget(page) else 250_000) - bytes
    figures = [
      "{bytes} B",
      if change == 0 { "" } else if change > 0 { "+{change} B" } else { "{change} B" },
      if left < 0 { "{-left} B over" } else { "{words.size(left)} left" },
    ]

    row = pages_shown(shown)[at]
    expect row.starts_with("{page} ")
      and row.ends_with(" {figures.filter(part => part != "").join(" ")}")

    var expected = List<Text>()
    for lump in after.lumps_since(before, page) {
      added = after.bytes(lump.modules)
      for position, line in lump.lines {
        lead = if position > 0 { "also by " } else if added > 0 { "+{added} B " } else { "" }
        expected.push(
          "{lead}{line.0} → {line.1} saves {after.bytes(after.lost_without(page, line))} B"
        )
      }
    }

    expect rows_shown(shown).first_items(expected.size) == expected
  }
}

// ## Budgets by name

test "a budget's unknown name is told while the latest build lacks it, and nothing else is wrong" {
  var screen = Screen.new(120, 40, Budgets.parse(["src/pay.js=1kB", "src/cart.js=9kB"]))
  var only_home = store()
  expect not screen.press().contains("No page")
  screen.rebuild(store_json)
  expect screen.press().lines()[1] == "No page is called src/cart.js."

  screen.rebuild(store_json[..500])
  expect screen.press().contains("Keeping build 1") and not screen.press().contains("No page")

  only_home.outputs["out/pay.js"].entry_point = none
  screen.rebuild(only_home.report())
  expect screen.press().lines()[1] == "No page is called src/pay.js."

  screen.rebuild(store_json.replace("src/home.js", "src/cart.js"))
  expect not screen.press().contains("No page") and not screen.press("s").contains("No page")
}

test "whatever the unknown name, it takes one line, and leaves a short pane its rows" (seed: u64) {
  var rng = random.new(seed)
  name = awkward(edit rng, max_pieces: 200)
  var screen = Screen.new(80, 12, Budgets.parse(["x{name}\n=1"]))
  for build in 1..=2 { screen.rebuild(shop(build)) }
  shown = screen.press()
  expect shown.lines()[1].starts_with("No page is called x") and box_heights(shown) == [3, 3, 3]
  expect_p17_is_selected(shown)
}
