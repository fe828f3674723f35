// What the screen shows of esbuild's metafiles.
import ../bundles { Bundle, Link, Output, store, store_json }
import ./reading { box_lines, has_line, pages_shown, rows_shown, titles }
import ./samples { Listed, in_pnpm, names_in, report_with }
import ./screens { Screen, down, expect_row_and_boxes, shift_tab, up }

const leaflet = "node_modules/leaflet/leaflet.css"

// `kind` is that of the import in the inputs.
fn with_eager_chart(kind: Str = "import-statement") -> List<u8> {
  var bundle = store()
  bundle.inputs["src/pay.js"].imports[1].kind = kind
  _ = bundle.outputs.swap_remove("out/chart.js")
  _ = bundle.outputs["out/pay.js"].imports.pop()
  bundle.hold("out/pay.js", "src/chart.js", 1000)
  bundle.hold("out/pay.js", "node_modules/d3/d3.js", 80_000)
  bundle.outputs["out/pay.js"].bytes = 85_200
  bundle.report()
}

// The page's styles list src/print.css twice, with 400 and 600 bytes.
fn with_print_styles(file_bytes: Int) -> List<u8> {
  var bundle = Bundle { inputs: Map(), outputs: Map() }
  bundle.list("src/app.js", ["src/print.css"])
  bundle.list("src/print.css")
  bundle.outputs["out.js"] = Output { bytes: 0, entry_point: "src/app.js", css_bundle: "out.css" }
  bundle.hold("out.js", "src/app.js", 1000)
  bundle.hold("out.css", "src/print.css", 400)
  bundle.hold("out.css", "AGAIN", 600)
  bundle.outputs["out.css"].bytes = file_bytes
  bundle.report().replace("AGAIN", "src/print.css")
}

// The page loads a map lazily. That imports the first `imported_count` of these style sheets, which
// are all in the page's own file of styles.
fn lazy_map(styles: [Listed], imported_count: Size = 1) -> List<u8> {
  var bundle = Bundle { inputs: Map(), outputs: Map() }
  bundle.inputs["src/app.js"] = bundles.Input {
    imports: [Link { path: "src/map.js", kind: "dynamic-import" }],
  }

  bundle.list("src/map.js", styles.first_items(imported_count).map(listed => listed.0))
  bundle.outputs["map.js"] = Output { bytes: 0, entry_point: "src/map.js" }
  bundle.outputs["app.js"] = Output {
    bytes: 0,
    entry_point: "src/app.js",
    css_bundle: if styles.is_empty() { none } else { "app.css" },
    imports: [Link { path: "map.js", kind: "dynamic-import" }],
  }

  bundle.hold("app.js", "src/app.js", 1000)
  bundle.hold("map.js", "src/map.js", 3000)
  for (name, bytes, imported) in styles {
    bundle.list(name, names_in(imported))
    bundle.hold("app.css", name, bytes)
  }

  bundle.report()
}

fn with_leaflet() -> List<u8> {
  lazy_map([("src/map.css", 200, leaflet), (leaflet, 60_000, "")])
}

// ## Pages, sizes and refusals

test "a metafile's pages have the bytes of their files, and the bundler's are in no saving" {
  var screen = Screen.after([store_json], 120, 40)
  shown = screen.press()
  expect pages_shown(shown).size == 2
  expect has_line(shown, ["▸ src/home.js", "55.3 kB", "194.7 kB left"])
  expect has_line(shown, ["src/pay.js", "54.3 kB"])
  expect has_line(shown, ["▸ src/home.js → src/home.js"])
  expect shown.contains("Saves 55,000 bytes in 4 modules.")

  styles = screen.press("\t{down}{down}")
  expect has_line(styles, ["▸ src/home.js → src/home.css"])
  expect styles.contains("Saves 3,000 bytes in 2 modules.")
  expect rows_shown(screen.press("{shift_tab}{down}"))
    == ["src/pay.js → src/pay.js saves 54.0 kB", "src/pay.js → src/shell.js saves 50.0 kB"]
}

test "code that stops being lazy is pinned on its import, and the bundler's change comes last" {
  var screen = Screen.after(
    [store().report(), with_eager_chart(each("import-statement", "dynamic-import"))],
    120,
    40,
  )
  shown = screen.press()
  expect has_line(shown, ["▸ src/pay.js", "135.4 kB", "+81.1 kB"])
  expect rows_shown(shown)
    == ["+81.0 kB src/pay.js → src/chart.js saves 81.0 kB", "+100 B the bundler's own code"]
  expect box_lines(shown, "Without this import").first_items(2)
    == ["Saves 81,000 bytes in 2 modules.", "114.6 kB left → 195.6 kB left"]

  last = screen.press("\t{down}\t")
  expect titles(last)[2..] == ["The bundler's own code"]
  expect box_lines(last, "The bundler's") == ["It was 300 bytes, and is now 400 bytes."]
  expect screen.session.focused_name() == "outcome"
  expect titles(screen.press("z")) == ["The bundler's own code"]
}

test "a short pane shows the bundler's row and its box" {
  var screen = Screen.after([store().report(), with_eager_chart()], 120, 40)
  screen.session.resize((80, 12))
  _ = screen.press()
  expect_row_and_boxes(screen.press("\t{down}"), screen.at_full_height(80))
}

test "what left a page has the sizes that it had there, and the bundler's row is after it" {
  var without_home = store()
  _ = without_home.outputs.swap_remove("out/home.js")
  var screen = Screen.after([with_eager_chart(), without_home.report()], 120, 40)
  shown = screen.press()
  expect rows_shown(shown) == ["-81.0 kB 2 modules left the page", "-100 B the bundler's own code"]
  expect box_lines(shown, "No longer downloaded") == ["80.0 kB d3/d3.js", "1.0 kB src/chart.js"]
}

test "a new page had none of the bundler's code" {
  var before = store()
  _ = before.outputs.swap_remove("out/pay.js")
  var screen = Screen.after([before.report(), store().report()], 120, 40)
  shown = screen.press("\t{down}")
  expect shown.contains("src/pay.js is a new page of 54.3 kB")
  expect rows_shown(shown)
    == ["+54.0 kB src/pay.js → src/pay.js saves 54.0 kB", "+300 B the bundler's own code"]
  expect shown.contains("It was 0 bytes, and is now 300 bytes.")
}

test "code that's imported both ways is pinned on the import that isn't lazy" {
  var bundle = store()
  bundle.list("src/sum.js", ["src/chart.js"])
  bundle.inputs["src/pay.js"].imports.push(Link { path: "src/sum.js" })
  bundle.hold("out/pay.js", "src/sum.js", 500)
  bundle.hold("out/two.js", "src/chart.js", 1000)
  bundle.hold("out/two.js", "node_modules/d3/d3.js", 80_000)
  bundle.outputs["out/chart.js"] = Output { bytes: 100, entry_point: "src/chart.js" }
  for file in ["out/pay.js", "out/chart.js"] {
    bundle.outputs[file].imports.push(Link { path: "out/two.js" })
  }

  var screen = Screen.after([store().report(), bundle.report()], 120, 40)
  shown = screen.press()
  expect has_line(shown, ["▸ src/pay.js", "135.8 kB"])
  expect rows_shown(shown) == ["+81.5 kB src/pay.js → src/sum.js saves 81.5 kB"]
  expect shown.contains("Saves 81,500 bytes in 3 modules.")
}

test "a module has its own size on each page, and bytes that it gains there are its own code" {
  var bundle = bundles.two_users(), screen = Screen.after([bundle.report()], 120, 40)
  expect rows_shown(screen.press()).has("lib/index.js → lib/wait.js saves 700 B")
  expect rows_shown(screen.press(down)).has("lib/index.js → lib/wait.js saves 300 B")

  _ = screen.press(up)
  bundle.hold("out/a.js", "lib/merge.js", 9000)
  screen.rebuild(bundle.report())
  shown = screen.press()
  expect rows_shown(shown) == ["+9.0 kB lib/merge.js its own code"]
  expect box_lines(shown, "Chain") == ["a.js", "→ a.js", "→ lib/index.js", "→ lib/merge.js"]
  expect screen.press(down).contains("Every import of b.js")
}

test "code that nothing imports is pinned on each page that has it" {
  var bundle = store()
  bundle.list("src/shim.js")
  bundle.hold("out/chunk.js", "src/shim.js", 600)
  var screen = Screen.after([store().report(), bundle.report()], 120, 40)
  for (keys, page, size) in [("", "src/home.js", "55.9 kB"), (down, "src/pay.js", "54.9 kB")] {
    shown = screen.press(keys)
    expect has_line(shown, ["▸ {page}", size])
    expect rows_shown(shown) == ["+600 B (indirect) → src/shim.js saves 600 B"]
  }
}

test "an input that an output lists twice has the bytes of both" {
  var screen = Screen.after([with_print_styles(1000)], 120)
  shown = screen.press()
  expect has_line(shown, ["▸ src/app.js", "2.0 kB"])
  expect rows_shown(shown).has("src/app.js → src/print.css saves 1.0 kB")

  screen.rebuild(with_print_styles(999))
  expect screen.press().contains("the modules add up to more than the bytes of out.css.")
}

test "renamed outputs and more lazy code are no new build, and nor is a broken metafile" {
  var screen = Screen.after([store().report()], 120, 40), lazier = store()
  first = screen.press()
  lazier.hold("out/chart.js", "node_modules/d3/d3.js", 85_000)
  screen.rebuild(lazier.report().replace("out/", "out/4f2a-"))
  expect screen.press() == first and first.lines()[0].ends_with("build 1")

  var no_chunk = store(), no_shell = store(), overfull = store()
  _ = no_chunk.outputs.swap_remove("out/chunk.js")
  _ = no_shell.inputs.swap_remove("src/shell.js")
  overfull.outputs["out/chunk.js"].bytes = 49_999
  for (contents, reason) in [
    (copy store_json[..500], "it's half-written, or isn't JSON"),
    (no_chunk.report(), "it doesn't list out/chunk.js, which out/home.js imports"),
    (no_shell.report(), "it doesn't list src/shell.js, which out/chunk.js names"),
    (overfull.report(), "the modules add up to more than the bytes of out/chunk.js"),
  ] {
    screen.rebuild(contents)
    shown = screen.press()
    expect shown.lines()[1] == "Keeping build 1. Can't use the report: {reason}."
    expect pages_shown(shown) == pages_shown(first)
  }
}

test "pages and modules are matched by name when the format changes" {
  listed = report_with(
    [("src/pay.js", 4000, "src/shell.js"), ("src/shell.js", 49_000, "")],
    pages: [("src/pay.js", "src/pay.js")],
  )
  var screen = Screen.after([listed, store_json], 80, 40)
  expect rows_shown(screen.press(down))
    == ["+1.0 kB src/shell.js its own code", "+300 B the bundler's own code"]
  screen.rebuild(listed)
  expect rows_shown(screen.press())
    == ["-1.0 kB src/shell.js its own code", "-300 B the bundler's own code"]
}

// ## The styles of lazy code

test "a lazy module's styles are one indirect lump, whose chain starts with the page" {
  var screen = Screen.after([lazy_map([]), with_leaflet()], 120, 40)
  shown = screen.press()
  expect rows_shown(shown) == ["+60.2 kB (indirect) → src/map.css saves 60.2 kB"]
  expect box_lines(shown, "Chain") == ["src/app.js", "→ src/map.css new"]
  expect rows_shown(screen.press("i")) == [
    "(indirect) → src/map.css saves 60.2 kB",
    "src/map.css → leaflet/leaflet.css saves 60.0 kB",
    "src/app.js → src/app.js saves 1.0 kB",
  ]
}

test "a new import in a lazy module's styles is blamed, with what it would save" {
  var screen = Screen.after([lazy_map([("src/map.css", 200, "")]), with_leaflet()], 120, 40)
  expect rows_shown(screen.press()) == ["+60.0 kB src/map.css → leaflet/leaflet.css saves 60.0 kB"]
}

test "of styles that import each other, the first by name is the entry" {
  circle = lazy_map([
    ("src/c.css", 500, "src/b.css src/a.css"),
    ("src/b.css", 300, "src/c.css"),
    ("src/a.css", 100, ""),
  ])
  var screen = Screen.after([lazy_map([]), circle], 120, 40)
  expect rows_shown(screen.press()) == ["+900 B (indirect) → src/b.css saves 900 B"]
}

test "what two indirect entries share is one lump, which names them both" {
  styles: List<Listed> = [
    ("src/a.css", 200, "src/base.css"),
    ("src/b.css", 300, "src/base.css"),
    ("src/base.css", 5000, ""),
  ]
  var screen = Screen.after([lazy_map([]), lazy_map(styles, imported_count: 2)], 120)
  shown = screen.press()
  expect box_lines(shown, "Shared lump").first() == "5.0 kB in 1 module"
  expect rows_shown(shown) == [
    "+5.0 kB (indirect) → src/a.css saves 200 B",
    "also by (indirect) → src/b.css saves 300 B",
    "+300 B (indirect) → src/b.css saves 300 B",
    "+200 B (indirect) → src/a.css saves 200 B",
  ]
}

test "an indirect entry that pnpm upgrades is old code" {
  var screen = Screen.new(120, 24)
  for (version, bytes) in [("1.8", 60_000), ("1.9", 61_000)] {
    screen.rebuild(lazy_map([("{in_pnpm("leaflet", version)}leaflet.css", bytes, "")]))
  }

  expect rows_shown(screen.press()) == ["+1.0 kB leaflet/leaflet.css its own code"]
}
