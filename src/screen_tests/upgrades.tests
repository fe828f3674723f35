// Upgrades by pnpm, on a page that has one version of the package.
import ./reading { box_lines, has_line, rows_shown }
import ./samples {
  app_using, components_using, in_pnpm, metafile_with, package_in, qs, report_with,
}
import ./screens { Screen, down }

// The whole chain on one line, since a long name wraps in its box.
fn Screen.chain(edit self) -> Text {
  _ = @press("\t\t")
  box_lines(@press("z"), "Chain").join(" ")
}

test "an upgrade of React is its own code, and none of its 60 imports is blamed" {
  react = in_pnpm("react", "18.3.1")
  var screen = Screen.after(
    [components_using(in_pnpm("react", "18.2.0"), 70_000), components_using(react, 70_300)],
    120,
  )
  shown = screen.press()
  expect has_line(shown, ["▸ src/app.js", "101.5 kB", "+300 B"])
  expect rows_shown(shown) == ["+300 B react/cjs/react.js its own code"]
  expect shown.contains("It was 70,000 bytes, and is now 70,300 bytes.")
  expect screen.chain()
    == "src/app.js → src/app.js → src/c0.js → {react}index.js → {react}cjs/react.js"
}

test "a module that only the later version has is new, and one that it lacks has left" {
  var screen = Screen.after(
    [report_with(app_using(qs("6.1.0"))), report_with(app_using(qs("6.2.0"), 3000, "formats.js"))],
    120,
  )
  shown = screen.press()
  expect has_line(shown, ["▸ /", "6.0 kB", "-5.0 kB"])
  expect rows_shown(shown)
    == ["+3.0 kB qs/index.js → qs/formats.js saves 3.0 kB", "-8.0 kB 1 module left the page"]
  expect screen.chain() == "/ → app → {qs("6.2.0")}index.js → {qs("6.2.0")}formats.js new"
}

test "a new folder alone is a new build, in which the page hasn't changed" {
  (is_metafile, folder) = (each(false, true), qs("6.1.0_react@18.3.1"))
  var screen = Screen.after(
    [app_using(qs("6.1.0")), app_using(folder)].map(modules => {
      if is_metafile { metafile_with(modules) } else { report_with(modules) }
    }),
    120,
  )

  page = if is_metafile { "app" } else { "/" }
  shown = screen.press()
  expect shown.contains("build 2 against 1") and has_line(shown, ["▸ {page}", "11.0 kB"])
  expect shown.contains("Every import of {page}, by what it would save")
  expect has_line(screen.press("\t{down}"), ["▸ app → qs/index.js", "saves 10.0 kB"])
  expect box_lines(screen.press("\tz"), "Chain") == [page, "→ app", "→ {folder}index.js"]
}

test "a scoped package is known again, in a folder above the project" {
  var screen = Screen.after(
    [
      report_with(app_using("../../{in_pnpm("@tanstack/query-core", "5.1.0")}")),
      report_with(app_using("../../{in_pnpm("@tanstack/query-core", "5.2.0")}", 7000)),
    ],
    120,
  )
  expect rows_shown(screen.press()) == ["-1.0 kB @tanstack/query-core/parse.js its own code"]
}

test "s knows a package after two upgrades" {
  var screen = Screen.after(
    [
      report_with(app_using(qs("6.1.0"))),
      report_with(app_using(qs("6.2.0"), 8100)),
      report_with(app_using(qs("6.3.0"), 8300)),
    ],
    120,
  )
  expect rows_shown(screen.press()) == ["+200 B qs/parse.js its own code"]
  expect rows_shown(screen.press("s")) == ["+300 B qs/parse.js its own code"]
}

test "an upgrade gains a page only what its modules grew by" {
  pages: List<(Text, Text)> = [("/", "app"), ("/b", "b")]
  var screen = Screen.after(
    [
      report_with(app_using(qs("6.1.0")) + [("b", 1000, "")], pages),
      report_with(app_using(qs("6.2.0"), 8300) + [("b", 1000, "chart"), ("chart", 500, "")], pages),
    ],
    120,
  )
  shown = screen.press()
  expect has_line(shown, ["▸ /b", "+500 B"]) and has_line(shown, ["  / ", "11.3 kB", "+300 B"])
}

test "modules that move in any other way are new" {
  (from, to, name) = each(
    ("vendor/qs@6.1.0/", "vendor/qs@6.2.0/", "vendor/qs@6.2.0"),
    ("my_{qs("6.1.0")}", "my_{qs("6.2.0")}", "qs"),
    (qs("6.1.0"), in_pnpm("query-string", "9.0.0"), "query-string"),
  )
  var screen = Screen.after([report_with(app_using(from)), report_with(app_using(to))], 120)
  expect rows_shown(screen.press())
    == ["+10.0 kB app → {name}/index.js saves 10.0 kB", "-10.0 kB 2 modules left the page"]
}

test "a page in one of pnpm's folders goes by its whole name" {
  var screen = Screen.after(
    [qs("6.1.0"), qs("6.2.0")].map(folder => metafile_with(package_in(folder), "{folder}index.js")),
    120,
  )
  expect screen.press().contains("is a new page of 10.0 kB")
}
