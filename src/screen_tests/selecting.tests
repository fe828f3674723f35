// Which page a new build or `s` selects.
import ../bundles { Bundle, Output, store, store_json }
import ../sites { Site }
import ./reading { has_line, rows_shown, selection }
import ./screens { Screen, down, end }

// Each of 30 pages uses 14 of a library's 640 modules, except that the last uses `last_uses`.
fn library_users(last_uses: Size) -> List<u8> {
  index = "node_modules/lodash-es/lodash.js"
  parts = List.filled_by(640, at => "node_modules/lodash-es/f{at.zero_pad(3)}.js")
  var bundle = Bundle { inputs: Map(), outputs: Map() }
  bundle.list(index, parts)
  for name in parts { bundle.list(name) }
  for number in 0..30 {
    (page, file) = ("src/p{number.zero_pad(2)}.js", "out/{number}.js")
    bundle.list(page, [index])
    bundle.outputs[file] = Output { bytes: 20, entry_point: page }
    bundle.hold(file, page, 240_000)
    for name in parts.first_items(if number == 29 { last_uses } else { 14 }) {
      bundle.hold(file, name, 150)
    }
  }

  bundle.report()
}

// Each page has an entry of its own, which is named as the page is, without the slash.
fn three_pages() -> Site {
  var site = Site { pages: [], modules: [] }
  for entry in ["a", "b", "c"] { site.add_page(entry, 1000) }
  site
}

fn Site.add_page(edit self, entry: Str, bytes: Int) {
  @pages.push(sites.Page { name: "/{entry}", entries: [entry], budget: none })
  @modules.push(sites.Module { name: entry, bytes, imports: [] })
}

fn Site.grow(edit self, name: Str, bytes: Int) {
  edit listed = @modules.first_where(listed => listed.name == name) else panic("{name} is missing")
  listed.bytes += bytes
}

// The entry now imports a new module, and nothing else.
fn Site.import_new(edit self, entry: Str, name: Str, bytes: Int) {
  @modules.push(sites.Module { name, bytes, imports: [] })
  for edit listed in @modules {
    if listed.name == entry { listed.imports = [name] }
  }
}

// Returns the selected page's row once this build is shown.
fn Screen.page_after(edit self, site: Site) -> Text {
  @rebuild(site.report())
  selection(@press())[0]
}

test "a page that goes over by using more of a library is selected, and on the screen" {
  (columns, rows) = each((100, 24), (80, 12))
  var screen = Screen.after([library_users(14)], columns, rows)
  expect has_line(screen.press(), ["▸ src/p00.js", "242.1 kB"])

  screen.rebuild(library_users(120))
  shown = screen.press()
  expect has_line(shown, ["▸ src/p29.js", "258.0 kB", "+15.9 kB", "8.0 kB over"])
  expect has_line(shown, ["▸", "+150 B", "lodash-es/f014.js", "its own code"])
}

test "a page that has just gone over is selected before a larger new one, but only then" {
  var site = three_pages()
  site.pages[2].budget = 1000
  var screen = Screen.new(100, 24)
  expect screen.page_after(site).contains("▸ /a")
  site.grow("c", 1)
  site.add_page("d", 90_000)
  expect has_line(screen.page_after(site), ["▸ /c", "1 B over"])

  site.grow("c", 1)
  site.grow("b", 50)
  expect screen.page_after(site).contains("▸ /b")
  expect has_line(screen.press("s"), ["▸ /c", "+2 B", "2 B over"])
  expect has_line(screen.press("s"), ["▸ /b"])
}

test "a page's own code counts as a new module does, and a tie stays or goes by name" {
  (bytes, keys, selected) = each((600, "", "▸ /c"), (500, "", "▸ /b"), (500, end, "▸ /c"))
  var site = three_pages(), screen = Screen.new(100, 24)
  expect screen.page_after(site).contains("▸ /a")
  _ = screen.press(keys)
  site.import_new("b", "library", 500)
  site.grow("c", bytes)
  expect screen.page_after(site).contains(selected)
}

test "what left a page isn't taken off its gain" {
  var site = three_pages()
  site.import_new("b", "large", 70_000)
  var screen = Screen.new(100, 24)
  expect screen.page_after(site).contains("▸ /a")
  site.import_new("b", "smaller", 60_000)
  site.grow("c", 5000)
  expect has_line(screen.page_after(site), ["▸ /b", "-10.0 kB"])
}

test "the selection stays when all pages grow alike, one shrinks, or one's budget is cut" {
  var site = three_pages()
  for edit entry in site.modules { entry.imports.push("shell") }
  site.modules.push(sites.Module { name: "shell", bytes: 5000, imports: [] })
  var screen = Screen.new(100, 24)
  expect screen.page_after(site).contains("▸ /a")
  _ = screen.press(down)

  site.grow("shell", 200)
  expect screen.page_after(site).contains("▸ /b")
  site.grow("c", -100)
  expect screen.page_after(site).contains("▸ /b")
  site.pages[2].budget = 500
  expect screen.page_after(site).contains("▸ /b")
  expect screen.press().contains("build 4") and has_line(screen.press(), ["/c", "5.6 kB over"])
}

test "a page is selected for the bundler's own code alone" {
  var bundle = store(), screen = Screen.after([store_json], 100, 24)
  expect has_line(screen.press(), ["▸ src/home.js", "55.3 kB"])

  bundle.outputs["out/pay.js"].bytes += 400
  screen.rebuild(bundle.report())
  shown = screen.press()
  expect has_line(shown, ["▸ src/pay.js"])
  expect rows_shown(shown) == ["+400 B the bundler's own code"]
}
