// The reports that several files of tests share.
import ../bundles { Bundle, Output }
import ../sites { Site }
import ./reading { has_line }

pub const first_build: [u8] = embed "../../demo/1.json"
pub const with_moment: [u8] = embed "../../demo/2.json"
pub const with_lodash: [u8] = embed "../../demo/3.json"

// ## Reports from a list of modules

// A module's name, its bytes, and the names that it imports, with spaces between them.
pub type Listed = (Text, Int, Text)

pub const lone_app: List<Listed> = [("app", 1000, "")]

// Each page is its name and its entries.
pub fn report_with(modules: [Listed], pages: List<(Text, Text)> = [("/", "app")]) -> List<u8> {
  site = Site {
    pages: pages.map(((name, entries)) => sites.Page {
      name,
      entries: names_in(entries),
      budget: none,
    }),
    modules: modules.map(((name, bytes, imported)) => sites.Module {
      name,
      bytes,
      imports: names_in(imported),
    }),
  }

  site.report()
}

// A metafile whose one page has all of these modules.
pub fn metafile_with(modules: [Listed], entry: Str = "app") -> List<u8> {
  var bundle = Bundle { inputs: Map(), outputs: Map() }
  bundle.outputs["out.js"] = Output { bytes: 0, entry_point: entry }
  for (name, bytes, imported) in modules {
    bundle.list(name, names_in(imported))
    bundle.hold("out.js", name, bytes)
  }

  bundle.report()
}

pub fn names_in(text: Str) -> List<Text> { text.words().map(name => copy name) }

// ## A shop with many pages

// Each page imports the shell, and /p17 reaches the cart through the modules in `detour`. In build
// 2, the cart imports moment.
pub fn shop(
  build: Int,
  first_page: Size = 0,
  page_count: Size = 30,
  detour: List<Text> = [],
) -> List<u8> {
  moment = "node_modules/moment/moment.js"
  var modules: List<Listed> = [
    ("src/shell.js", 100_000, ""),
    ("src/cart.js", 2000, if build == 2 { moment } else { "" }),
  ]
  if build == 2 { modules.push((moment, 60_000, "")) }

  route = detour + ["src/cart.js"]
  for at, name in detour { modules.push((name, 100, route[at + 1])) }

  var pages = List<(Text, Text)>()
  for number in first_page..first_page + page_count {
    entry = "src/p{number.zero_pad(2)}.js"
    pages.push(("/p{number.zero_pad(2)}", entry))
    modules.push(
      (entry, 1000, if number == 17 { "src/shell.js {route[0]}" } else { "src/shell.js" })
    )
  }

  report_with(modules, pages)
}

pub fn expect_p17_is_selected(shown: Str) {
  expect has_line(shown, ["▸ /p17", "163.0 kB", "+60.0 kB", "87.0 kB left"])
  expect has_line(shown, ["▸", "src/cart.js → moment/moment.js"])
}

// ## Packages in pnpm's folders

pub fn in_pnpm(package: Str, version: Str) -> Text {
  "node_modules/.pnpm/{package.replace("/", "+")}@{version}/node_modules/{package}/"
}

pub fn qs(version: Str) -> Text { in_pnpm("qs", version) }

// An index.js, and the one module that it imports.
pub fn package_in(folder: Str, bytes: Int = 8000, file: Str = "parse.js") -> List<Listed> {
  [("{folder}index.js", 2000, "{folder}{file}"), ("{folder}{file}", bytes, "")]
}

pub fn app_using(folder: Str, bytes: Int = 8000, file: Str = "parse.js") -> List<Listed> {
  package_in(folder, bytes, file) + [("app", 1000, "{folder}index.js")]
}

pub fn react_in(folder: Str, bytes: Int) -> List<Listed> {
  [("{folder}index.js", 200, "{folder}cjs/react.js"), ("{folder}cjs/react.js", bytes, "")]
}

// The app also imports the first of `more`.
pub fn components_using(react: Str, bytes: Int, more: List<Listed> = []) -> List<u8> {
  components = List<Listed>.filled_by(60, at => ("src/c{at}.js", 500, "{react}index.js"))
  imported = (components + more.first_items(1)).map(listed => listed.0).join(" ")
  others = react_in(react, bytes) + more + [("src/app.js", 1000, imported)]
  metafile_with(components + others, "src/app.js")
}
