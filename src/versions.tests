import json
import ./sites { Module, Page, Site }

// Its one page has the first module's name.
fn build_of(names: List<Text>) -> Build {
  site = Site {
    pages: [Page { name: names[0], entries: [], budget: none }],
    modules: names.map(name => Module { name, bytes: 1, imports: [] }),
  }

  report.parse(json.encode(site))
}

fn file(package: Str, version: Int, name: Str) -> Text {
  "node_modules/.pnpm/{package}@{version}/node_modules/{package}/{name}"
}

test "files share a version across builds, and versions share a package whatever their files" {
  found = Versions.of(
    build_of([file("a", 1, "x"), file("a", 1, "y"), file("b", 1, "x"), "src/x"]),
    build_of([file("a", 2, "z"), file("b", 1, "y")]),
  )
  expect found.earlier.versions == [none, 0, 0, 1, none] and found.later.versions == [none, 2, 1]
  expect found.earlier.files == [[1, 2], [3], []] and found.later.files == [[], [2], [1]]
  expect found.packages == [0, 1, 0]
}
