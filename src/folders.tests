// Generated builds whose modules move among pnpm's folders, and a slow, plain model of which are
// the same. It goes by names alone, and shares nothing with the code.
import json { Json }
import random { Rng }
import ./sites { Module, Site }

// ## Making them

// The modules from m4 up become copies of three files. Some of them move in each build, perhaps to
// a folder that another had.
pub fn scattered<T: Json + Owned>(builds: [T], seed: u64) -> List<T> {
  var rng = random.new(seed), names = List.filled_by(16, at => "m{at}"), moved = List<T>()
  for at, build in builds {
    for number in 4..names.size {
      if at == 0 or rng.below(3) == 0 { names[number] = free_name(names, number % 3, edit rng) }
    }

    var text = json.encode(build)
    for number, name in names { text = text.replace("\"m{number}\"", "\"{name}\"") }
    moved.push(json.decode<T>(text) catch e { panic("{e}") })
  }

  moved
}

fn free_name(taken: [Text], file: Int, edit rng: Rng) -> Text {
  loop {
    name = "node_modules/.pnpm/v{rng.below(12)}/f{file}"
    if not taken.has(name) { return name }
  }
}

// ## Which are the same

// In the generated names, the folder is the third part.
fn are_copies(name: Str, other: Str) -> Bool {
  [name, other].all(path => path.starts_with("node_modules/.pnpm/"))
    and name.split('/').get(3) == other.split('/').get(3)
}

fn imported_by(site: Site, page: Str, importer: Str) -> List<Text> {
  site.lines(page).filter(line => line.0 == importer).map(line => line.1)
}

// `pairs` has each later name's earlier one.
fn pair_in_order(edit pairs: Map<Text, Text>, names: [Text], earlier_names: [Text]) {
  for name in names {
    if pairs.has(name) { continue }

    free = earlier_names.filter(earlier => not pairs.values().has(earlier))
    if free.first_where(earlier => are_copies(name, earlier)) is some(earlier) {
      pairs[name] = earlier
    }
  }
}

// This takes the steps that NOTES.md gives.
fn pairs_on(before: Site, after: Site, page: Str) -> Map<Text, Text> {
  (came, left) = (after.modules_not_in(before, page), before.modules_not_in(after, page))
  stayed = after.modules_of(page).filter(name => not came.has(name))
  var pairs = Map<Text, Text>.of(stayed + [page], name => (name, name))
  sole = came.filter(name => {
    [came, left].all(names => names.count(other => are_copies(name, other)) == 1)
  })

  pair_in_order(edit pairs, sole, left)
  var count = 0
  while count < pairs.size and came.any(name => left.any(other => are_copies(name, other))) {
    count = pairs.size
    for name in pairs.keys().sorted() {
      earlier_names = imported_by(before, page, pairs[name])
      pair_in_order(edit pairs, imported_by(after, page, name), earlier_names)
    }
  }

  pair_in_order(edit pairs, came, left)
  pairs
}

// A module that has left gets a mark, since a new one may have its name.
pub fn as_gone(name: Str) -> Text { "{name}~" }

pub fn as_named_in(before: Site, after: Site, page: Str) -> Site {
  as_named_by(before, pairs_on(before, after, page), page)
}

// The earlier site, with the page's modules alone, and under the names that they have now.
pub fn as_named_by(before: Site, pairs: Map<Text, Text>, page: Str) -> Site {
  later_names = Map.of_pairs(pairs.map((now, was) => (copy was, copy now)))
  on_page = before.modules_of(page)
  var site = Site {
    pages: before.pages.filter(listed => listed.name == page),
    modules: before.modules.filter(listed => on_page.has(listed.name)),
  }

  for edit listed in site.pages { listed.entries = renamed(listed.entries, later_names) }
  for edit listed in site.modules {
    listed.name = later_names.get(listed.name) else as_gone(listed.name)
    listed.imports = renamed(listed.imports, later_names)
  }

  site
}

fn renamed(names: [Text], later_names: Map<Text, Text>) -> List<Text> {
  names.map(name => later_names.get(name) else as_gone(name))
}

// A generator that stopped making one of these would leave every test passing.
test "the generated upgrades often have each of the cases that matter" {
  var cases = Map<Text, Int>()
  for seed in 0..200 {
    builds = scattered(sites.builds(u64(seed), 1), u64(seed))
    (before, after) = (builds[0], builds[1])
    var found = Set<Text>()
    for page in after.page_names() {
      pairs = pairs_on(before, after, page)
      upgraded = pairs.keys().filter(name => pairs[name] != name)
      for name in after.modules_of(page) {
        if upgraded.has(name) { found.add("an upgrade") }
        if upgraded.count(other => are_copies(name, other)) > 1 { found.add("two upgraded copies") }
        if not pairs.has(name) and upgraded.any(other => are_copies(name, other)) {
          found.add("a new copy beside an upgraded one")
        }
      }
    }

    for name in found { cases.increment(name) }
  }

  expect cases.size == 3 and cases.all((_, count) => count >= 20)
}
