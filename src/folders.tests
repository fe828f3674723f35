// Generated builds whose modules move among pnpm's folders, and a slow, plain model of which are
// the same. It goes by names alone, and shares nothing with the code.
import json { Json }
import random { Rng }
import ./generators
import ./sites { Line, Module, Site }

// ## Making them

// The modules from m4 up become copies of three files. Some of them move in each build, perhaps to
// a folder that another had.
pub fn scattered<T: Json + Owned>(builds: [T], seed: u64) -> List<T> {
  var rng = random.new(seed), names = List.filled_by(16, at => "m{at}"), moved = List<T>()
  for at, build in builds {
    for number in 4..names.size {
      if at == 0 or rng.below(3) == 0 { names[number] = free_name(names, number % 3, edit rng) }
    }

    var text = json.encode(build)
    for number, name in names { text = text.replace("\"m{number}\"", "\"{name}\"") }
    moved.push(json.decode<T>(text) catch e { panic("{e}") })
  }

  moved
}

fn free_name(taken: [Text], file: Int, edit rng: Rng) -> Text {
  loop {
    name = "node_modules/.pnpm/v{rng.below(12)}/f{file}"
    if not taken.has(name) { return name }
  }
}

// Some whole folders get a name that none had, which may change their order.
pub fn upgraded(site: Site, edit rng: Rng) -> Site {
  var text = json.encode(site)
  for folder in 0..12 {
    if rng.below(3) > 0 {
      text = text.replace("/v{folder}/", "/w{rng.below(9)}.{folder}/")
    }
  }

  json.decode<Site>(text) catch e { panic("{e}") }
}

// ## Which version is old

// The generated folders are all versions of one package. Any other name is its own importer.
fn owner(name: Str) -> Text {
  if is_in_folder(name) { "{name.cut_last('/').0}/" } else { name }
}

fn is_in_folder(name: Str) -> Bool { name.starts_with("node_modules/.pnpm/") }

fn versions_among(names: [Text]) -> List<Text> {
  Set.of(names.filter(name => is_in_folder(name)).map(name => owner(name))).keys().sorted()
}

// What a module or a version imports from other versions.
fn lines_from(site: Site, page: Str, importer: Str) -> List<Line> {
  site.lines(page).filter(((from, to)) => {
    owner(from) == importer and is_in_folder(to) and owner(to) != importer
  })
}

fn versions_used(site: Site, page: Str, importer: Str) -> List<Text> {
  versions_among(lines_from(site, page, importer).map(line => line.1))
}

// These are sets of versions. `passed_over` has those that are new unless they're in `old_ones`.
data Guess {
  kept: Set<Text> = Set(),
  moved: Set<Text> = Set(),
  old_ones: Set<Text> = Set(),
  passed_over: Set<Text> = Set(),
}

fn Guess.may_be_old(self, name: Str, left: [Text]) -> Bool {
  if @old_ones.has(owner(name)) { return true }

  not @passed_over.has(owner(name)) and left.any(other => {
    are_copies(name, other) and not @kept.has(owner(other)) and not @moved.has(owner(other))
  })
}

fn visit(site: Site, page: Str, version: Str, edit seen: Set<Text>, edit order: List<Text>) {
  if seen.has(version) { return }

  seen.add(version)
  for used in versions_used(site, page, version) { visit(site, page, used, edit seen, edit order) }
  order.insert(0, version)
}

fn guess(before: Site, after: Site, page: Str, held: Set<Text>) -> Guess {
  (was, now) = (before.modules_of(page), after.modules_of(page))
  var guessed = Guess {}
  if versions_among(now).size < 2 or versions_among(after.modules_not_in(before, page)).is_empty() {
    return guessed
  }

  // Each importer so far, and what it is now.
  plain = was.filter(name => now.has(name) and not is_in_folder(name)) + [page]
  var importers = plain.map(name => (name, name)), seen = Set<Text>(), order = List<Text>()
  known = versions_among(was).filter(
    version => held.has(version) or plain.any(name => {
      (used, uses) = (versions_used(before, page, name), versions_used(after, page, name))
      used.has(version) and (uses.has(version) or uses.any(other => not used.has(other)))
    })
  )

  for version in known + versions_among(was) { visit(before, page, version, edit seen, edit order) }
  for version in order {
    var is_kept = held.has(version), has_moved = false, moves = List<Line>()
    for (earlier, later) in importers {
      (used, uses) = (versions_used(before, page, earlier), versions_used(after, page, later))
      if not used.has(version) { continue }

      gained = lines_from(after, page, later).filter(line => not used.has(owner(line.1)))
      if uses.has(version) {
        is_kept = true
      } else if not gained.is_empty() {
        has_moved = true
        if used.count(other => not uses.has(other)) == 1 { moves += gained }
      }
    }

    if is_kept { guessed.kept.add(version) } else if has_moved { guessed.moved.add(version) }
    successors: List<Text> = if guessed.moved.has(version) {
      versions_among(with_room(moves.sorted().map(line => line.1), was))
    } else {
      versions_among(now).filter(other => other == version)
    }

    guessed.passed_over.extend(versions_among(moves.map(line => line.1)) + [version])
    guessed.old_ones.extend(successors)
    importers += successors.map(successor => (version, successor))
  }

  // What an importer uses in place of several versions is old.
  for (earlier, later) in importers {
    (used, uses) = (versions_used(before, page, earlier), versions_used(after, page, later))
    if used.count(version => not uses.has(version)) > 1 {
      guessed.old_ones.extend(uses.filter(version => not used.has(version)))
    }
  }

  guessed
}

// Of the copies of each file that the page had, only the first are kept, as many as it had.
fn with_room(files: [Text], was: [Text]) -> List<Text> {
  distinct_files = Set.of(files).keys()
  distinct_files.filter(name => {
    room = was.count(other => are_copies(name, other))
    room == 0 or distinct_files.filter(other => are_copies(name, other)).first_items(room).has(name)
  })
}

// ## Which are the same

// In the generated names, the folder is the third part.
fn are_copies(name: Str, other: Str) -> Bool {
  [name, other].all(path => path.starts_with("node_modules/.pnpm/"))
    and name.split('/').get(3) == other.split('/').get(3)
}

fn imported_by(site: Site, page: Str, importer: Str) -> List<Text> {
  site.lines(page).filter(line => line.0 == importer).map(line => line.1)
}

// `pairs` has each later name's earlier one.
fn pair_in_order(edit pairs: Map<Text, Text>, names: [Text], earlier_names: [Text]) {
  for name in names {
    if pairs.has(name) { continue }

    free = earlier_names.filter(earlier => not pairs.values().has(earlier))
    if free.first_where(earlier => are_copies(name, earlier)) is some(earlier) {
      pairs[name] = earlier
    }
  }
}

// This takes the steps that NOTES.md gives.
fn pairs_on(before: Site, after: Site, page: Str) -> Map<Text, Text> {
  var held = Set<Text>()
  loop {
    pairs = pairs_under(guess(before, after, page, held), before, after, page)
    untouched = after.lines(page).filter(((from, to)) => {
      not pairs.has(to) and pairs.get(from) is some(was) and before.lines(page).has((was, to))
    })

    if untouched.is_empty() { return pairs }
    held.extend(untouched.map(line => owner(line.1)))
  }
}

fn pairs_under(guessed: Guess, before: Site, after: Site, page: Str) -> Map<Text, Text> {
  (was, now) = (before.modules_of(page), after.modules_of(page))
  stayed = now.filter(name => was.has(name) and not guessed.moved.has(owner(name)))
  left = was.filter(name => not stayed.has(name))
  came = now.filter(name => not stayed.has(name) and guessed.may_be_old(name, left))
  var pairs = Map<Text, Text>.of(stayed + [page], name => (name, name))
  sole = came.filter(name => {
    [came, left].all(names => names.count(other => are_copies(name, other)) == 1)
  })

  pair_in_order(edit pairs, sole, left)
  var count = 0
  while count < pairs.size and came.any(name => left.any(other => are_copies(name, other))) {
    count = pairs.size
    for name in pairs.keys().sorted() {
      imported = imported_by(after, page, name).filter(target => came.has(target))
      pair_in_order(edit pairs, imported, imported_by(before, page, pairs[name]))
    }
  }

  pair_in_order(edit pairs, came, left)
  pairs
}

// A module that has left gets a mark, since a new one may have its name.
pub fn as_gone(name: Str) -> Text { "{name}~" }

pub fn as_named_in(before: Site, after: Site, page: Str) -> Site {
  as_named_by(before, pairs_on(before, after, page), page)
}

// The earlier site, with the page's modules alone, and under the names that they have now.
pub fn as_named_by(before: Site, pairs: Map<Text, Text>, page: Str) -> Site {
  later_names = Map.of_pairs(pairs.map((now, was) => (copy was, copy now)))
  on_page = before.modules_of(page)
  var site = Site {
    pages: before.pages.filter(listed => listed.name == page),
    modules: before.modules.filter(listed => on_page.has(listed.name)),
  }

  for edit listed in site.pages { listed.entries = renamed(listed.entries, later_names) }
  for edit listed in site.modules {
    listed.name = later_names.get(listed.name) else as_gone(listed.name)
    listed.imports = renamed(listed.imports, later_names)
  }

  site
}

fn renamed(names: [Text], later_names: Map<Text, Text>) -> List<Text> {
  names.map(name => later_names.get(name) else as_gone(name))
}

fn cases_in(seed: u64) -> Set<Text> {
  builds = scattered(sites.builds(seed, 1), seed)
  (before, after) = (builds[0], builds[1])
  var found = Set<Text>()
  for page in after.page_names() {
    pairs = pairs_on(before, after, page)
    guessed = guess(before, after, page, Set())
    paired = pairs.keys().filter(name => pairs[name] != name)
    for name in after.modules_of(page) {
      if paired.has(name) { found.add("an upgrade") }
      if paired.count(other => are_copies(name, other)) > 1 { found.add("two upgraded copies") }
      if guessed.moved.has(owner(name)) { found.add("an earlier version that's still there") }
      if not pairs.has(name) and paired.any(other => are_copies(name, other)) {
        found.add("a new copy beside an upgraded one")
      }
    }
  }

  found
}

test "the generated upgrades often have each of the cases that matter" {
  generators.expect_each_often(4, cases_in)
}
