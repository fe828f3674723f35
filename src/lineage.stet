// Follows the importers of each version that a page had, to see what they use now.
//
// An importer is a module outside pnpm's folders, or a whole version. What a version became is its
// *successors*, and they say in turn what became of the versions that it imported.
//
// A package is *traced* if the page has several versions of it in either build. That takes in each
// package that's contested (see ruling.stet), and others that only matter as importers of those.
import graph { Graph }
import ./growth { ComparedPage, Comparison }
import ./imports { Download, Import }
import ./report { Build }
import ./versions { Installed, Tally }

// What the importers of an earlier version do now: one still uses it, or else some use another in
// its place, or else none uses the package.
pub type Fate = kept | moved | abandoned

// What that makes of a later version. One that no earlier importer has gone to is unclaimed.
pub type Standing = old | new | unclaimed

// Each list has an item for each version. They only speak of traced packages.
pub type Lineage {
  pub readonly fates: List<Fate>,
  pub readonly standings: List<Standing>,
  // The imports that are made in its place.
  moves: List<List<Use>>,
  is_settled: List<Bool>,
}

// An import of a file in another version.
data Use { package: Size, version: Size, line: Import }

// A version of a package that isn't contested stays itself, if it's on the page. Those that are
// `held` are kept.
pub fn Lineage.of(page: ComparedPage, is_contested: [Bool], held: [Size]) -> Lineage {
  sides = Sides.of(page)
  var lineage = Lineage.new(page.builds.versions.count())
  for version in held { lineage.fates[version] = :kept }

  lineage.follow_plain_modules(sides)
  lineage.follow_sole_versions(sides)
  lineage.follow_traced_versions(sides, is_contested)
  lineage
}

fn Lineage.new(count: Size) -> Lineage {
  Lineage {
    fates: List<Fate>.filled(count, :abandoned),
    standings: List<Standing>.filled(count, :unclaimed),
    moves: List.filled(count, List<Use>()),
    is_settled: List.filled(count, false),
  }
}

// ## The three kinds of importer

// A module outside pnpm's folders became its namesake.
fn Lineage.follow_plain_modules(edit self, sides: Sides) {
  for node, version in sides.after.installed.versions {
    if version is not none or not sides.after.download.has(node) { continue }

    earlier = sides.builds.earlier_node(node) else continue
    used = sides.before.uses_by([earlier])
    if not used.is_empty() { @follow(used, sides.after.uses_by([node])) }
  }
}

// The only version of a package became the only one that the page has now.
fn Lineage.follow_sole_versions(edit self, sides: Sides) {
  for version, package in sides.builds.versions.packages {
    if not sides.before.is_on_page[version] or sides.before.is_traced(version) { continue }

    successor = sides.after.tallies[package].first else continue
    used = sides.before.uses_in(version)
    if not used.is_empty() { @follow(used, sides.after.uses_in(successor)) }
  }
}

// What any other version became depends on its own importers, so it has to wait for them.
fn Lineage.follow_traced_versions(edit self, sides: Sides, is_contested: [Bool]) {
  Sides { builds, before, after } = sides
  (used, uses) = (before.uses_in_traced(), after.uses_in_traced())
  copies = copy_counts(builds.families.earlier, before.download)
  order =
    @importers_first(used, version => before.is_on_page[version] and before.is_traced(version))
  for version in order {
    is_replaced = is_contested[builds.versions.packages[version]] and @fates[version] is :moved
    successors: List<Size> = if after.is_on_page[version] and not is_replaced {
      [version]
    } else {
      moved_to(@moves[version], builds.families.later, copies)
    }

    @settle(version, successors)
    for successor in successors { @follow(used[version], uses[successor]) }
  }
}

// The versions that are wanted, each after those that import it. A circle of them is entered from a
// version whose fate is known, if there is one.
fn Lineage.importers_first(self, used: [List<Use>], is_wanted: fn(Size) -> Bool) -> List<Size> {
  imported = Graph.of(used, (edges, uses) => for use in uses { edges.add(use.version) })
  wanted = List<Size>.filled_by(used.size, version => version).filter(is_wanted)
  known = wanted.filter(version => @fates[version] is not :abandoned)

  // allow(slow-guard): it's one pass over the versions, as the search is.
  imported.postorder(known + wanted).reversed().map(version => Size(version))
}

// For each family, the number of its members that are on the page.
fn copy_counts(families: [Size?], download: Download) -> List<Int> {
  var counts = List.filled(families.size, 0)
  for node, found in families {
    if found is some(family) and download.has(node) { counts[family] += 1 }
  }

  counts
}

// The versions that these imports moved to. If several are imported for the same file, only as many
// count as the page had copies of it. `copies` has that for each family.
fn moved_to(moves: [Use], families: [Size?], copies: [Int]) -> List<Size> {
  first = moves.first() else return []
  if moves.all(use => use.version == first.version) { return [first.version] }

  var taken = Map<Size, Set<Size>>(), successors = Set<Size>()
  for use in moves.sorted_by(use => (use.line.from, use.line.to)) {
    if families[use.line.to] is some(family) and copies[family] > 0 {
      edit files = taken.get_or_insert(family, Set())
      if files.size == copies[family] { continue }
      files.add(use.line.to)
    }

    successors.add(use.version)
  }

  successors.keys()
}

// ## What one importer tells

// Takes what one importer used before, and what it uses now.
fn Lineage.follow(edit self, used: [Use], uses: [Use]) {
  var rest = used
  while rest.first() is some(first) {
    (before, now) = (of_package(rest, first.package), of_package(uses, first.package))
    rest = rest[before.size..]

    var lost = List<Size>()
    for use in before {
      if has_version(now, use.version) {
        @learn(use.version, :kept)
      } else if lost.last() != use.version {
        lost.push(use.version)
      }
    }

    if lost.is_empty() { continue }

    gained = now.filter(use => not has_version(before, use.version))
    if gained.is_empty() { continue }

    for version in lost { @learn(version, :moved) }
    if lost is [only] {
      @moves[only] += gained
    } else {
      // There's no telling which became which.
      for use in gained { @standings[use.version] = :old }
    }
  }
}

// In a circle, a version has to be settled before all of its importers have been heard.
fn Lineage.learn(edit self, version: Size, fate: Fate) {
  if not @is_settled[version] and @fates[version] is not :kept { @fates[version] = fate }
}

// The successors are old. The version itself and those that its importers moved to are otherwise
// new, unless they succeed some other.
fn Lineage.settle(edit self, version: Size, successors: [Size]) {
  @is_settled[version] = true
  if @standings[version] is :unclaimed { @standings[version] = :new }
  for use in @moves[version] {
    if @standings[use.version] is :unclaimed { @standings[use.version] = :new }
  }

  for successor in successors { @standings[successor] = :old }
}

// ## What importers use

// The page in one of the builds.
data Side {
  build: read Build,
  download: read Download,
  installed: read Installed,
  // For each version, and for each package.
  is_on_page: List<Bool>,
  tallies: List<Tally>,
  // Each version's package, if that's traced. Both sides have the same.
  traced: Frozen<List<Size?>>,
}

data Sides { builds: read Comparison, before: Side, after: Side }

fn Sides.of(page: ComparedPage) -> Sides {
  was = page.was else panic("a new page isn't matched")
  versions = page.builds.versions
  (had, has) = (versions.earlier.on_page(was), versions.later.on_page(page.now))
  (tallies_before, tallies_now) = (versions.tally(had), versions.tally(has))
  traced = Frozen<List<Size?>>.of(versions.packages.map(package => {
    if tallies_before[package].has_more or tallies_now[package].has_more { package } else { none }
  }))

  before = Side {
    build: page.builds.before,
    download: was,
    installed: versions.earlier,
    is_on_page: had,
    tallies: tallies_before,
    traced,
  }

  after = Side {
    build: page.builds.after,
    download: page.now,
    installed: versions.later,
    is_on_page: has,
    tallies: tallies_now,
    traced,
  }

  Sides { builds: page.builds, before, after }
}

fn Side.is_traced(self, version: Size) -> Bool { @traced.value[version] is not none }

// These are in order of package, and then of version. An importer that's off the page has none.
fn Side.uses_by(self, importers: [Size]) -> List<Use> {
  var uses = List<Use>()
  for from in importers {
    if not @download.has(from) { continue }

    for to in @build.graph.nodes[from].imports {
      version = @installed.versions[to] else continue
      if @traced.value[version] is some(package) and @installed.versions[from] != version {
        uses.push(Use { package, version, line: Import { from, to } })
      }
    }
  }

  if uses.size > 1 { uses.sort_by(use => (use.package, use.version)) }
  uses
}

fn Side.uses_in(self, version: Size) -> List<Use> { @uses_by(@installed.files[version]) }

fn Side.uses_in_traced(self) -> List<List<Use>> {
  List.filled_by(@traced.size, version => if @is_traced(version) { @uses_in(version) } else { [] })
}

fn of_package(uses: [Use], package: Size) -> [Use] {
  start = uses.partition_point(use => use.package < package)
  uses[start..uses.partition_point(use => use.package <= package)]
}

// The uses are all of one package.
fn has_version(uses: [Use], version: Size) -> Bool {
  uses.get(uses.partition_point(use => use.version < version))?.version == version
}
