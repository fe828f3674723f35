// Numbers the versions of packages that two builds have in pnpm's folders. This is done once, so
// that no page has to look at a name.
import ./imports { Download }
import ./pnpm
import ./report { Build }

// One build's modules, by version.
pub type Installed {
  // The version of each node, and the nodes of each version.
  pub readonly versions: List<Size?>,
  pub readonly files: List<List<Size>>,
}
  claim every version, nodes in @files {
    every node in nodes { node < @versions.size and @versions[node] == version }
  }

// A version has the same number in both builds.
pub data Versions {
  earlier: Installed,
  later: Installed,
  // The package of each version, which goes by the number of its first.
  packages: List<Size>,
}

// Whether the later build's nodes that pass the test have two versions of the package among them.
pub spec fn Versions.has_several(self, package: Int, counts: fn(Int) -> Bool) -> Bool {
  any first in 0..@packages.size {
    any second in 0..@packages.size {
      first != second
        and @packages[first] == package
        and @packages[second] == package
        and @later.has_file(first, counts)
        and @later.has_file(second, counts)
    }
  }
}

pub spec fn Installed.has_file(self, version: Int, counts: fn(Int) -> Bool) -> Bool {
  any node, found in @versions { found == version and counts(node) }
}

pub fn Versions.of(before: Build, after: Build) -> Versions {
  var numbers = Map<Text, ()>()
  earlier = number_versions(before, edit numbers)
  later = number_versions(after, edit numbers)

  var firsts = Map<Text, Size>(), packages = List<Size>()
  for version, _ in numbers {
    package = pnpm.any_version(version) else panic("a version has one of pnpm's folders")
    packages.push(firsts.get_or_insert(package, packages.size))
  }

  Versions {
    earlier: Installed.of(earlier, numbers.size),
    later: Installed.of(later, numbers.size),
    packages,
  }
}

pub fn Versions.count(self) -> Size { @packages.size }

// The first of a package's versions on a page, and whether there are more.
pub data Tally { first: Size? = none, has_more: Bool = false }

// Whether all that it says is true of the first `count` versions.
pub spec fn Tally.is_of(
  self,
  package: Int,
  packages: [Size],
  is_on_page: [Bool],
  count: Int,
) -> Bool {
  if @first is some(first) {
    first < count
      and packages.get(first) == package
      and is_on_page.get(first) == true
      and if @has_more {
        any other in 0..count {
          other != first and packages.get(other) == package and is_on_page.get(other) == true
        }
      }
  } else {
    not @has_more
  }
}

// This has an item for each package. `is_on_page` has one for each version.
pub fn Versions.tally(self, is_on_page: [Bool]) -> List<Tally> {
  claim every package, tally in result { tally.is_of(package, @packages, is_on_page, @count()) }

  var tallies = List.filled(@count(), Tally {})
  for version, package in @packages {
    if not is_on_page[version] { continue }

    edit tally = tallies[package]
    if tally.first is none { tally.first = version } else { tally.has_more = true }
  }

  tallies
}

// For each version, whether the page has any of its files.
pub fn Installed.on_page(self, download: Download) -> List<Bool> {
  claim every version, flag in result {
    if flag {
      any node in @files[version] { download.has(node) }
    }
  }

  @files.map(files => files.any(node => download.has(node)))
}

// A page isn't part of any version, even if it has a module's name.
fn number_versions(build: Build, edit numbers: Map<Text, ()>) -> List<Size?> {
  List.filled_by(build.graph.nodes.size, node => {
    if node < build.page_count() { return none }
    numbers.position_or_insert(try pnpm.version_of(build.name(node)), ())
  })
}

fn Installed.of(take versions: List<Size?>, count: Size) -> Installed {
  var files = List.filled(count, List<Size>())
  for node, found in versions {
    if found is some(version) { files[version].push(node) }
  }

  Installed { versions, files }
}
