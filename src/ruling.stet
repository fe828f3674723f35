// Decides which version of a package is the old one, on a page that has several: it's the one that
// the earlier importers use now. A report can't always settle that, so this is a guess.
//
// It only rules on a package that's *contested*: the page has several versions of it now, and one
// of its files has come under a new whole name. Any other package's versions go by their names.
part of growth

// Each list has an item for each node of the later build, or is empty if no package is contested.
data Ruling { replaced: List<Bool> = [], extra: List<Bool> = [] }

// Whether its version's importers have moved on, so that it can't be taken for its namesake.
fn Ruling.is_replaced(self, node: Int) -> Bool { @replaced.get(node) == true }

// Whether its version is new, so that it can't be paired with a copy that left.
fn Ruling.is_extra(self, node: Int) -> Bool { @extra.get(node) == true }

// `held` has versions that an earlier importer is known to use still.
fn ComparedPage.ruling(self, held: [Size]) -> Ruling {
  claim @builds.only_rules_on_several_versions(@now.page, result)

  is_contested = @contested_packages()
  if not is_contested.has(true) { return Ruling {} }

  lineage = Lineage.of(self, is_contested, held)
  abandoned = @abandoned_families(lineage)
  versions = @builds.versions
  count = @builds.earlier_nodes.size
  var replaced = List.filled(count, false), extra = List.filled(count, false)
  for node in @builds.families.members {
    version = versions.later.versions[node] else panic("a copy is in one of pnpm's folders")
    if not is_contested[versions.packages[version]] { continue }

    replaced[node] = lineage.fates[version] is :moved
    extra[node] = match lineage.standings[version] {
      :old => false
      :new => true
      :unclaimed => not abandoned.has(@builds.families.later[node])
    }
  }

  Ruling { replaced, extra }
}

// For each package, whether it's contested.
fn ComparedPage.contested_packages(self) -> List<Bool> {
  claim every package, flag in result {
    if flag {
      @builds.versions.has_several(
        package,
        file => @builds.after.graph.reaches(@now.page, file, none),
      )
    }
  }

  versions = @builds.versions
  var is_contested = List.filled(versions.count(), false)
  tallies = versions.tally(versions.later.on_page(@now))
  for version, files in versions.later.files {
    package = versions.packages[version]
    if tallies[package].has_more and files.any(node => @now.has(node) and @namesake(node) is none) {
      is_contested[package] = true
    }
  }

  is_contested
}

// The files that left with a version whose importers have given up the package. The rule says
// nothing of those, so a version that only other code imports may still be taken for them.
fn ComparedPage.abandoned_families(self, lineage: Lineage) -> Set<Size?> {
  // The ruling isn't made yet. It would make no difference, as it replaces no abandoned version.
  left_by_name = @departures(Ruling {})

  var families = Set<Size?>()
  for earlier, family in left_by_name {
    version = @builds.versions.earlier.versions[earlier] else continue
    if family is not none and lineage.fates[version] is :abandoned { families.add(family) }
  }

  families
}
