// Decides which version of a package is the old one, on a page that has several: it's the one that
// the earlier importers use now. A report can't always settle that, so this is a guess.
part of growth

// For each node of the later build. The lists are empty if there was nothing to decide.
data Ruling {
  // Its version's importers have moved on, so it isn't the module of the same whole name.
  is_replaced: List<Bool> = [],
  // Its version is new, so it isn't a copy that left either.
  is_extra: List<Bool> = [],
}

fn Ruling.replaces(self, node: Int) -> Bool { @is_replaced.get(node) == true }

fn Ruling.bars(self, node: Int) -> Bool { @is_extra.get(node) == true }

// `held` has versions that an earlier importer is known to use still.
fn Comparison.ruling(self, now: Download, was: Download, held: [Size]) -> Ruling {
  proved require @are_downloads(now, was)
  claim @is_only_about_rivals(now.page, result)

  is_contested = @contested_packages(now, was)
  if not is_contested.has(true) { return Ruling {} }

  lineage = Lineage.of(self, now, was, is_contested, held)
  abandoned = @abandoned_families(now, was, lineage)
  count = @earlier_nodes.size
  var is_replaced = List.filled(count, false), is_extra = List.filled(count, false)
  for node in @families.members {
    version = @versions.later.versions[node] else panic("a copy is in one of pnpm's folders")
    if not is_contested[@versions.packages[version]] { continue }

    is_replaced[node] = lineage.fates[version] is :moved
    is_extra[node] = match lineage.standings[version] {
      :old => false
      :new => true
      :unclaimed => not abandoned.has(@families.later[node])
    }
  }

  Ruling { is_replaced, is_extra }
}

// For each package, whether the page has several versions of it, and a module of it has come.
fn Comparison.contested_packages(self, now: Download, was: Download) -> List<Bool> {
  proved require @are_downloads(now, was)
  claim every package, flag in result {
    if flag {
      @versions.has_several(package, file => @after.graph.reaches(now.page, file, none))
    }
  }

  var is_contested = List.filled(@versions.count(), false)
  tallies = @versions.tally(@versions.later.on_page(now))
  for version, files in @versions.later.files {
    package = @versions.packages[version]
    if tallies[package].has_more
        and files.any(node => now.has(node) and @namesake(node, was) is none) {
      is_contested[package] = true
    }
  }

  is_contested
}

// The files that left with a version whose importers have given up the package. The rule says
// nothing of those, so a version that only other code imports may still be taken for them.
fn Comparison.abandoned_families(
  self,
  now: Download,
  was: Download,
  lineage: Lineage,
) -> Set<Size?> {
  proved require @are_downloads(now, was)

  var families = Set<Size?>()
  for earlier, family in @departures(now, was, Ruling {}) {
    version = @versions.earlier.versions[earlier] else continue
    if family is not none and lineage.fates[version] is :abandoned { families.add(family) }
  }

  families
}
