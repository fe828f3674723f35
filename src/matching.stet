// Says what each of a page's modules used to be, now that pnpm may have moved it to another folder.
// Each page is matched by itself, since pages may use different versions of a package.
//
// A module's *namesake* is the one of the same whole name in the other build. A module on the page
// goes through these steps:
// 1. If the page has several versions of its package, ruling.stet may call it replaced or extra.
// 2. If the page had its namesake, and it isn't replaced, then that's what it used to be.
// 3. Otherwise, unless it's extra, it *came*, and is paired with a copy that *left* if one is free.
// 4. Otherwise it's new.
part of growth

// One page, with what it downloads in each build. `was` is none for a new page.
pub type ComparedPage {
  pub readonly builds: read Comparison,
  pub readonly now: Download,
  pub readonly was: Download?,
}
  claim @builds.are_downloads(@now, @was)

fn Comparison.compared_page(self, page: Size) -> ComparedPage {
  require page < @after.page_count()
  claim identical(result.builds, self)
  claim result.now.page == page and result.was?.page == @earlier_nodes[page]

  now = @after.graph.download(page)
  was = @earlier_nodes[page].map(earlier_page => @before.graph.download(earlier_page))
  ComparedPage { builds: self, now, was }
}

fn ComparedPage.had(self, earlier: Size) -> Bool { @was?.has(earlier) == true }

// What was decided about a page. With no ruling and no pairs, modules go by their whole names.
data Matching { ruling: Ruling = Ruling {}, pairing: Pairing = Pairing.new([], []) }

fn Matching.pair_of(self, node: Int) -> Size? { try @pairing.earlier_nodes.get(node) }

// ## What a module used to be

// The node of the earlier build that this one is taken for, or none if it's new to the page.
fn ComparedPage.predecessor(self, node: Size, matching: Matching) -> Size? {
  matching.pair_of(node) else @kept_namesake(node, matching.ruling)
}

fn ComparedPage.kept_namesake(self, node: Size, ruling: Ruling) -> Size? {
  if ruling.is_replaced(node) { none } else { @namesake(node) }
}

// This is none unless the page had it.
fn ComparedPage.namesake(self, node: Size) -> Size? {
  earlier = try @builds.earlier_nodes[node]
  if @had(earlier) { earlier } else { none }
}

// ## Matching a page

// A ruling can miss an importer that still uses its version, as in a circle of packages. If that
// would be blamed, the version is old after all, and the page is matched again.
fn ComparedPage.matching(self) -> Matching {
  claim @builds.are_upgrades(@now.page, result.ruling, node => result.pair_of(node))
  claim @builds.only_rules_on_several_versions(@now.page, result.ruling)
  claim @builds.pairs_what_is_still_used(@now.page, result.ruling, node => result.pair_of(node))

  if @was is none { return Matching {} }

  versions = @builds.versions.later.versions
  var held = List<Size>()
  loop {
    matching = @pair_copies(@ruling(held))
    still_used = @still_used(matching)
    if still_used.is_empty() { return matching }

    held += still_used.map(node => versions[node] else panic("it was replaced"))
  }
}

// The modules that would be new, though old code imports them by the same whole name as before.
fn ComparedPage.still_used(self, matching: Matching) -> List<Size> {
  claim if result.is_empty() {
    @builds.pairs_what_is_still_used(@now.page, matching.ruling, node => matching.pair_of(node))
  }

  if not matching.ruling.replaced.has(true) { return [] }

  @builds.after.all_nodes().flat_map(from => {
    if not @now.has(from) { return [] }

    earlier = @predecessor(from, matching) else return []
    imported = @builds.before.graph.nodes[earlier].imports
    @builds.after.graph.nodes[from].imports.filter(to => {
      @predecessor(to, matching) is none and @namesake(to) is some(was_to) and imported.has(was_to)
    })
  })
}

// ## Pairing the copies

// Pairs each module that came to the page with a copy of it that left, while there is one.
fn ComparedPage.pair_copies(self, take ruling: Ruling) -> Matching {
  claim identical(result.ruling, old ruling)
  claim @builds.are_upgrades(@now.page, result.ruling, node => result.pair_of(node))

  families = @builds.families
  came = families.members.filter(node => {
    @now.has(node) and @kept_namesake(node, ruling) is none and not ruling.is_extra(node)
  })

  if came.is_empty() { return Matching { ruling } }

  var arrivals = List<Size?>.filled(families.later.size, none)
  for node in came { arrivals[node] = families.later[node] }

  prove every node, family in arrivals {
    family == if @builds.came(@now.page, ruling, node) { families.later[node] } else { none }
  }

  pairing = Pairing.new(arrivals, @departures(ruling))
  var matching = Matching { ruling, pairing }
  matching.pairing.pair_sole_copies()
  if came.any(node => matching.pair_of(node) is none) {
    @follow_imports(edit matching)
    _ = matching.pairing.pair_in_order(came, @builds.before.all_nodes())
  }

  prove every node in 0..matching.pairing.arrivals.size {
    every earlier in 0..matching.pairing.departures.size {
      not matching.pairing.could_join(node, earlier)
    }
  }

  matching
}

// Of several copies, the old one is the one that old code imports in place of the one that left.
// Otherwise that import could be blamed for a copy which another brought in.
fn ComparedPage.follow_imports(self, edit matching: Matching) {
  claim identical(matching.ruling, old matching.ruling)
  claim matching.pairing.arrivals == old matching.pairing.arrivals
    and matching.pairing.departures == old matching.pairing.departures

  (before, after) = (@builds.before, @builds.after)
  var importers = after.all_nodes()
    .filter(node => { @now.has(node) and @predecessor(node, matching) is not none })

  while not importers.is_empty() {
    var paired = List<Size>()
    for node in importers {
      earlier = @predecessor(node, matching) else panic("each importer is old code")
      imported = after.graph.nodes[node].imports
      paired += matching.pairing.pair_in_order(imported, before.graph.nodes[earlier].imports)
    }

    importers = paired.sorted()
  }
}

// The family of each module that left: the page had it, and its namesake is now either off the page
// or replaced.
fn ComparedPage.departures(self, ruling: Ruling) -> List<Size?> {
  claim @builds.are_departures(@now.page, ruling, result)

  families = @builds.families
  var departures = List.filled_by(families.earlier.size, earlier => {
    if @had(earlier) { families.earlier[earlier] } else { none }
  })

  prove every node, found in @builds.earlier_nodes {
    if found is some(earlier) and families.earlier[earlier] is not none {
      families.members.has(node)
    }
  }

  for at, node in families.members {
    invariant departures.size == families.earlier.size
    invariant every earlier, family in departures {
      has_stayed = any done in families.members[..at] {
        @builds.earlier_nodes[done] == earlier
          and @builds.after.graph.reaches(@now.page, done, none)
          and not ruling.is_replaced(done)
      }

      family
        == if @builds.had(@now.page, earlier) and not has_stayed {
          families.earlier[earlier]
        } else {
          none
        }
    }

    if @now.has(node) and @kept_namesake(node, ruling) is some(earlier) {
      departures[earlier] = none
    }
  }

  departures
}
