// Finds the modules that are still on a page, but in another of pnpm's folders.
//
// Each page is matched by itself, since pages may use different versions of a package.
part of growth

// A page's modules now and before, which versions are new, and which of the modules that came are
// paired with ones that left.
data Survey { now: Download, was: Download?, ruling: Ruling, upgrades: Pairing? }

fn Survey.upgraded_from(self, node: Int) -> Size? { paired_with(@upgrades, node) }

fn paired_with(upgrades: Pairing?, node: Int) -> Size? {
  pairs = try upgrades
  try pairs.earlier_nodes.get(node)
}

fn Comparison.survey(self, page: Size) -> Survey {
  require page < @after.page_count()
  claim every node in 0..@after.graph.nodes.size {
    result.now.has(node) == @after.graph.reaches(page, node, none)
  }

  claim every earlier in 0..@before.graph.nodes.size {
    (result.was?.has(earlier) == true) == @had(page, earlier)
  }

  claim result.was?.page == @earlier_nodes[page]
  claim @are_upgrades(page, result.ruling, node => result.upgraded_from(node))
  claim @only_rules_on_several_versions(page, result.ruling)
  claim @pairs_what_is_still_used(page, result.ruling, node => result.upgraded_from(node))

  now = @after.graph.download(page)
  was = @earlier_nodes[page].map(earlier_page => @before.graph.download(earlier_page))

  (ruling, upgrades) = if was is some(then) { @match_copies(now, then) } else { (Ruling {}, none) }
  Survey { now, was, ruling, upgrades }
}

// A ruling can miss an importer that still uses its version, as in a circle of packages. If that
// would be blamed, the version is old after all, and the page is matched again.
fn Comparison.match_copies(self, now: Download, was: Download) -> (Ruling, Pairing?) {
  proved require @are_downloads(now, was)
  claim @are_upgrades(now.page, result.0, node => paired_with(result.1, node))
  claim @only_rules_on_several_versions(now.page, result.0)
  claim @pairs_what_is_still_used(now.page, result.0, node => paired_with(result.1, node))

  var held = List<Size>()
  loop {
    ruling = @ruling(now, was, held)
    upgrades = @upgrades(now, was, ruling)
    still_used = @still_used(now, was, ruling, upgrades else return (ruling, none))
    if still_used.is_empty() { return (ruling, upgrades) }

    held += still_used.map(node => @versions.later.versions[node] else panic("it was replaced"))
  }
}

// The modules that would be new, though old code imports them by the same whole name as before.
fn Comparison.still_used(
  self,
  now: Download,
  was: Download,
  ruling: Ruling,
  pairing: Pairing,
) -> List<Size> {
  proved require @are_downloads(now, was), pairing.earlier_nodes.size == @earlier_nodes.size
  claim if result.is_empty() {
    @pairs_what_is_still_used(now.page, ruling, node => try pairing.earlier_nodes.get(node))
  }

  if not ruling.replaced.has(true) { return [] }

  @after.all_nodes().flat_map(from => {
    if not now.has(from) { return [] }

    earlier = @partner(from, pairing, was, ruling) else return []
    imported = @before.graph.nodes[earlier].imports
    @after.graph.nodes[from].imports.filter(to => {
      @partner(to, pairing, was, ruling) is none
        and @namesake(to, was) is some(was_to)
        and imported.has(was_to)
    })
  })
}

// The module of the same whole name, if the page had that.
fn Comparison.namesake(self, node: Size, was: Download) -> Size? {
  earlier = try @earlier_nodes[node]
  if was.has(earlier) { earlier } else { none }
}

// Pairs each module that came to the page with a copy of it that left, while there is one. This is
// none if there's no ruling, and no such module came.
fn Comparison.upgrades(self, now: Download, was: Download, ruling: Ruling) -> Pairing? {
  proved require @are_downloads(now, was)
  claim if result is some(pairs) {
    pairs.arrivals.size == @earlier_nodes.size
      and (every node, family in pairs.arrivals {
        family == if @came(now.page, ruling, node) { @families.later[node] } else { none }
      })
      and @are_departures(now.page, ruling, pairs.departures)
      and every node in 0..pairs.arrivals.size {
        every earlier in 0..pairs.departures.size { not pairs.could_join(node, earlier) }
      }
  } else {
    ruling.replaced.size == 0 and every node, family in @families.later {
      family is none or not @came(now.page, ruling, node)
    }
  }

  came = @families.members.filter(node => {
    now.has(node)
      and (ruling.is_replaced(node) or @namesake(node, was) is none)
      and not ruling.is_extra(node)
  })

  if came.is_empty() and ruling.replaced.is_empty() { return none }

  var arrivals = List<Size?>.filled(@families.later.size, none)
  for node in came { arrivals[node] = @families.later[node] }

  var pairing = Pairing.new(arrivals, @departures(now, was, ruling))
  pairing.pair_sole_copies()
  if came.any(node => pairing.earlier_nodes[node] is none) {
    @follow_imports(edit pairing, now, was, ruling)
    _ = pairing.pair_in_order(came, @before.all_nodes())
  }

  pairing
}

// Of several copies, the old one is the one that old code imports in place of the one that left.
// Otherwise that import could be blamed for a copy which another brought in.
fn Comparison.follow_imports(
  self,
  edit pairing: Pairing,
  now: Download,
  was: Download,
  ruling: Ruling,
) {
  claim pairing.arrivals == old pairing.arrivals and pairing.departures == old pairing.departures

  var importers = @after.all_nodes().filter(node => {
    now.has(node) and @partner(node, pairing, was, ruling) is not none
  })

  while not importers.is_empty() {
    var paired = List<Size>()
    for node in importers {
      earlier = @partner(node, pairing, was, ruling) else panic("each importer is old code")
      imported = @after.graph.nodes[node].imports
      paired += pairing.pair_in_order(imported, @before.graph.nodes[earlier].imports)
    }

    importers = paired.sorted()
  }
}

fn Comparison.partner(self, node: Size, pairing: Pairing, was: Download, ruling: Ruling) -> Size? {
  pairing.earlier_nodes[node]
    else if ruling.is_replaced(node) { none } else { @namesake(node, was) }
}

// The family of each module that left: the page had it, and its namesake is now either off the page
// or replaced.
fn Comparison.departures(self, now: Download, was: Download, ruling: Ruling) -> List<Size?> {
  proved require @are_downloads(now, was)
  claim @are_departures(now.page, ruling, result)

  var departures = List.filled_by(@families.earlier.size, earlier => {
    if was.has(earlier) { @families.earlier[earlier] } else { none }
  })

  prove every node, found in @earlier_nodes {
    if found is some(earlier) and @families.earlier[earlier] is not none {
      @families.members.has(node)
    }
  }

  for at, node in @families.members {
    invariant departures.size == @families.earlier.size
    invariant every earlier, family in departures {
      has_stayed = any done in @families.members[..at] {
        @earlier_nodes[done] == earlier
          and @after.graph.reaches(now.page, done, none)
          and not ruling.is_replaced(done)
      }

      family
        == if @had(now.page, earlier) and not has_stayed {
          @families.earlier[earlier]
        } else {
          none
        }
    }

    if now.has(node) and not ruling.is_replaced(node) and @earlier_nodes[node] is some(earlier) {
      departures[earlier] = none
    }
  }

  departures
}
