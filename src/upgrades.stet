// Finds the modules that are still on a page, but in another of pnpm's folders.
//
// Each page is matched by itself, since pages may use different versions of a package.
part of growth

// A page's modules now and before, and which of those that came are paired with ones that left.
data Survey { now: Download, was: Download?, upgrades: Pairing? }

fn Survey.upgraded_from(self, node: Int) -> Size? {
  pairs = try @upgrades
  try pairs.earlier_nodes.get(node)
}

fn Comparison.survey(self, page: Size) -> Survey {
  require page < @after.page_count()
  claim every node in 0..@after.graph.nodes.size {
    result.now.has(node) == @after.graph.reaches(page, node, none)
  }

  claim every earlier in 0..@before.graph.nodes.size {
    (result.was?.has(earlier) == true) == @had(page, earlier)
  }

  claim result.was?.page == @earlier_nodes[page]
  claim @are_upgrades(page, node => result.upgraded_from(node))

  now = @after.graph.download(page)
  was = @earlier_nodes[page].map(earlier_page => @before.graph.download(earlier_page))
  prove every earlier in 0..@before.graph.nodes.size {
    (was?.has(earlier) == true) == @had(page, earlier)
  }

  upgrades = if was is some(then) { @upgrades(now, then) } else { none }
  Survey { now, was, upgrades }
}

// The module of the same whole name, if the page had that.
fn Comparison.namesake(self, node: Size, was: Download) -> Size? {
  earlier = try @earlier_nodes[node]
  if was.has(earlier) { earlier } else { none }
}

// Pairs each module that came to the page with a copy of it that left, while there is one. This is
// none if no such module came.
fn Comparison.upgrades(self, now: Download, was: Download) -> Pairing? {
  proved require @are_downloads(now, was)
  claim if result is some(pairs) {
    pairs.arrivals.size == @earlier_nodes.size
      and (every node, family in pairs.arrivals {
        family == if @came(now.page, node) { @families.later[node] } else { none }
      })
      and @are_departures(now.page, pairs.departures)
      and every node in 0..pairs.arrivals.size {
        every earlier in 0..pairs.departures.size { not pairs.could_join(node, earlier) }
      }
  } else {
    every node, family in @families.later { family is none or not @came(now.page, node) }
  }

  came = @families.members.filter(node => now.has(node) and @namesake(node, was) is none)
  if came.is_empty() { return none }

  var arrivals = List<Size?>.filled(@families.later.size, none)
  for node in came { arrivals[node] = @families.later[node] }

  var pairing = Pairing.new(arrivals, @departures(now, was))
  pairing.pair_sole_copies()
  if came.any(node => pairing.earlier_nodes[node] is none) {
    @follow_imports(edit pairing, now, was)
    _ = pairing.pair_in_order(came, @before.all_nodes())
  }

  pairing
}

// Of several copies, the old one is the one that old code imports in place of the one that left.
// Otherwise that import could be blamed for a copy which another brought in.
fn Comparison.follow_imports(self, edit pairing: Pairing, now: Download, was: Download) {
  claim pairing.arrivals == old pairing.arrivals and pairing.departures == old pairing.departures

  var importers = @after.all_nodes()
    .filter(node => { now.has(node) and @partner(node, pairing, was) is not none })

  while not importers.is_empty() {
    var paired = List<Size>()
    for node in importers {
      earlier = @partner(node, pairing, was) else panic("each importer is old code")
      imported = @after.graph.nodes[node].imports
      paired += pairing.pair_in_order(imported, @before.graph.nodes[earlier].imports)
    }

    importers = paired.sorted()
  }
}

fn Comparison.partner(self, node: Size, pairing: Pairing, was: Download) -> Size? {
  pairing.earlier_nodes[node] else @namesake(node, was)
}

// The family of each module that the page had, and has no longer under that whole name.
fn Comparison.departures(self, now: Download, was: Download) -> List<Size?> {
  proved require @are_downloads(now, was)
  claim @are_departures(now.page, result)

  var departures = List.filled_by(@families.earlier.size, earlier => {
    if was.has(earlier) { @families.earlier[earlier] } else { none }
  })

  prove every node, found in @earlier_nodes {
    if found is some(earlier) and @families.earlier[earlier] is not none {
      @families.members.has(node)
    }
  }

  for at, node in @families.members {
    invariant departures.size == @families.earlier.size
    invariant every earlier, family in departures {
      has_stayed = any done in @families.members[..at] {
        @earlier_nodes[done] == earlier and @after.graph.reaches(now.page, done, none)
      }

      family
        == if @had(now.page, earlier) and not has_stayed {
          @families.earlier[earlier]
        } else {
          none
        }
    }

    if now.has(node) and @earlier_nodes[node] is some(earlier) { departures[earlier] = none }
  }

  departures
}
