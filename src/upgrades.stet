// Finds the modules that are still on a page, but in another of pnpm's folders.
//
// Each page is matched by itself, since pages may use different versions of a package.
part of growth

// The module of the same whole name, if the page had that.
fn Comparison.namesake(self, node: Size, was: Download) -> Size? {
  earlier = try @earlier_nodes[node]
  if was.has(earlier) { earlier } else { none }
}

// Pairs each module that came to the page with a copy of it that left, while there is one. This is
// none if no such module came.
fn Comparison.upgrades(self, now: Download, was: Download) -> Pairing? {
  came = @families.members.filter(node => now.has(node) and @namesake(node, was) is none)
  if came.is_empty() { return none }

  var arrivals = List<Size?>.filled(@families.later.size, none)
  for node in came { arrivals[node] = @families.later[node] }

  var pairing = Pairing.new(arrivals, @departures(now, was))
  pairing.pair_sole_copies()
  if came.any(node => pairing.earlier_nodes[node] is none) {
    @follow_imports(edit pairing, now, was)
    _ = pairing.pair_in_order(came, @before.all_nodes())
  }

  pairing
}

// Of several copies, the old one is the one that old code imports in place of the one that left.
// Otherwise that import could be blamed for a copy which another brought in.
fn Comparison.follow_imports(self, edit pairing: Pairing, now: Download, was: Download) {
  var importers = @after.all_nodes()
    .filter(node => { now.has(node) and @partner(node, pairing, was) is not none })

  while not importers.is_empty() {
    var paired = List<Size>()
    for node in importers {
      earlier = @partner(node, pairing, was) else panic("each importer is old code")
      imported = @after.graph.nodes[node].imports
      paired += pairing.pair_in_order(imported, @before.graph.nodes[earlier].imports)
    }

    importers = paired.sorted()
  }
}

fn Comparison.partner(self, node: Size, pairing: Pairing, was: Download) -> Size? {
  pairing.earlier_nodes[node] else @namesake(node, was)
}

// The family of each module that the page had, and has no longer under that whole name.
fn Comparison.departures(self, now: Download, was: Download) -> List<Size?> {
  var departures = List.filled_by(@families.earlier.size, earlier => {
    if was.has(earlier) { @families.earlier[earlier] } else { none }
  })

  for node in @families.members {
    if now.has(node) and @earlier_nodes[node] is some(earlier) { departures[earlier] = none }
  }

  departures
}
