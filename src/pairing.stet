// Pairs the modules that came to a page with copies of them that left it, one to one.

// Each list has an item for each node of a build. Modules of one family are copies of each other.
pub type Pairing {
  // The family of each module that came, and of each that left.
  pub readonly arrivals: List<Size?>,
  pub readonly departures: List<Size?>,
  // The partner of each node of the later build, and of each node of the earlier one.
  pub readonly earlier_nodes: List<Size?>,
  pub readonly later_nodes: List<Size?>,
}
  claim @earlier_nodes.size == @arrivals.size and @later_nodes.size == @departures.size
  // Partners are of one family, and each has only the other.
  claim every node, found in @earlier_nodes {
    if found is some(earlier) {
      earlier < @later_nodes.size
        and @later_nodes[earlier] == node
        and @arrivals[node] is not none
        and @arrivals[node] == @departures[earlier]
    }
  }
  claim every earlier, found in @later_nodes {
    if found is some(node) {
      node < @earlier_nodes.size and @earlier_nodes[node] == earlier
    }
  }
  claim every method {
    @arrivals == old @arrivals and @departures == old @departures
  }

// Whether these are of one family, and neither has a partner.
pub spec fn Pairing.could_join(self, node: Int, earlier: Int) -> Bool {
  0 <= node < @arrivals.size
    and 0 <= earlier < @departures.size
    and @arrivals[node] is not none
    and @arrivals[node] == @departures[earlier]
    and @earlier_nodes[node] is none
    and @later_nodes[earlier] is none
}

pub fn Pairing.new(take arrivals: List<Size?>, take departures: List<Size?>) -> Pairing {
  claim result.arrivals == old arrivals and result.departures == old departures
  claim every found in result.earlier_nodes { found is none }

  earlier_nodes = List<Size?>.filled(arrivals.size, none)
  later_nodes = List<Size?>.filled(departures.size, none)
  Pairing { arrivals, departures, earlier_nodes, later_nodes }
}

// The family of a module that came, so long as it has no partner.
fn Pairing.wanted_by(self, node: Size) -> Size? {
  if @earlier_nodes[node] is none { @arrivals[node] } else { none }
}

// The same, for one that left.
fn Pairing.offered_by(self, earlier: Size) -> Size? {
  if @later_nodes[earlier] is none { @departures[earlier] } else { none }
}

fn Pairing.join(edit self, node: Size, earlier: Size) {
  proved require @could_join(node, earlier)

  @earlier_nodes[node] = earlier
  @later_nodes[earlier] = node
}

// Where just one module of a family came and just one left, they're the same.
pub fn Pairing.pair_sole_copies(edit self) {
  proved require every found in @earlier_nodes { found is none }

  (came, left) =
    (sole_members(@arrivals, @departures.size), sole_members(@departures, @departures.size))
  for family, member in came {
    invariant every node, found in @earlier_nodes {
      if found is not none { @arrivals[node] is some(done) and done < family }
    }

    if member is some(node) and left[family] is some(earlier) { @join(node, earlier) }
  }
}

// For each family, its member if it has just one.
fn sole_members(families: [Size?], family_count: Size) -> List<Size?> {
  claim every family, found in result {
    if found is some(node) { node < families.size and families[node] == family }
  }

  var members = List<Size?>.filled(family_count, none), is_seen = List.filled(family_count, false)
  for node, found in families {
    family = found else continue
    members[family] = if is_seen[family] { none } else { node }
    is_seen[family] = true
  }

  members
}

// Gives each of the nodes in turn the first of its family that's free among the earlier ones, and
// returns those that got one.
pub fn Pairing.pair_in_order(edit self, nodes: [Size], earlier_nodes: [Size]) -> List<Size> {
  claim every node in nodes {
    every earlier in earlier_nodes { not @could_join(node, earlier) }
  }

  if nodes.all(node => @wanted_by(node) is none) { return [] }

  var offers = Map<Size, List<Size>>(), paired = List<Size>()
  for at, earlier in reverse earlier_nodes {
    invariant @are_offers(offers, earlier_nodes[at..])

    if @offered_by(earlier) is some(family) { offers.get_or_insert(family, []).push(earlier) }
  }

  for at, node in nodes {
    invariant @are_offers(offers, earlier_nodes)
    invariant every done in nodes[..at] {
      every earlier in earlier_nodes { not @could_join(done, earlier) }
    }

    family = @wanted_by(node) else continue
    edit offered = offers.get(family) else continue
    earlier = @pop_free(edit offered) else continue
    @join(node, earlier)
    paired.push(node)
  }

  paired
}

// Takes nodes off the end, up to the first that has no partner.
fn Pairing.pop_free(self, edit offered: List<Size>) -> Size? {
  claim every earlier in offered { (old offered).has(earlier) }
  claim if result is some(earlier) { (old offered).has(earlier) and @later_nodes[earlier] is none }
  claim every earlier in old offered {
    if @later_nodes.get(earlier) is some(none) {
      result == earlier or (result is not none and offered.has(earlier))
    }
  }

  while offered.pop() is some(earlier) {
    if @later_nodes[earlier] is none { return earlier }
  }

  none
}

// Whether each of the nodes that has no partner is listed under its family, and under no other.
spec fn Pairing.are_offers(self, offers: Map<Size, List<Size>>, earlier_nodes: [Size]) -> Bool {
  (every family, free in offers {
    every earlier in free {
      earlier < @departures.size and @departures[earlier] == family
    }
  })
    and every earlier in earlier_nodes {
      if earlier < @departures.size
          and @later_nodes[earlier] is none
          and @departures[earlier] is some(family) {
        offers.get(family) is some(free) and free.has(earlier)
      }
    }
}
