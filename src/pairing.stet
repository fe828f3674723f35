// Pairs the modules that came to a page with copies of them that left it, one to one.

// Each list has an item for each node of a build. Modules of one family are copies of each other.
pub type Pairing {
  // The family of each module that came, and of each that left.
  pub readonly arrivals: List<Size?>,
  pub readonly departures: List<Size?>,
  // The partner of each node of the later build, and of each node of the earlier one.
  pub readonly earlier_nodes: List<Size?>,
  pub readonly later_nodes: List<Size?>,
}

pub fn Pairing.new(take arrivals: List<Size?>, take departures: List<Size?>) -> Pairing {
  earlier_nodes = List<Size?>.filled(arrivals.size, none)
  later_nodes = List<Size?>.filled(departures.size, none)
  Pairing { arrivals, departures, earlier_nodes, later_nodes }
}

// The family of a module that came, so long as it has no partner.
fn Pairing.wanted_by(self, node: Size) -> Size? {
  if @earlier_nodes[node] is none { @arrivals[node] } else { none }
}

// The same, for one that left.
fn Pairing.offered_by(self, earlier: Size) -> Size? {
  if @later_nodes[earlier] is none { @departures[earlier] } else { none }
}

fn Pairing.join(edit self, node: Size, earlier: Size) {
  @earlier_nodes[node] = earlier
  @later_nodes[earlier] = node
}

// Where just one module of a family came and just one left, they're the same.
pub fn Pairing.pair_sole_copies(edit self) {
  (came, left) =
    (sole_members(@arrivals, @departures.size), sole_members(@departures, @departures.size))
  for family, member in came {
    if member is some(node) and left[family] is some(earlier) { @join(node, earlier) }
  }
}

// For each family, its member if it has just one.
fn sole_members(families: [Size?], family_count: Size) -> List<Size?> {
  var members = List<Size?>.filled(family_count, none), is_seen = List.filled(family_count, false)
  for node, found in families {
    family = found else continue
    members[family] = if is_seen[family] { none } else { node }
    is_seen[family] = true
  }

  members
}

// Gives each of the nodes in turn the first of its family that's free among the earlier ones, and
// returns those that got one.
pub fn Pairing.pair_in_order(edit self, nodes: [Size], earlier_nodes: [Size]) -> List<Size> {
  if nodes.all(node => @wanted_by(node) is none) { return [] }

  var offers = Map<Size, List<Size>>(), paired = List<Size>()
  for earlier in reverse earlier_nodes {
    if @offered_by(earlier) is some(family) { offers.get_or_insert(family, []).push(earlier) }
  }

  for node in nodes {
    family = @wanted_by(node) else continue
    edit free = offers.get(family) else continue
    earlier = free.pop() else continue
    @join(node, earlier)
    paired.push(node)
  }

  paired
}
