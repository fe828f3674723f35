// Pairs the modules that came to a page with copies of them that left it, one to one.

// Each list has an item for each node of a build. Modules of one family are copies of each other.
pub type Pairing {
  // The family of each module that came, and of each that left.
  pub readonly arrivals: List<Size?>,
  pub readonly departures: List<Size?>,
  // The partner of each node of the later build, and of each node of the earlier one.
  pub readonly earlier_nodes: List<Size?>,
  pub readonly later_nodes: List<Size?>,
}

pub fn Pairing.new(take arrivals: List<Size?>, take departures: List<Size?>) -> Pairing {
  earlier_nodes = List<Size?>.filled(arrivals.size, none)
  later_nodes = List<Size?>.filled(departures.size, none)
  Pairing { arrivals, departures, earlier_nodes, later_nodes }
}

// The family of a module that came, so long as it has no partner.
fn Pairing.wanted_by(self, node: Size) -> Size? {
  if @earlier_nodes[node] is none { @arrivals[node] } else { none }
}

// The same, for one that left.
fn Pairing.offered_by(self, earlier: Size) -> Size? {
  if @later_nodes[earlier] is none { @departures[earlier] } else { none }
}

fn Pairing.join(edit self, node: Size, earlier: Size) {
  @earlier_nodes[node] = earlier
  @later_nodes[earlier] = node
}

// Gives each of the nodes in turn the first of its family that's free among the earlier ones.
pub fn Pairing.pair_in_order(edit self, nodes: [Size], earlier_nodes: [Size]) {
  var offers = Map<Size, List<Size>>()
  for earlier in reverse earlier_nodes {
    if @offered_by(earlier) is some(family) { offers.get_or_insert(family, []).push(earlier) }
  }

  for node in nodes {
    family = @wanted_by(node) else continue
    edit free = offers.get(family) else continue
    if free.pop() is some(earlier) { @join(node, earlier) }
  }
}
