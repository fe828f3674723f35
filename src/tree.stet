// A tree that grows a leaf at a time. Its nodes are numbered as they're added, from the root, 0.
part proofs/tree

pub type Tree {
  // The root's is itself.
  pub readonly parents: List<Size> = [0],
  // An ancestor of each node. They skip 1, 3, 7, 15 … levels, so that a climb takes log n steps.
  jumps: List<Size> = [0],
  depths: List<Size> = [0],
}
  claim @parents.size >= 1 and @jumps.size == @parents.size and @depths.size == @parents.size
  claim every node, parent in @parents { parent < node or (node == 0 and parent == 0) }
  claim every node, jump in @jumps { climb(@parents, node, jump) == jump }

// The first node that's numbered `limit` or less, on the way from `node` up to the root.
pub spec fn climb(parents: [Size], node: Int, limit: Int) -> Int {
  claim result <= node
  decreases max(node, 0)

  if node <= limit or node <= 0 or node >= parents.size or parents[node] >= node { return node }
  climb(parents, parents[node], limit)
}

// A node counts as being above itself.
pub spec fn Tree.is_above(self, upper: Int, lower: Int) -> Bool {
  climb(@parents, lower, upper) == upper
}

pub fn Tree.new() -> Tree {
  claim result.parents == [0]

  Tree {}
}

pub fn Tree.add(edit self, parent: Size) {
  require parent < @parents.size
  claim @parents == old @parents + [parent]

  near = @jumps[parent]
  far = @jumps[near]
  are_even = @depths[parent] - @depths[near] == @depths[near] - @depths[far]
  proof leaf_changes_no_climb(@parents, parent)
  proof climbs_join(@parents, parent, near, far)
  @jumps.push(if are_even { far } else { parent })
  @depths.push(@depths[parent] + 1)
  @parents.push(parent)
}

pub fn Tree.ancestor_up_to(self, node: Size, limit: Size) -> Size {
  require node < @parents.size
  claim result == climb(@parents, node, limit)

  var at = node
  while at > limit {
    // A jump that doesn't pass the limit leaves the answer as it was.
    invariant at <= node and climb(@parents, at, limit) == climb(@parents, node, limit)

    proof climbs_join(@parents, at, @jumps[at], limit)
    at = if @jumps[at] >= limit { @jumps[at] } else { @parents[at] }
  }

  at
}

// Adds to each node's value those of all the nodes below it.
pub fn Tree.totals(self, values: [Int]) -> List<Int> {
  require values.size == @parents.size
  claim result.size == values.size
  claim every upper, total in result {
    total == range_list(0, values.size)
      .sum(lower => if @is_above(upper, lower) { values[lower] } else { 0 })
  }

  var totals = copy values
  for node in reverse 1..values.size {
    invariant every upper, total in totals {
      total == gathered(@parents, values, upper, max(upper, node - 1))
    }

    proof gather_one_more(@parents, values, node)
    totals[@parents[node]] += totals[node]
  }

  totals
}
