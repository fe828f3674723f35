// Why a Tree's jumps and totals agree with climbing it a step at a time.
part of tree

pub proof fn leaf_changes_no_climb(parents: [Size], parent: Size) {
  claim every node in 0..parents.size {
    every limit in 0..=parents.size {
      climb(parents + [parent], node, limit) == climb(parents, node, limit)
    }
  }
}

pub proof fn climbs_join(parents: [Size], node: Int, halfway: Int, limit: Int) {
  claim if limit <= halfway {
    climb(parents, climb(parents, node, halfway), limit) == climb(parents, node, limit)
  }
}

// The values of the nodes whose climb to `limit` ends at `upper`.
spec fn gathered(parents: [Size], values: [Int], upper: Int, limit: Int) -> Int {
  range_list(0, values.size)
    .sum(node => if climb(parents, node, limit) == upper { values[node] } else { 0 })
}

// Lowering the limit past `node` moves all that had gathered there to its parent.
proof fn gather_one_more(parents: [Size], values: [Int], node: Int) {
  require 0 < node < parents.size, parents[node] < node
  claim every upper in 0..node {
    gathered(parents, values, upper, node - 1)
      == gathered(parents, values, upper, node)
        + if upper == parents[node] { gathered(parents, values, node, node) } else { 0 }
  }

  prove every lower in 0..values.size {
    climb(parents, lower, node - 1)
      == if climb(parents, lower, node) == node {
        parents[node]
      } else {
        climb(parents, lower, node)
      }
  }
}
