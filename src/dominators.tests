import graph { Graph }
import random
import ./imports { Node }
import ./model { graph_of }
import ./sizes { Sizes }

fn graph_from(targets: [List<Size>]) -> ImportGraph {
  ImportGraph.new(targets.map(imported => Node {
    name: "",
    sizes: Sizes.everywhere(1),
    imports: imported,
  }))
}

test "a node dominates what can't be reached around it" {
  dominators = Dominators.of(graph_of([(0, 1), (1, 2), (1, 3), (2, 4), (3, 4), (3, 5), (6, 5)]), 0)
  expect dominators.bytes_behind(1) == 11_111 and dominators.bytes_behind(3) == 10_100
  expect dominators.reaches_around(4, 3) and not dominators.reaches_around(5, 3)
  expect dominators.reaches_around(5, 6) and not dominators.reaches_around(6, 5)
}

// The proofs rule out a wrong tree, but not that the check panics.
test "the tree is the graph library's, in long and tangled graphs" (seed: u64) {
  var rng = random.new(seed)
  size = 2 + rng.below(200)
  reach = 1 + rng.below(size)
  targets = List.filled_by(size, node => List.filled_by(1 + rng.below(3), _ => {
    Size((node + 1 - reach / 2 + rng.below(reach + 1)).clamp(1, size - 1))
  }))

  dominators = Dominators.of(graph_from(targets), 0)
  expected =
    Graph.of(targets, (edges, imported) => for to in imported { edges.add(to) }).dominators(0)
  nodes = dominators.walk.nodes
  for rank in 1..nodes.size {
    expect expected.immediate_dominator(nodes[rank]) == nodes[dominators.tree.parents[rank]]
  }
}

test "the check refuses a tree that overlooks a second way in" {
  var chain = Tree.new()
  for parent in 0..2 { chain.add(parent) }
  expect is_entered_from_above(chain, [[], [0], [1]])
  expect not is_entered_from_above(chain, [[], [0], [1, 0]])
}

// Without the shortcuts and the jumps, this would take billions of steps.
test "a long chain whose end imports all that the page does is quick" {
  length = 50_000
  leaves = List<Size>.filled_by(length, at => length + 1 + at)
  var targets =
    List<List<Size>>.filled_by(2 * length + 1, node => if node < length { [node + 1] } else { [] })
  targets[0] = leaves + [1]
  targets[length] = leaves + List<Size>.filled_by(length, at => at + 1)
  dominators = Dominators.of(graph_from(targets), 0)
  expect dominators.bytes_behind(1) == length and dominators.bytes_behind(length) == 1
}
