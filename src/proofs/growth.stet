// Terms and lemmas for the proofs of `Comparison.new` and `Comparison.growth`.
part of growth

// Whether `found` is the same node in the other build, or none if that has no such node.
spec fn is_match(build: Build, node: Int, other: Build, found: Size?) -> Bool {
  (if found is some(earlier) { are_same(build, node, other, earlier) })
    and every earlier in 0..other.graph.nodes.size {
      if are_same(build, node, other, earlier) { found == earlier }
    }
}

spec fn lists_first_nodes(ids: Map<(Bool, Text), Size>, build: Build, count: Int) -> Bool {
  0 <= count <= build.graph.nodes.size
    and (every key, id in ids {
      id < count and key.0 == (id < build.budgets.size) and key.1 == build.graph.nodes[id].name
    })
    and every id in 0..count {
      ids.get((id < build.budgets.size, build.graph.nodes[id].name)) == id
    }
}

spec fn marked_bytes(build: Build, marks: [Bool]) -> Int {
  build.graph.bytes_where(node => marks.get(node) == true)
}

proof fn one_more_mark(build: Build, marks: [Bool], node: Int) {
  require 0 <= node < marks.size, marks.size == build.graph.nodes.size, not marks[node]
  claim marked_bytes(build, marks.with_item_at(node, true))
    == marked_bytes(build, marks) + build.graph.nodes[node].bytes
}
