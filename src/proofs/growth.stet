// Terms and lemmas for the proofs of `Comparison.new` and `Comparison.growth`.
part of growth

// Whether `found` is the same node in the other build, or none if that has no such node.
spec fn is_match(build: Build, node: Int, other: Build, found: Size?) -> Bool {
  (if found is some(earlier) { are_same(build, node, other, earlier) })
    and every earlier in 0..other.graph.nodes.size {
      if are_same(build, node, other, earlier) { found == earlier }
    }
}

spec fn lists_first_nodes(ids: Map<(Bool, Text), Size>, build: Build, count: Int) -> Bool {
  0 <= count <= build.graph.nodes.size
    and (every key, id in ids {
      id < count and key.0 == (id < build.budgets.size) and key.1 == build.graph.nodes[id].name
    })
    and every id in 0..count {
      ids.get((id < build.budgets.size, build.graph.nodes[id].name)) == id
    }
}

spec fn Comparison.marked_bytes(self, page: Int, marks: [Bool]) -> Int {
  @bytes_before(page, earlier => marks.get(earlier) == true)
}

proof fn one_more_mark(comparison: Comparison, page: Int, marks: [Bool], earlier: Int) {
  require 0 <= earlier < marks.size,
    marks.size == comparison.before.graph.nodes.size,
    not marks[earlier]
  claim comparison.marked_bytes(page, marks.with_item_at(earlier, true))
    == comparison.marked_bytes(page, marks) + comparison.size_before(page, earlier)
}

// If old code imported a module before, the page had that module too.
proof fn old_imports_are_old(comparison: Comparison, page: Int, was_from: Int, was_to: Int) {
  require comparison.had(page, was_from)
  claim if comparison.before.graph.links(was_from, was_to, none) { comparison.had(page, was_to) }

  prove every earlier_page in 0..comparison.before.budgets.size {
    if comparison.before.graph.reaches(earlier_page, was_from, none)
        and comparison.before.graph.links(was_from, was_to, none) {
      comparison.before.graph.reaches(earlier_page, was_to, none)
    }
  } by {
    imports.chain_extends(comparison.before.graph, earlier_page, was_from, was_to, none)
  }
}
