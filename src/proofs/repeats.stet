// Why two builds have the same page, if all that the later one reaches imports what it did.
part of repeats

// Whether `earlier` is the same node in the build before, with the same size and the same imports.
spec fn is_twin(before: Build, after: Build, page: Int, node: Int, earlier: Int) -> Bool {
  are_same(after, node, before, earlier)
    and after.graph.size_on(page, node) == before.graph.size_on(page, earlier)
    and are_same_imports(before, after, node, earlier)
}

spec fn are_same_imports(before: Build, after: Build, node: Int, earlier: Int) -> Bool {
  after.graph.nodes.get(node) is some(now)
    and before.graph.nodes.get(earlier) is some(was)
    and now.imports.size == was.imports.size
    and every at, target in now.imports { are_same(after, target, before, was.imports[at]) }
}

spec fn has_twins(before: Build, after: Build, page: Int) -> Bool {
  are_same(after, page, before, page) and every node in 0..after.graph.nodes.size {
    if after.graph.reaches(page, node, none) {
      any earlier in 0..before.graph.nodes.size { is_twin(before, after, page, node, earlier) }
    }
  }
}

// Whether these are twins, and each is on the page.
spec fn is_pair(before: Build, after: Build, page: Int, node: Int, earlier: Int) -> Bool {
  is_twin(before, after, page, node, earlier)
    and after.graph.reaches(page, node, none)
    and before.graph.reaches(page, earlier, none)
}

proof fn imports_are_pairs(before: Build, after: Build, page: Int, node: Int, earlier: Int) {
  require has_twins(before, after, page), is_pair(before, after, page, node, earlier)
  claim every at, target in after.graph.nodes[node].imports {
    is_pair(before, after, page, target, before.graph.nodes[earlier].imports[at])
  } by {
    imports.chain_extends(after.graph, page, node, target, none)
  }
}

proof fn twins_make_the_same_page(before: Build, after: Build, page: Int) {
  require has_twins(before, after, page)
  claim is_page_within(after, before, page) and is_page_within(before, after, page)

  imports.page_reaches_itself(before.graph, page, none)
  imports.page_reaches_itself(after.graph, page, none)
  prove is_pair(before, after, page, page, page)
  prove every node in 0..after.graph.nodes.size {
    every earlier in 0..before.graph.nodes.size {
      if is_pair(before, after, page, node, earlier) {
        every at, target in after.graph.nodes[node].imports {
          is_pair(before, after, page, target, before.graph.nodes[earlier].imports[at])
        }
      }
    }
  } by {
    imports_are_pairs(before, after, page, node, earlier)
  }

  imports.holds_of_all_reached(after.graph, page, none, node => {
    any earlier in 0..before.graph.nodes.size { is_pair(before, after, page, node, earlier) }
  })

  imports.holds_of_all_reached(before.graph, page, none, earlier => {
    any node in 0..after.graph.nodes.size { is_pair(before, after, page, node, earlier) }
  })
}
