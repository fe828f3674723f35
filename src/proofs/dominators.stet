// Why the tree in `Dominators` has exactly the real dominators. The numbers here are ranks.
part of dominators

spec fn dominates(walk: Walk, upper: Int, lower: Int) -> Bool {
  0 <= upper < walk.nodes.size
    and 0 <= lower < walk.nodes.size
    and not walk.graph.reaches_around(walk.page, walk.nodes[lower], walk.nodes[upper])
}

spec fn is_link(walk: Walk, from: Int, to: Int) -> Bool {
  0 <= from < walk.nodes.size
    and 0 <= to < walk.nodes.size
    and walk.graph.links(walk.nodes[from], walk.nodes[to], none)
}

// The lists hold only real importers, and all of those among the first `count` ranks.
spec fn are_importers(walk: Walk, importers: [List<Size>], count: Int) -> Bool {
  importers.size == walk.nodes.size and every to, listed in importers {
    (every from in listed { is_link(walk, from, to) }) and every from in 0..count {
      if is_link(walk, from, to) { listed.has(from) }
    }
  }
}

// ## The tree has every dominator

// These two are about the dominators of `lower` that come before `limit`.
spec fn dominators_are_at_most(walk: Walk, lower: Int, limit: Int, bound: Int) -> Bool {
  every upper in 0..limit {
    if dominates(walk, upper, lower) { upper <= bound }
  }
}

spec fn shares_dominators(walk: Walk, lower: Int, limit: Int, other: Int) -> Bool {
  every upper in 0..limit {
    if dominates(walk, upper, lower) { dominates(walk, upper, other) }
  }
}

// A shortcut skips no dominator that comes before `limit`.
spec fn are_shortcuts(walk: Walk, shortcuts: [Size], lowest: [Size], limit: Int) -> Bool {
  shortcuts.size == walk.nodes.size
    and lowest.size == walk.nodes.size
    and every rank in 1..walk.nodes.size {
      shortcuts[rank] < rank
        and shares_dominators(walk, rank, min(rank, limit), shortcuts[rank])
        and dominators_are_at_most(walk, rank, min(rank, limit), lowest[rank])
    }
}

proof fn importer_shares_dominators(walk: Walk, from: Int, to: Int) {
  require is_link(walk, from, to)
  claim every upper in 0..walk.nodes.size {
    if upper != to and dominates(walk, upper, to) { dominates(walk, upper, from) }
  } by {
    imports.detour_extends(
      walk.graph,
      walk.page,
      walk.nodes[from],
      walk.nodes[to],
      walk.nodes[upper],
    )
  }
}

proof fn dominator_comes_first(walk: Walk, upper: Int, lower: Int) {
  claim if dominates(walk, upper, lower) { upper <= lower }
  decreases max(lower, 0)

  if dominates(walk, upper, lower) and upper != lower {
    imports.detour_starts(walk.graph, walk.page, walk.nodes[upper])
    if lower > 0 {
      importer_shares_dominators(walk, walk.finders[lower], lower)
      dominator_comes_first(walk, upper, walk.finders[lower])
    }
  }
}

proof fn dominators_come_first(walk: Walk) {
  claim every lower in 0..walk.nodes.size {
    every upper in 0..walk.nodes.size {
      if dominates(walk, upper, lower) { upper <= lower }
    }
  } by {
    dominator_comes_first(walk, upper, lower)
  }

  claim every rank in 1..walk.nodes.size {
    shares_dominators(walk, rank, rank, walk.finders[rank])
  } by {
    importer_shares_dominators(walk, walk.finders[rank], rank)
  }
}

spec fn has_every_dominator(walk: Walk, parents: [Size]) -> Bool {
  every lower in 0..parents.size {
    every upper in 0..=lower {
      if dominates(walk, upper, lower) { climb(parents, lower, upper) == upper }
    }
  }
}

proof fn leaf_has_every_dominator(walk: Walk, parents: [Size], semi: Int, parent: Size) {
  require 0 < parents.size < walk.nodes.size, has_every_dominator(walk, parents)
  require dominators_are_at_most(walk, parents.size, parents.size, semi)
  require parent == climb(parents, walk.finders[parents.size], semi)
  claim has_every_dominator(walk, parents + [parent])

  rank = parents.size
  dominators_come_first(walk)
  leaf_changes_no_climb(parents, parent)
  prove every upper in 0..rank {
    if dominates(walk, upper, rank) { climb(parents + [parent], rank, upper) == upper }
  } by {
    climbs_join(parents, walk.finders[rank], semi, upper)
  }
}

// ## And no others

spec fn has_no_side_entrance(tree: Tree, importers: [List<Size>]) -> Bool {
  importers.size == tree.parents.size and every rank, listed in importers {
    every importer in listed { tree.is_above(tree.parents[rank], importer) }
  }
}

proof fn ancestor_dominates(walk: Walk, importers: [List<Size>], tree: Tree, upper: Int) {
  require are_importers(walk, importers, walk.nodes.size), has_no_side_entrance(tree, importers)
  require 0 <= upper < walk.nodes.size
  claim every lower in 0..walk.nodes.size {
    if tree.is_above(upper, lower) { dominates(walk, upper, lower) }
  }

  prove every to in 0..walk.nodes.size {
    every from in 0..walk.nodes.size {
      if is_link(walk, from, to) and to != upper and tree.is_above(upper, to) {
        tree.is_above(upper, from)
      }
    }
  } by {
    climbs_join(tree.parents, from, tree.parents[to], upper)
  }

  walk_is_closed(walk)
  imports.holds_around(walk.graph, walk.page, walk.nodes[upper], node => {
    walk.ranks.get(node) is some(some(rank)) and not tree.is_above(upper, rank)
  })
}

proof fn walk_is_closed(walk: Walk) {
  claim every from in 0..walk.ranks.size {
    every to in 0..walk.ranks.size {
      if walk.ranks[from] is not none and walk.graph.links(from, to, none) {
        walk.ranks[to] is not none
      }
    }
  } by {
    imports.chain_extends(walk.graph, walk.page, from, to, none)
  }
}

proof fn tree_has_no_others(walk: Walk, importers: [List<Size>], tree: Tree) {
  require are_importers(walk, importers, walk.nodes.size), has_no_side_entrance(tree, importers)
  require has_every_dominator(walk, tree.parents)
  claim is_dominator_tree(walk, tree)

  dominators_come_first(walk)
  prove every upper in 0..walk.nodes.size {
    every lower in 0..walk.nodes.size {
      if tree.is_above(upper, lower) { dominates(walk, upper, lower) }
    }
  } by {
    ancestor_dominates(walk, importers, tree, upper)
  }
}

spec fn is_dominator_tree(walk: Walk, tree: Tree) -> Bool {
  tree.parents.size == walk.nodes.size and every lower in 0..walk.nodes.size {
    every upper in 0..walk.nodes.size {
      tree.is_above(upper, lower) == dominates(walk, upper, lower)
    }
  }
}

// ## From ranks back to nodes

proof fn detour_is_a_chain(graph: ImportGraph, page: Int, node: Int, avoided: Int) {
  claim if graph.reaches_around(page, node, avoided) { graph.reaches(page, node, none) }
  claim if graph.reaches(page, node, none) and not graph.reaches(page, avoided, none) {
    graph.reaches_around(page, node, avoided)
  }

  prove every chain: imports.Chain {
    if graph.is_chain(chain.steps, page, node, none) and chain.steps.has(avoided) {
      graph.reaches(page, avoided, none)
    }
  } by {
    if chain.steps.find(avoided) is some(at) {
      imports.chain_is_witness(
        graph,
        imports.Chain { steps: chain.steps[..at + 1] },
        page,
        avoided,
        none,
      )
    }
  }
}

// The nodes that `upper` dominates, among those whose ranks are less than `count`.
spec fn is_counted(walk: Walk, upper: Int, count: Int, node: Int) -> Bool {
  walk.ranks.get(node) is some(some(rank)) and rank < count and dominates(walk, upper, rank)
}

proof fn sum_by_rank(walk: Walk, bytes: [Int], upper: Int, count: Int) {
  require 0 <= count <= walk.nodes.size, bytes.size == walk.nodes.size
  require every rank, node in walk.nodes { bytes[rank] == walk.graph.size_on(walk.page, node) }
  claim range_list(0, count).sum(rank => if dominates(walk, upper, rank) { bytes[rank] } else { 0 })
    == walk.graph.bytes_where(walk.page, node => is_counted(walk, upper, count, node))
  decreases count

  if count > 0 {
    sum_by_rank(walk, bytes, upper, count - 1)
    sum_differs_at(
      range_list(0, walk.graph.nodes.size),
      walk.nodes[count - 1],
      node => if is_counted(walk, upper, count, node) {
        walk.graph.size_on(walk.page, node)
      } else {
        0
      },
      node => if is_counted(walk, upper, count - 1, node) {
        walk.graph.size_on(walk.page, node)
      } else {
        0
      },
    )
  }
}

proof fn totals_are_dominated_bytes(walk: Walk, tree: Tree, bytes: [Int], upper: Int) {
  require is_dominator_tree(walk, tree), 0 <= upper < walk.nodes.size, bytes.size == walk.nodes.size
  require every rank, node in walk.nodes { bytes[rank] == walk.graph.size_on(walk.page, node) }
  claim range_list(0, bytes.size)
      .sum(lower => if tree.is_above(upper, lower) { bytes[lower] } else { 0 })
    == dominated_bytes(walk, walk.nodes[upper])

  sum_by_rank(walk, bytes, upper, walk.nodes.size)
}
