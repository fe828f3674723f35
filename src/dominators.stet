// A page's dominator tree. A node *dominates* those that the page can't reach without it.
//
// This is the Semi-NCA method. The graph library has dominators too, but claims nothing of them.
// Here it's proved that the tree has every real dominator, and checked that it has no others.
import ./imports { ImportGraph }
import ./tree { Tree, climb, climbs_join, leaf_changes_no_climb }
import ./walk { Walk }

part proofs/dominators

// The tree's nodes are the walk's ranks.
pub type Dominators { pub readonly walk: Walk, tree: Tree, totals: List<Int> }
  claim is_dominator_tree(@walk, @tree) and @totals.size == @walk.nodes.size
  claim every rank, total in @totals { total == dominated_bytes(@walk, @walk.nodes[rank]) }

// The bytes that the page can only reach through this node, including its own.
pub spec fn dominated_bytes(walk: Walk, upper: Int) -> Int {
  walk.graph.bytes_where(
    walk.page,
    node => walk.graph.reaches(walk.page, node, none)
      and not walk.graph.reaches_around(walk.page, node, upper),
  )
}

pub fn Dominators.of(graph: ImportGraph, page: Size) -> Dominators {
  require page < graph.nodes.size
  claim result.walk.graph == graph and result.walk.page == page

  walk = Walk.of(graph, page)
  importers = importers_by_rank(graph, walk)
  tree = build_tree(walk, semidominators(walk, importers))
  if not is_entered_from_above(tree, importers) { panic("the dominator tree is wrong") }

  proof tree_has_no_others(walk, importers, tree)
  bytes = walk.nodes.map(node => Int(graph.nodes[node].sizes.on(page)))
  totals = tree.totals(bytes)
  prove every rank, total in totals { total == dominated_bytes(walk, walk.nodes[rank]) } by {
    totals_are_dominated_bytes(walk, tree, bytes, rank)
  }

  Dominators { walk, tree, totals }
}

// Whether the page can get to the node without passing through `avoided`.
pub fn Dominators.reaches_around(self, node: Size, avoided: Size) -> Bool {
  require node < @walk.ranks.size, avoided < @walk.ranks.size
  claim result == @walk.graph.reaches_around(@walk.page, node, avoided)

  proof detour_is_a_chain(@walk.graph, @walk.page, node, avoided)
  lower = @walk.ranks[node] else return false
  upper = @walk.ranks[avoided] else return true
  @tree.ancestor_up_to(lower, upper) != upper
}

pub fn Dominators.bytes_behind(self, node: Size) -> Int {
  require node < @walk.ranks.size
  claim result == dominated_bytes(@walk, node)

  @totals[@walk.ranks[node] else panic("the node is on the page")]
}

fn importers_by_rank(graph: ImportGraph, walk: Walk) -> List<List<Size>> {
  proved require walk.graph == graph
  claim are_importers(walk, result, walk.nodes.size)

  var importers = List.filled(walk.nodes.size, List<Size>())
  for from, node in walk.nodes {
    invariant are_importers(walk, importers, from)

    for at, target in graph.nodes[node].imports {
      invariant are_importers(walk, importers, from)
      invariant every earlier in graph.nodes[node].imports[..at] {
        walk.ranks[earlier] is some(to) and importers[to].has(from)
      }

      importers[walk.ranks[target] else panic("what the page imports is on it")].push(from)
    }
  }

  importers
}

// For each rank, the lowest from which a chain leads to it through higher ranks alone.
fn semidominators(walk: Walk, importers: [List<Size>]) -> List<Size> {
  proved require are_importers(walk, importers, walk.nodes.size)

  // That chain bypasses every rank in between.
  claim result.size == walk.nodes.size
  claim every rank, semi in result { dominators_are_at_most(walk, rank, rank, semi) }

  // Each rank that's done has a shortcut up the walk, with the lowest answer that it skips.
  var semis = copy walk.finders, shortcuts = copy walk.finders, lowest = copy walk.finders
  proof dominators_come_first(walk)
  for rank in reverse 1..walk.nodes.size {
    invariant semis.size == walk.nodes.size
    invariant every other, semi in semis { dominators_are_at_most(walk, other, other, semi) }

    var semi = semis[rank]
    for importer in importers[rank] {
      proof importer_shares_dominators(walk, importer, rank)
      var at = importer
      while at > rank {
        invariant are_shortcuts(walk, shortcuts, lowest, rank)
          and dominators_are_at_most(walk, rank, rank, semi)
        invariant at < walk.nodes.size and shares_dominators(walk, rank, rank, at)

        next = shortcuts[at]
        if next > rank {
          lowest[at] = min(lowest[at], lowest[next])
          shortcuts[at] = shortcuts[next]
        }

        semi = min(semi, lowest[at])
        at = shortcuts[at]
      }

      semi = min(semi, at)
    }

    semis[rank] = semi
    lowest[rank] = semi
  }

  semis
}

// A node's nearest dominator is the first ancestor of its finder that can't be bypassed.
fn build_tree(walk: Walk, semis: [Size]) -> Tree {
  proved require semis.size == walk.nodes.size
  proved require every rank, semi in semis { dominators_are_at_most(walk, rank, rank, semi) }
  claim result.parents.size == walk.nodes.size and has_every_dominator(walk, result.parents)

  var tree = Tree.new()
  for rank in 1..walk.nodes.size {
    invariant tree.parents.size == rank and has_every_dominator(walk, tree.parents)

    parent = tree.ancestor_up_to(walk.finders[rank], semis[rank])
    proof leaf_has_every_dominator(walk, tree.parents, semis[rank], parent)
    tree.add(parent)
  }

  tree
}

// Whether each importer of a node is at or below that node's parent. If so, the only way in to a
// branch of the tree is through its top.
fn is_entered_from_above(tree: Tree, importers: [List<Size>]) -> Bool {
  require importers.size == tree.parents.size
  claim if result { has_no_side_entrance(tree, importers) }

  for rank, parent in tree.parents {
    for importer in importers[rank] {
      if tree.ancestor_up_to(importer, parent) != parent { return false }
    }
  }

  true
}
