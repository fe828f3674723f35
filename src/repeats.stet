// Decides whether a rebuild is the same build again.
import ./growth { Comparison, are_same }
import ./imports
import ./report { Build }

part proofs/repeats

// Whether `other` has this node on the page too, with the same size and all of its imports.
spec fn is_also_in(build: Build, node: Int, other: Build, page: Int) -> Bool {
  any twin in 0..other.graph.nodes.size {
    are_same(build, node, other, twin)
      and other.graph.reaches(page, twin, none)
      and build.graph.size_on(page, node) == other.graph.size_on(page, twin)
      and every target in build.graph.nodes[node].imports {
        any other_target in other.graph.nodes[twin].imports {
          are_same(build, target, other, other_target)
        }
      }
  }
}

spec fn is_page_within(build: Build, other: Build, page: Int) -> Bool {
  every node in 0..build.graph.nodes.size {
    if build.graph.reaches(page, node, none) { is_also_in(build, node, other, page) }
  }
}

// Whether whoever is shown `before` misses nothing about `after`. A metafile also lists code that
// no page loads, which may differ.
pub spec fn stands_for(before: Build, after: Build) -> Bool {
  before == after
    or ((before.is_metafile or after.is_metafile)
      and before.budgets == after.budgets
      and every page in 0..after.budgets.size {
        is_page_within(after, before, page) and is_page_within(before, after, page)
      })
}

pub fn is_repeat(before: Frozen<Build>, after: Frozen<Build>) -> Bool {
  claim if result { stands_for(before, after) }
  claim if before == after { result }

  if before == after { return true }
  if not (before.is_metafile or after.is_metafile) or before.budgets != after.budgets {
    return false
  }

  comparison = Comparison.new(before, after)
  for page in 0..after.page_count() {
    if not is_same_page(comparison, page) { return false }

    proof twins_make_the_same_page(before, after, page)
  }

  true
}

// If all that's on the page imports what it did, then nothing has come or gone.
fn is_same_page(comparison: Comparison, page: Size) -> Bool {
  claim if result { has_twins(comparison.before, comparison.after, page) }

  (before, after) = (comparison.before, comparison.after)
  if comparison.earlier_node(page) != page { return false }

  download = after.graph.download(page)
  for node in 0..after.graph.nodes.size {
    if not download.has(node) { continue }

    earlier = comparison.earlier_node(node) else return false
    if after.bytes(page, node) != before.bytes(page, earlier) { return false }
    if not has_same_imports(comparison, node, earlier) { return false }
  }

  true
}

// In both builds, a node's imports are in order of name.
fn has_same_imports(comparison: Comparison, node: Size, earlier: Size) -> Bool {
  claim if result {
    are_same_imports(comparison.before, comparison.after, node, earlier)
  }

  now = comparison.after.graph.nodes[node].imports
  was = comparison.before.graph.nodes[earlier].imports
  now.size == was.size and every at, target in now { comparison.earlier_node(target) == was[at] }
}
