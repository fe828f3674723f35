// The terms in which `Comparison.growth` makes its claims about the matching, and what follows from
// those claims.
part of growth

// ## What was decided

// The result is optional for the prover's sake, to which it's none if the matching doesn't return.
fn Comparison.known_matching(self, page: Size) -> Matching? { @compared_page(page).matching() }

// The module in another of pnpm's folders that this one is taken for, on this page.
pub spec fn Comparison.upgraded_from(self, page: Int, node: Int) -> Size? {
  opaque
  if 0 <= page < @after.budgets.size and @known_matching(page) is some(matching) {
    matching.pair_of(node)
  } else {
    none
  }
}

// What was decided about the page's versions.
spec fn Comparison.ruling_on(self, page: Int) -> Ruling {
  opaque
  if 0 <= page < @after.budgets.size and @known_matching(page) is some(matching) {
    matching.ruling
  } else {
    Ruling {}
  }
}

// ## What's claimed of that

// Whether each module that's kept was just one module, with its name or a copy's, and the other way
// round.
pub spec fn Comparison.is_one_to_one(self, page: Int) -> Bool {
  every node in 0..@after.graph.nodes.size {
    every earlier in 0..@before.graph.nodes.size {
      if @is_kept(page, node, earlier) {
        (are_same(@after, node, @before, earlier) or are_copies(@after, node, @before, earlier))
          and (every other in 0..@after.graph.nodes.size {
            if @is_kept(page, other, earlier) { other == node }
          })
          and every other in 0..@before.graph.nodes.size {
            if @is_kept(page, node, other) { other == earlier }
          }
      }
    }
  }
}

// Whether no module is new while a copy of it is gone, unless its whole version is new.
pub spec fn Comparison.pairs_all_copies(self, page: Int) -> Bool {
  every node in 0..@after.graph.nodes.size {
    every earlier in 0..@before.graph.nodes.size {
      if are_copies(@after, node, @before, earlier) and not @ruling_on(page).is_extra(node) {
        not (@is_new(page, node) and @is_gone(page, earlier))
      }
    }
  }
}

// Whether the ruling only touches modules in pnpm's folders, of whose package the page has several
// versions.
spec fn Comparison.only_rules_on_several_versions(self, page: Int, ruling: Ruling) -> Bool {
  every node in 0..@after.graph.nodes.size {
    if ruling.is_replaced(node) or ruling.is_extra(node) {
      @families.later[node] is not none and @has_several_versions(page, node)
    }
  }
}

pub spec fn Comparison.has_several_versions(self, page: Int, node: Int) -> Bool {
  @versions.later.versions.get(node) is some(some(version))
    and @versions.packages.get(version) is some(package)
    and @versions.has_several(package, file => @after.graph.reaches(page, file, none))
}

// Whether each replaced module that old code imports just as it did is still old code.
spec fn Comparison.blames_no_unchanged_import(self, page: Int) -> Bool {
  every from in 0..@after.graph.nodes.size {
    every was_from in 0..@before.graph.nodes.size {
      if @is_kept(page, from, was_from) {
        every to in @after.graph.nodes[from].imports {
          if @ruling_on(page).is_replaced(to) and @imported_namesake(page, was_from, to) {
            not @is_new(page, to)
          }
        }
      }
    }
  }
}

// ## What follows

// Nobody is blamed for a line that was there before. If old code imports a new module, what that
// code was before didn't import a module of that name. `Comparison.growth` claims what this
// requires of the matching.
pub proof fn entrance_was_added(comparison: Comparison, page: Int, from: Int, to: Int) {
  require 0 <= page < comparison.after.budgets.size,
    comparison.after.graph.is_way_in(page, from, to)
  require comparison.is_new(page, to), not comparison.is_new(page, from)
  require comparison.blames_no_unchanged_import(page)
  claim every was_from in 0..comparison.before.graph.nodes.size {
    every was_to in 0..comparison.before.graph.nodes.size {
      if comparison.is_kept(page, from, was_from)
          and are_same(comparison.after, to, comparison.before, was_to) {
        not comparison.before.graph.links(was_from, was_to, none)
      }
    }
  } by {
    old_imports_are_old(comparison, page, was_from, was_to)
  }
}

// An upgrade alone blames no import. A module in one of pnpm's folders is new only if the page has
// more copies of it than it had, or several versions of its package. `Comparison.growth` claims
// what this requires of the matching.
pub proof fn new_copy_is_one_more(comparison: Comparison, page: Int, node: Int) {
  require comparison.is_one_to_one(page), comparison.pairs_all_copies(page)
  require comparison.is_new(page, node), are_copies(comparison.after, node, comparison.after, node)
  require comparison.only_rules_on_several_versions(page, comparison.ruling_on(page))
  require not comparison.has_several_versions(page, node)
  claim comparison.copies_now(page, node).size > comparison.copies_before(page, node).size

  others = comparison.copies_now(page, node).filter(other => other != node)
  prove 0 <= node < comparison.after.graph.nodes.size
    and comparison.after.graph.reaches(page, node, none)
  prove not comparison.ruling_on(page).is_extra(node)
  copy_is_listed(comparison, page, node, node)
  prove others.size < comparison.copies_now(page, node).size
  prove every earlier in comparison.copies_before(page, node) {
    comparison.is_kept(page, comparison.kept_as(page, earlier), earlier)
  }

  prove every earlier in comparison.copies_before(page, node) {
    others.has(comparison.kept_as(page, earlier))
  } by {
    spec later = comparison.kept_as(page, earlier)
    prove pnpm.family_of(comparison.after, later) == pnpm.family_of(comparison.before, earlier)
    prove are_copies(comparison.after, node, comparison.after, later)
    copy_is_listed(comparison, page, node, later)
    prove comparison.copies_now(page, node).has(later) and later != node
  }

  pigeonhole(
    comparison.copies_before(page, node),
    earlier => comparison.kept_as(page, earlier),
    others,
  )
}

// The copies of a module of the later build that are on the page, and that were on it.
pub spec fn Comparison.copies_now(self, page: Int, node: Int) -> [Int] {
  range_list(0, @after.graph.nodes.size).filter(
    other => are_copies(@after, node, @after, other) and @after.graph.reaches(page, other, none)
  )
}

pub spec fn Comparison.copies_before(self, page: Int, node: Int) -> [Int] {
  range_list(0, @before.graph.nodes.size)
    .filter(earlier => are_copies(@after, node, @before, earlier) and @had(page, earlier))
}
