// Terms and lemmas for the proof that copies are matched one to one, and as far as they can be.
part of growth

// Whether this node of the later build is looking for a pair. It's on the page and isn't extra, and
// either it's replaced or the page had no namesake of it.
spec fn Comparison.came(self, page: Int, ruling: Ruling, node: Int) -> Bool {
  0 <= node < @earlier_nodes.size
    and @after.graph.reaches(page, node, none)
    and not ruling.is_extra(node)
    and (ruling.is_replaced(node)
      or not (@earlier_nodes[node] is some(earlier) and @had(page, earlier)))
}

// Whether the page had this node of the earlier build, and its namesake is now either off the page
// or replaced.
spec fn Comparison.left(self, page: Int, ruling: Ruling, earlier: Int) -> Bool {
  0 <= earlier < @before.graph.nodes.size
    and @had(page, earlier)
    and not any node, found in @earlier_nodes {
      found == earlier and @after.graph.reaches(page, node, none) and not ruling.is_replaced(node)
    }
}

// Whether this pairs modules that came with copies that left, one to one, until no more can be.
spec fn Comparison.are_upgrades(
  self,
  page: Int,
  ruling: Ruling,
  upgraded_from: fn(Int) -> Size?,
) -> Bool {
  every node in 0..@earlier_nodes.size {
    if upgraded_from(node) is some(earlier) {
      @came(page, ruling, node)
        and @left(page, ruling, earlier)
        and are_copies(@after, node, @before, earlier)
        and every other in 0..@earlier_nodes.size {
          if upgraded_from(other) == earlier { other == node }
        }
    } else {
      every earlier in 0..@before.graph.nodes.size {
        if @came(page, ruling, node)
            and @left(page, ruling, earlier)
            and are_copies(@after, node, @before, earlier) {
          any other in 0..@earlier_nodes.size { upgraded_from(other) == earlier }
        }
      }
    }
  }
}

// Whether this node of the earlier build imported the module that has `to`'s whole name.
spec fn Comparison.imported_namesake(self, page: Int, was_from: Int, to: Int) -> Bool {
  @earlier_nodes.get(to) is some(some(was_to))
    and @had(page, was_to)
    and @before.graph.links(was_from, was_to, none)
}

// Whether each replaced module has a pair, if old code imports it just as it did. This is what
// `still_used` checks, and `blames_no_unchanged_import` follows from it.
spec fn Comparison.pairs_what_is_still_used(
  self,
  page: Int,
  ruling: Ruling,
  upgraded_from: fn(Int) -> Size?,
) -> Bool {
  every from, namesake in @earlier_nodes {
    partner = upgraded_from(from) else if ruling.is_replaced(from) { none } else { namesake }
    if partner is some(was_from)
        and @had(page, was_from)
        and @after.graph.reaches(page, from, none) {
      every to in @after.graph.nodes[from].imports {
        if ruling.is_replaced(to) and @imported_namesake(page, was_from, to) {
          upgraded_from(to) is not none
        }
      }
    }
  }
}

spec fn Comparison.are_downloads(self, now: Download, was: Download?) -> Bool {
  (every node in 0..@after.graph.nodes.size {
    now.has(node) == @after.graph.reaches(now.page, node, none)
  })
    and every earlier in 0..@before.graph.nodes.size {
      (was?.has(earlier) == true) == @had(now.page, earlier)
    }
}

spec fn Comparison.are_departures(self, page: Int, ruling: Ruling, departures: [Size?]) -> Bool {
  departures.size == @families.earlier.size and every earlier, family in departures {
    family == if @left(page, ruling, earlier) { @families.earlier[earlier] } else { none }
  }
}

proof fn upgrades_are_kept(comparison: Comparison, page: Int) {
  require 0 <= page < comparison.after.budgets.size
  require comparison.are_upgrades(
    page,
    comparison.ruling_on(page),
    node => comparison.upgraded_from(page, node),
  )
  require comparison.only_rules_on_several_versions(page, comparison.ruling_on(page))
  require comparison.pairs_what_is_still_used(
    page,
    comparison.ruling_on(page),
    node => comparison.upgraded_from(page, node),
  )
  claim comparison.blames_no_unchanged_import(page)
  claim not comparison.ruling_on(page).is_replaced(page)
  claim comparison.is_one_to_one(page) and comparison.pairs_all_copies(page)
  claim comparison.upgraded_from(page, page) is none

  prove every node in 0..comparison.after.graph.nodes.size {
    if comparison.upgraded_from(page, node) is some(earlier) {
      comparison.is_kept(page, node, earlier)
    }
  }

  prove every node in 0..comparison.after.graph.nodes.size {
    if comparison.is_new(page, node) and not comparison.ruling_on(page).is_extra(node) {
      comparison.came(page, comparison.ruling_on(page), node)
        and comparison.upgraded_from(page, node) is none
    }
  }

  prove every earlier in 0..comparison.before.graph.nodes.size {
    if comparison.is_gone(page, earlier) {
      comparison.left(page, comparison.ruling_on(page), earlier)
    }
  }
}

// The module that this one of the earlier build became, or -1.
spec fn Comparison.kept_as(self, page: Int, earlier: Int) -> Int {
  opaque

  claim @is_gone(page, earlier) or not @had(page, earlier) or @is_kept(page, result, earlier)

  range_list(0, @after.graph.nodes.size).first_where(node => @is_kept(page, node, earlier)) else -1
}

proof fn copy_is_listed(comparison: Comparison, page: Int, node: Int, other: Int) {
  claim if are_copies(comparison.after, node, comparison.after, other)
      and comparison.after.graph.reaches(page, other, none) {
    comparison.copies_now(page, node).has(other)
  }
}
