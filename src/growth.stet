// Explains how a page changed between two builds. Its part matching.stet says what each module used
// to be.
import ./imports { Download }
import ./lineage { Lineage }
import ./pairing { Pairing }
import ./pnpm { Families, are_copies }
import ./report { Build }
import ./versions { Versions }

part matching, ruling, matching_claims, proofs/growth, proofs/matching

// A module that was on the page already, and whose own size changed.
pub data Resize { node: Size, change: Int }

pub data Growth {
  // The page's size now.
  bytes: Int,
  // For each node of the later build, whether it's a module that's new to the page.
  is_new: List<Bool>,
  new_bytes: Int,
  // These are in order of the bytes that they add, largest first.
  resizes: List<Resize>,
  // The modules that have left the page, as nodes of the earlier build.
  dropped: List<Size>,
  dropped_bytes: Int,
  // The change in the bundler's own code.
  bundler_change: Int,
  is_new_page: Bool,
}

pub fn Growth.is_empty(self) -> Bool {
  not @is_new.has(true) and @resizes.is_empty() and @dropped.is_empty() and @bundler_change == 0
}

pub fn Growth.change(self) -> Int {
  @new_bytes + @resizes.sum(resize => resize.change) - @dropped_bytes + @bundler_change
}

// What grew, with nothing taken off for what shrank or left.
pub fn Growth.gain(self) -> Int {
  @new_bytes + @resizes.sum(resize => max(resize.change, 0)) + max(@bundler_change, 0)
}

// Two builds, whose pages and modules are matched by name. On each page, a module in one of pnpm's
// folders may instead be paired with a copy of it in another.
pub type Comparison {
  pub readonly before: Frozen<Build>,
  pub readonly after: Frozen<Build>,
  // For each node of `after`, the one of the same whole name in `before`.
  earlier_nodes: List<Size?>,
  pub readonly families: Families,
  pub readonly versions: Versions,
}
  claim @earlier_nodes.size == @after.graph.nodes.size
  claim every node, found in @earlier_nodes { is_match(@after, node, @before, found) }
  claim @families.are_of(@before, @after)
  claim @versions.later.versions.size == @after.graph.nodes.size

pub fn Comparison.new(before: Frozen<Build>, after: Frozen<Build>) -> Comparison {
  claim result.before == before and result.after == after

  var ids = Map<(Bool, Text), Size>()
  for id, node in before.graph.nodes {
    invariant lists_first_nodes(ids, before, id)

    ids[(id < before.page_count(), node.name)] = id
  }

  var earlier_nodes = List<Size?>()
  for id, node in after.graph.nodes {
    earlier_nodes.push(ids.get((id < after.page_count(), node.name)))
  }

  (families, versions) = (Families.of(before, after), Versions.of(before, after))
  Comparison { before, after, earlier_nodes, families, versions }
}

// The page or the module of the same name in the earlier build, if that has one.
pub fn Comparison.earlier_node(self, node: Size) -> Size? { @earlier_nodes[node] }

// ## Comparing one page

// `page` is a page of the later build.
pub fn Comparison.growth(self, page: Size) -> Growth {
  require page < @after.page_count()

  claim result.bytes
    == @after.graph.bytes_where(page, node => @after.graph.reaches(page, node, none))

  // A module is only taken for its namesake or for a copy, and no two are taken for the same one.
  claim @is_one_to_one(page)
  claim @pairs_all_copies(page)

  // A version is only called new where there are several, and never if that blames an import of it
  // that was there before.
  claim @only_rules_on_several_versions(page, @ruling_on(page))
  claim @blames_no_unchanged_import(page)

  // Just the new modules are marked, and each is counted once.
  claim result.is_new.size == @after.graph.nodes.size
  claim every node, is_new in result.is_new { is_new == @is_new(page, node) }
  claim result.new_bytes == @after.graph.bytes_where(page, node => @is_new(page, node))

  // Just the modules that were kept and changed their size are listed, each once.
  claim every resize in result.resizes { @is_resized(page, resize.node, resize.change) }
  claim @lists_each_resize(page, result.resizes, @after.graph.nodes.size)

  // Just the modules that are gone are listed, and each is counted once.
  claim result.dropped
    == range_list(0, @before.graph.nodes.size).filter(earlier => @is_gone(page, earlier))
  claim result.dropped_bytes == @bytes_before(page, earlier => @is_gone(page, earlier))

  claim result.bundler_change == @after.graph.size_on(page, page) - @bundler_before(page)

  // Every byte by which the page changed is explained, and none twice.
  claim result.change() == result.bytes - @bytes_before(page, earlier => @had(page, earlier))

  // Every part that grew counts toward the gain, and no other does.
  claim result.gain() == @gain(page)

  claim result.is_new_page
    == not any earlier in 0..@before.budgets.size { are_same(@after, page, @before, earlier) }

  compared = @compared_page(page)
  matching = compared.matching()
  was = compared.was
  prove @known_matching(page) is some(known) and identical(known, matching)
  prove every node in 0..@earlier_nodes.size {
    @upgraded_from(page, node) == matching.pair_of(node)
  }

  prove identical(@ruling_on(page), matching.ruling)
  prove @are_upgrades(page, matching.ruling, node => @upgraded_from(page, node))
  proof upgrades_are_kept(self, page)
  proof imports.page_reaches_itself(@after.graph, page, none)
  proof imports.page_reaches_itself(@before.graph, @earlier_nodes[page] else 0, none)
  prove if was is some(then) { @earlier_nodes[page] == then.page and @had(page, then.page) }
  var is_new = List.filled(@earlier_nodes.size, false), new_bytes = 0, resizes = List<Resize>()
  var has_stayed = List.filled(@before.graph.nodes.size, false), bundler_change = 0, bytes = 0
  for node in 0..@earlier_nodes.size {
    invariant is_new.size == @earlier_nodes.size and has_stayed.size == @before.graph.nodes.size
    invariant every at, flag in is_new { flag == (at < node and @is_new(page, at)) }
    invariant every earlier, flag in has_stayed {
      flag == any at in 0..node { @is_kept(page, at, earlier) }
    }

    invariant new_bytes == range_list(0, node)
      .sum(at => if @is_new(page, at) { @after.graph.size_on(page, at) } else { 0 })
    invariant every resize in resizes {
      resize.node < node and @is_resized(page, resize.node, resize.change)
    }

    invariant @lists_each_resize(page, resizes, node)
    invariant bundler_change
      == if page < node { @after.graph.size_on(page, page) - @bundler_before(page) } else { 0 }

    invariant bytes == range_list(0, node).sum(at => if @after.graph.reaches(page, at, none) {
      @after.graph.size_on(page, at)
    } else {
      0
    })

    // The nodes so far have the bytes of those that stayed, and whatever was added.
    invariant bytes
      == new_bytes
        + bundler_change
        + resizes.sum(resize => resize.change)
        + @marked_bytes(page, has_stayed)

    invariant range_list(0, node).sum(at => @gain_in(page, at))
      == new_bytes + resizes.sum(resize => max(resize.change, 0)) + max(bundler_change, 0)

    if not compared.now.has(node) { continue }

    size = @after.bytes(page, node)
    bytes += size
    predecessor = compared.predecessor(node, matching)
    prove matching.pair_of(node) == @upgraded_from(page, node)
    prove if node == page { predecessor == @earlier_nodes[page] }
    if predecessor is some(earlier) and was is some(then) {
      prove not has_stayed[earlier]
      proof one_more_mark(self, page, has_stayed, earlier)
      has_stayed[earlier] = true
      change = size - @before.bytes(then.page, earlier)
      if node == page {
        bundler_change = change
      } else if change != 0 {
        resizes.push(Resize { node, change })
      }
    } else if node == page {
      bundler_change = size
    } else {
      is_new[node] = true
      new_bytes += size
    }
  }

  prove every earlier, stayed in has_stayed {
    @is_gone(page, earlier) == (not stayed and @had(page, earlier))
      and if stayed { @had(page, earlier) }
  }

  prove @bytes_before(page, earlier => @had(page, earlier))
    == @marked_bytes(page, has_stayed) + @bytes_before(page, earlier => @is_gone(page, earlier))

  var dropped = List<Size>()
  for earlier, stayed in has_stayed {
    invariant dropped == range_list(0, earlier).filter(at => @is_gone(page, at))

    if not stayed and compared.had(earlier) { dropped.push(earlier) }
  }

  Growth {
    bytes,
    is_new,
    new_bytes,
    resizes: resizes.sorted_by(resize => -resize.change),
    dropped,
    dropped_bytes: if was is some(then) {
      dropped.sum(earlier => @before.bytes(then.page, earlier))
    } else {
      0
    },
    bundler_change,
    is_new_page: was is none,
  }
}

// ## What the claims mean by "new", "kept" and "gone"

// Whether these are pages of one name, or modules of one name.
pub spec fn are_same(build: Build, node: Int, other: Build, other_node: Int) -> Bool {
  0 <= node < build.graph.nodes.size
    and 0 <= other_node < other.graph.nodes.size
    and (node < build.budgets.size) == (other_node < other.budgets.size)
    and build.graph.nodes[node].name == other.graph.nodes[other_node].name
}

// Whether the page had this node of the earlier build.
pub spec fn Comparison.had(self, page: Int, earlier: Int) -> Bool {
  any earlier_page in 0..@before.budgets.size {
    are_same(@after, page, @before, earlier_page)
      and @before.graph.reaches(earlier_page, earlier, none)
  }
}

// Whether these are the same module, and it's on the page in both builds.
pub spec fn Comparison.is_kept(self, page: Int, node: Int, earlier: Int) -> Bool {
  ((are_same(@after, node, @before, earlier) and not @ruling_on(page).is_replaced(node))
      or @upgraded_from(page, node) == earlier)
    and @after.graph.reaches(page, node, none)
    and @had(page, earlier)
}

pub spec fn Comparison.is_new(self, page: Int, node: Int) -> Bool {
  node != page
    and @after.graph.reaches(page, node, none)
    and not any earlier in 0..@before.graph.nodes.size { @is_kept(page, node, earlier) }
}

pub spec fn Comparison.is_gone(self, page: Int, earlier: Int) -> Bool {
  @had(page, earlier)
    and not any node in 0..@after.graph.nodes.size { @is_kept(page, node, earlier) }
}

// ## What they mean by sizes and gains

// The bytes that this node of the earlier build had on the page. A new page had none.
pub spec fn Comparison.size_before(self, page: Int, earlier: Int) -> Int {
  if @earlier_nodes.get(page) is some(some(earlier_page)) {
    @before.graph.size_on(earlier_page, earlier)
  } else {
    0
  }
}

// The sum of those, for the nodes that pass the test.
pub spec fn Comparison.bytes_before(self, page: Int, counts: fn(Int) -> Bool) -> Int {
  range_list(0, @before.graph.nodes.size)
    .sum(earlier => if counts(earlier) { @size_before(page, earlier) } else { 0 })
}

// The bytes of the bundler's own code that the page had.
pub spec fn Comparison.bundler_before(self, page: Int) -> Int {
  if @earlier_nodes.get(page) is some(some(earlier_page)) {
    @size_before(page, earlier_page)
  } else {
    0
  }
}

// Whether the module was kept, and its size changed by just this much.
pub spec fn Comparison.is_resized(self, page: Int, node: Int, change: Int) -> Bool {
  node != page and change != 0 and any earlier in 0..@before.graph.nodes.size {
    @is_kept(page, node, earlier)
      and change == @after.graph.size_on(page, node) - @size_before(page, earlier)
  }
}

// The bytes that this node of the later build has on the page, beyond any that it had there before.
spec fn Comparison.gain_in(self, page: Int, node: Int) -> Int {
  was = if @upgraded_from(page, node) is some(earlier) {
    @size_before(page, earlier)
  } else if @earlier_nodes.get(node) is some(some(earlier))
      and @had(page, earlier)
      and not @ruling_on(page).is_replaced(node) {
    @size_before(page, earlier)
  } else {
    0
  }

  if @after.graph.reaches(page, node, none) {
    max(@after.graph.size_on(page, node) - was, 0)
  } else {
    0
  }
}

// The sum of those. The page's own node has the bundler's code.
pub spec fn Comparison.gain(self, page: Int) -> Int {
  range_list(0, @after.graph.nodes.size).sum(node => @gain_in(page, node))
}

// Whether each module among the first `count` nodes is listed once, if it was kept and its size
// changed.
spec fn Comparison.lists_each_resize(self, page: Int, resizes: [Resize], count: Int) -> Bool {
  every node in 0..count {
    every earlier in 0..@before.graph.nodes.size {
      if node != page
          and @is_kept(page, node, earlier)
          and @after.graph.size_on(page, node) != @size_before(page, earlier) {
        resizes.count(resize => resize.node == node) == 1
      }
    }
  }
}
