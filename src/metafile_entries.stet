// Finds the entries of a metafile's page.
//
// Some code is bundled though the entry point doesn't reach it, such as a shim that's injected, or
// the styles of lazy code. Each such module is a *stray*. The fewest strays that lead to all the
// rest are their *sources*, which sources.stet finds. Those become the page's *indirect* entries,
// beside its entry point, and `Build.is_indirect` picks them out for the screen.
part of report

fn Build.entries(self, page: Size, sizes: [Size]) -> List<Size> {
  require page < @page_count(), sizes.size == @graph.nodes.size
  claim @are_entries(page, result, node => sizes.get(node) else 0)
  claim @lead_to_strays(page, result, node => sizes.get(node) else 0)

  var strays = List<Size>()
  reached = @graph.download(page)
  for node in @page_count()..sizes.size {
    invariant is_rising(strays)
    invariant every other: Size {
      strays.has(other) == (other < node and @is_stray(page, other, at => sizes.get(at) else 0))
    }

    if sizes[node] > 0 and not reached.has(node) { strays.push(node) }
  }

  indirect = sources.among(@graph, strays)
  (@graph.nodes[page].imports + indirect).sorted()
}

// Whether the module has bytes on the page, though the page's entry point doesn't reach it.
spec fn Build.is_stray(self, page: Int, node: Int, bytes: fn(Int) -> Int) -> Bool {
  @budgets.size <= node < @graph.nodes.size
    and bytes(node) > 0
    and not @graph.reaches(page, node, none)
}

// Whether these are the page's entry point, and each stray that no other leads to. Of a circle,
// that's the first.
spec fn Build.are_entries(self, page: Int, entries: [Size], bytes: fn(Int) -> Int) -> Bool {
  0 <= page < @budgets.size
    and (every node in entries { @budgets.size <= node < @graph.nodes.size })
    and every node in @budgets.size..@graph.nodes.size {
      entries.has(node)
        == (@graph.links(page, node, none)
          or (@is_stray(page, node, bytes) and every other in 0..@graph.nodes.size {
            if @is_stray(page, other, bytes) and @graph.reaches(other, node, none) {
              @graph.reaches(node, other, none) and node <= other
            }
          }))
    }
}
