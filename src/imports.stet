// Who imports whom, and what a page downloads as a result.
import ./sizes { Sizes }

part proofs/imports

// A module, or a page. A page imports its entry modules, and its bytes are the bundler's own code.
pub data Node { name: Text, sizes: Sizes, imports: List<Size> }

// The node `from` imports the node `to`, on however many lines.
pub data Import { from: Size, to: Size }

pub type ImportGraph { pub readonly nodes: List<Node> }
  // Nothing imports a module that isn't there.
  claim every node in @nodes {
    every target in node.imports { target < @nodes.size }
  }

pub fn ImportGraph.new(take nodes: List<Node>) -> ImportGraph {
  require every node in nodes {
    every target in node.imports { target < nodes.size }
  }

  claim result.nodes == nodes

  ImportGraph { nodes }
}

// ## What the claims mean by "reachable"

pub spec data Chain { steps: List<Int> }

// Whether `from` would still import `to` if the import `removed` were taken out.
pub spec fn ImportGraph.links(self, from: Int, to: Int, removed: Import?) -> Bool {
  0 <= from < @nodes.size
    and (any target in @nodes[from].imports { target == to })
    and not (removed is some(gone) and gone.from == from and gone.to == to)
}

pub spec fn ImportGraph.is_chain(
  self,
  steps: [Int],
  page: Int,
  end: Int,
  removed: Import?,
) -> Bool {
  steps.size > 0
    and steps[0] == page
    and steps[steps.size - 1] == end
    and every i in 1..steps.size { @links(steps[i - 1], steps[i], removed) }
}

pub spec fn ImportGraph.reaches(self, page: Int, node: Int, removed: Import?) -> Bool {
  any chain: Chain { @is_chain(chain.steps, page, node, removed) }
}

// Whether this is a real import, which is written in the page or in something that it reaches.
pub spec fn ImportGraph.is_on_page(self, page: Int, line: Import) -> Bool {
  @links(line.from, line.to, none) and @reaches(page, line.from, none)
}

// Whether the page reaches the node only through that import.
pub spec fn ImportGraph.needs(self, page: Int, node: Int, removed: Import) -> Bool {
  @reaches(page, node, none) and not @reaches(page, node, removed)
}

// Whether the page can get to the node without passing through `avoided`.
pub spec fn ImportGraph.reaches_around(self, page: Int, node: Int, avoided: Int) -> Bool {
  any chain: Chain {
    @is_chain(chain.steps, page, node, none) and not chain.steps.has(avoided)
  }
}

// Whether this is an import by which the page can first arrive at `to`. One that isn't is either
// off the page, or only closes a cycle.
pub spec fn ImportGraph.is_way_in(self, page: Int, from: Int, to: Int) -> Bool {
  @links(from, to, none) and @reaches_around(page, from, to)
}

pub spec fn ImportGraph.size_on(self, page: Int, node: Int) -> Int {
  if 0 <= node < @nodes.size { @nodes[node].sizes.of_page(page) } else { 0 }
}

// The bytes that the nodes which pass the test have on this page, each counted once.
pub spec fn ImportGraph.bytes_where(self, page: Int, counts: fn(Int) -> Bool) -> Int {
  range_list(0, @nodes.size).sum(node => if counts(node) { @size_on(page, node) } else { 0 })
}

// ## Following the imports

// Everything that one page downloads.
pub type Download {
  pub readonly page: Size,
  // For each node on the page, the one before it on a shortest chain. The page's own is itself.
  importers: List<Size?>,
}

pub fn Download.has(self, node: Size) -> Bool { @importers[node] is not none }

spec fn ImportGraph.are_real_importers(
  self,
  page: Int,
  removed: Import?,
  importers: [Size?],
) -> Bool {
  every node in 0..importers.size {
    if node != page and importers[node] is some(from) {
      from < importers.size and importers[from] is not none and @links(from, node, removed)
    }
  }
}

// Follows every import from the page, apart from `removed`.
pub fn ImportGraph.download(self, page: Size, removed: Import? = none) -> Download {
  require page < @nodes.size
  claim result.page == page and result.importers.size == @nodes.size
  claim every node in 0..@nodes.size { result.has(node) == @reaches(page, node, removed) }
  claim @are_real_importers(page, removed, result.importers)

  var importers = List<Size?>.filled(@nodes.size, none), found: List<Size> = [page], done = 0
  importers[page] = page
  proof page_reaches_itself(self, page, removed)
  while done < found.size {
    // When nothing is left to follow, no import leads out of what was found.
    invariant @is_search_state(page, removed, importers, found, done)

    from = found[done]
    for at, to in @nodes[from].imports {
      invariant @is_search_state(page, removed, importers, found, done)
      invariant every earlier in @nodes[from].imports[..at] {
        importers[earlier] is not none or removed == Import { from, to: earlier }
      }

      if importers[to] is none and removed != Import { from, to } {
        proof chain_extends(self, page, from, to, removed)
        importers[to] = from
        found.push(to)
      }
    }

    done += 1
  }

  proof nothing_is_missed(self, page, removed, importers)
  Download { page, importers }
}

// The number of bytes that the page downloads.
pub fn ImportGraph.page_bytes(self, page: Size) -> Int {
  require page < @nodes.size

  // Each module that the page reaches counts once, and no other counts.
  claim result == range_list(0, @nodes.size)
    .sum(node => if @reaches(page, node, none) { @size_on(page, node) } else { 0 })

  download = @download(page)
  var bytes = 0
  for node in 0..@nodes.size {
    if download.has(node) { bytes += @nodes[node].sizes.on(page) }
  }

  bytes
}

// What a page would lose along with one import.
pub data Saving { bytes: Int, modules: List<Size> }

pub fn ImportGraph.saving(self, page: Size, removed: Import) -> Saving {
  require page < @nodes.size

  // These are exactly the modules that would become unreachable, and exactly their bytes.
  claim every node in 0..@nodes.size { result.modules.has(node) == @needs(page, node, removed) }
  claim result.bytes == range_list(0, @nodes.size)
    .sum(node => if @needs(page, node, removed) { @size_on(page, node) } else { 0 })

  // Whoever deletes the import gets what they were promised: the page shrinks by just that much.
  claim @page_bytes(page) - result.bytes
    == range_list(0, @nodes.size)
      .sum(node => if @reaches(page, node, removed) { @size_on(page, node) } else { 0 })

  before = @download(page)
  after = @download(page, removed)
  var saving = Saving { bytes: 0, modules: [] }
  for node in 0..@nodes.size {
    if before.has(node) and not after.has(node) {
      saving.bytes += @nodes[node].sizes.on(page)
      saving.modules.push(node)
    }
  }

  proof removal_adds_nothing(self, page, removed)
  saving
}

// A shortest chain of imports from the page to `end` that doesn't use `removed`, with both ends.
pub fn ImportGraph.chain(self, page: Size, end: Size, removed: Import? = none) -> List<Size>? {
  require page < @nodes.size, end < @nodes.size
  claim (result is not none) == @reaches(page, end, removed)
  claim if result is some(steps) { @is_chain(steps, page, end, removed) }

  download = @download(page, removed)
  if not download.has(end) { return none }

  var steps: List<Size> = [end], node = end
  while node != page {
    invariant steps.size > 0 and steps[0] == end and steps[steps.size - 1] == node
    invariant every i in 1..steps.size { @links(steps[i], steps[i - 1], removed) }

    node = download.importers[node] else panic("an importer is on the page too")
    steps.push(node)
  }

  steps.reversed()
}

// A shortest chain from the page to `end` that doesn't pass through `avoided`.
pub fn ImportGraph.chain_around(self, page: Size, end: Size, avoided: Size) -> List<Size>? {
  require page < @nodes.size, end < @nodes.size, avoided < @nodes.size
  claim (result is not none) == @reaches_around(page, end, avoided)
  claim if result is some(steps) { @is_chain(steps, page, end, none) and not steps.has(avoided) }

  if end == avoided { return none }

  // No chain can pass through a node that imports nothing.
  var nodes = copy @nodes
  nodes[avoided].imports.clear()
  with_dead_end = ImportGraph { nodes }
  with_dead_end.chain(page, end)
}
