// What's shown below the selected row: how the page gets there, and what would change without it.
import ./blame { Lump }
import ./findings { Finding }
import ./growth { Comparison, Growth }
import ./imports { Chain, Import }
import ./report { Build }

pub data Step { name: Text, is_new: Bool }

// A lump that has several imports. It isn't what removing one of them would save.
pub data SharedLump { bytes: Int, modules: List<Size> }

// Lists of modules have the largest first.
pub type Detail =
  // An import, and the modules that would go with it.
  | only_way(chain: List<Step>, saving: Int, modules: List<Size>, lump: SharedLump?)
  // An import whose module would still come in through `other`.
  | one_way_of_several(chain: List<Step>, other: Size, lump: SharedLump?)
  | resized(chain: List<Step>, was: Int, now: Int)
  // These are nodes of the earlier build.
  | dropped(earlier_page: Size, modules: List<Size>)
  | bundler(was: Int, now: Int)

// ## What the claims mean by a true detail

// Whether the steps name these nodes, which are a real chain of imports from the page down to
// `end`.
spec fn spells_chain(
  chain: [Step],
  nodes: [Int],
  build: Build,
  page: Int,
  growth: Growth,
  end: Int,
) -> Bool {
  build.graph.is_chain(nodes, page, end, none)
    and nodes.size == chain.size
    and every at, step in chain {
      build.graph.nodes.get(nodes[at]) is some(node)
        and step.name == node.name
        and step.is_new == growth.is_new.get(nodes[at])
    }
}

spec fn is_chain_to(chain: [Step], build: Build, page: Int, growth: Growth, end: Int) -> Bool {
  any nodes: Chain { spells_chain(chain, nodes.steps, build, page, growth, end) }
}

// The same, where the last link is this import. Unless that only closes a cycle, it's how the chain
// first arrives at the module.
spec fn is_chain_through(
  chain: [Step],
  build: Build,
  page: Int,
  growth: Growth,
  line: Import,
) -> Bool {
  any nodes: Chain {
    spells_chain(chain, nodes.steps, build, page, growth, line.to)
      and nodes.steps.get(nodes.steps.size - 2) == line.from
      and if build.graph.is_way_in(page, line.from, line.to) {
        not nodes.steps[..nodes.steps.size - 1].has(line.to)
      }
  }
}

spec fn Detail.explains_import(
  self,
  build: Build,
  page: Int,
  growth: Growth,
  line: Import,
) -> Bool {
  graph = build.graph
  match self {
    :only_way(chain, saving, modules, _) => is_chain_through(chain, build, page, growth, line)
      and saving == graph.bytes_where(page, node => graph.needs(page, node, line))
      and every node in 0..graph.nodes.size { modules.has(node) == graph.needs(page, node, line) }
    :one_way_of_several(chain, other, _) => is_chain_through(chain, build, page, growth, line)
      and other != line.from
      and graph.links(other, line.to, none)
      and graph.reaches(page, other, line)
      and every node in 0..graph.nodes.size { not graph.needs(page, node, line) }
    :resized(_, _, _) | :dropped(_, _) | :bundler(_, _) => false
  }
}

pub spec fn Detail.explains(
  self,
  build: Build,
  page: Int,
  growth: Growth,
  finding: Finding,
) -> Bool {
  match finding {
    :culprit(culprit) => @explains_import(build, page, growth, culprit.line)
    :candidate(line, _) => @explains_import(build, page, growth, line)
    :resized(resize) => self is :resized(chain, was, now)
      and is_chain_to(chain, build, page, growth, resize.node)
      and build.graph.size_on(page, resize.node) == now
      and now - was == resize.change
    :dropped(_, _) => self is :dropped(_, modules) and is_permutation(modules, growth.dropped)
    :bundler(change) =>
      self is :bundler(was, now) and build.graph.size_on(page, page) == now and now - was == change
  }
}

// ## Working it out

pub fn Detail.of(comparison: Comparison, page: Size, growth: Growth, finding: Finding) -> Detail {
  proved require if finding.line() is some(line) { comparison.after.graph.is_on_page(page, line) }
  claim result.explains(comparison.after, page, growth, finding)

  build = comparison.after
  match finding {
    :culprit(culprit) =>
      import_detail(build, page, growth, culprit.line, if_shared(build, page, culprit.lump))
    :candidate(line, _) => import_detail(build, page, growth, line, none)
    :resized(resize) => {
      now = build.bytes(page, resize.node)
      :resized(chain_to(build, page, growth, resize.node), now - resize.change, now)
    }
    :dropped(_, _) => {
      earlier_page = comparison.earlier_node(page) else panic("nothing has left a new page")
      :dropped(earlier_page, largest_first(comparison.before, earlier_page, growth.dropped))
    }
    :bundler(change) => {
      now = build.bytes(page, page)
      :bundler(now - change, now)
    }
  }
}

fn if_shared(build: Build, page: Size, lump: Lump) -> SharedLump? {
  if lump.culprits.count() == 1 { return none }
  SharedLump { bytes: lump.bytes, modules: largest_first(build, page, lump.modules) }
}

fn import_detail(
  build: Build,
  page: Size,
  growth: Growth,
  line: Import,
  take lump: SharedLump?,
) -> Detail {
  proved require build.graph.is_on_page(page, line)
  claim result.explains_import(build, page, growth, line)

  chain = chain_through(build, page, growth, line)
  saving = build.graph.saving(page, line)
  if saving.modules.is_empty() {
    detour = build.graph.chain(page, line.to, line) else panic("the module is still on the page")
    other = detour[detour.size - 2]
    proof imports.chain_is_witness(
      build.graph,
      Chain { steps: detour[..detour.size - 1] },
      page,
      other,
      line,
    )
    return :one_way_of_several(chain, other, lump)
  }

  :only_way(chain, saving.bytes, largest_first(build, page, saving.modules), lump)
}

fn chain_to(build: Build, page: Size, growth: Growth, end: Size) -> List<Step> {
  claim is_chain_to(result, build, page, growth, end)

  nodes = nodes_to(build, page, end)
  chain = steps(build, growth, nodes)
  chain
}

fn chain_through(build: Build, page: Size, growth: Growth, line: Import) -> List<Step> {
  proved require build.graph.is_on_page(page, line)
  claim is_chain_through(result, build, page, growth, line)

  nodes = nodes_to_importer(build, page, line) + [line.to]
  chain = steps(build, growth, nodes)
  spec witness = Chain { steps: nodes }
  prove spells_chain(chain, witness.steps, build, page, growth, line.to)
  chain
}

// The shortest way to the importer may be through the very module that it imports, which wouldn't
// show how this import brings that in.
fn nodes_to_importer(build: Build, page: Size, line: Import) -> List<Size> {
  shortest = nodes_to(build, page, line.from)
  if not shortest.has(line.to) { return shortest }
  build.graph.chain_around(page, line.from, line.to) else shortest
}

fn nodes_to(build: Build, page: Size, node: Size) -> List<Size> {
  build.graph.chain(page, node) else panic("a finding is about a module on its page")
}

fn steps(build: Build, growth: Growth, chain: [Size]) -> List<Step> {
  chain.map(node => Step { name: build.name(node), is_new: growth.is_new[node] })
}

fn largest_first(build: Build, page: Size, modules: [Size]) -> List<Size> {
  modules.sorted_by(node => -build.bytes(page, node))
}
