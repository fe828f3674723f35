// What's shown below the selected row: how the page gets there, and what would change without it.
import ./blame { Lump }
import ./findings { Finding }
import ./growth { Comparison, Growth }
import ./imports { Import }
import ./report { Build }

pub data Step { name: Text, is_new: Bool }

// A lump that has several imports. It isn't what removing one of them would save.
pub data SharedLump { bytes: Int, modules: List<Size> }

// Lists of modules have the largest first.
pub type Detail =
  // An import, and the modules that would go with it.
  | only_way(chain: List<Step>, saving: Int, modules: List<Size>, lump: SharedLump?)
  // An import whose module would still come in through `other`.
  | one_way_of_several(chain: List<Step>, other: Size, lump: SharedLump?)
  | resized(chain: List<Step>, was: Int, now: Int)
  // These are nodes of the earlier build.
  | dropped(modules: List<Size>)

pub fn Detail.of(comparison: Comparison, page: Size, growth: Growth, finding: Finding) -> Detail {
  build = comparison.after
  match finding {
    :culprit(culprit) =>
      import_detail(build, page, growth, culprit.line, if_shared(build, culprit.lump))
    :candidate(line, _) => import_detail(build, page, growth, line, none)
    :resized(resize) => {
      now = build.bytes(resize.node)
      :resized(steps(build, growth, chain_to(build, page, resize.node)), now - resize.change, now)
    }
    :dropped(_, _) => :dropped(largest_first(comparison.before, growth.dropped))
  }
}

fn if_shared(build: Build, lump: Lump) -> SharedLump? {
  if lump.culprits.count() == 1 { return none }
  SharedLump { bytes: lump.bytes, modules: largest_first(build, lump.modules) }
}

fn import_detail(
  build: Build,
  page: Size,
  growth: Growth,
  line: Import,
  take lump: SharedLump?,
) -> Detail {
  chain = steps(build, growth, chain_to(build, page, line.from) + [line.to])
  saving = build.graph.saving(page, line)
  if saving.modules.is_empty() {
    detour = build.graph.chain(page, line.to, line) else panic("the module is still on the page")
    return :one_way_of_several(chain, detour[detour.size - 2], lump)
  }

  :only_way(chain, saving.bytes, largest_first(build, saving.modules), lump)
}

fn chain_to(build: Build, page: Size, node: Size) -> List<Size> {
  build.graph.chain(page, node) else panic("a finding is about a module on its page")
}

fn steps(build: Build, growth: Growth, chain: [Size]) -> List<Step> {
  chain.map(node => Step { name: build.name(node), is_new: growth.is_new[node] })
}

fn largest_first(build: Build, modules: [Size]) -> List<Size> {
  modules.sorted_by(node => -build.bytes(node))
}
