// The rows that explain one page.
import ./blame { Blame, Lump }
import ./growth { Growth, Resize }
import ./imports { Import }
import ./report { Build }
import ./routes { Routes }

// One of the imports that bring in a lump. Only the first has the lump's bytes, so that the rows
// add up to the page's change.
pub data Culprit { line: Import, lump: Frozen<Lump>, added: Int?, saving: Int }

pub type Finding =
  | culprit(Culprit)
  | resized(Resize)
  | dropped(bytes: Int, count: Size)
  // An import that's listed for what it would save, whether or not it's new.
  | candidate(line: Import, saving: Int)

pub fn changes(build: Build, page: Size, growth: Growth) -> List<Finding> {
  routes = Routes.of(build.graph, page)
  blame = Blame.of(build, routes, growth.is_new)
  var rows = List<Finding>()
  for lump in blame.lumps.map(pinned => Frozen.of(pinned)) {
    for at, entrance in lump.culprits.list() {
      line = blame.entrances[entrance]
      added = if at == 0 { lump.bytes } else { none }
      rows.push(:culprit(Culprit { line, lump, added, saving: routes.saving(line) }))
    }
  }

  for resize in growth.resizes { rows.push(:resized(resize)) }
  if not growth.dropped.is_empty() {
    rows.push(:dropped(growth.dropped_bytes, growth.dropped.size))
  }

  rows
}

pub fn candidates(build: Build, page: Size) -> List<Finding> {
  routes = Routes.of(build.graph, page)
  routes.ranked_imports(build.graph).map(line => Finding.candidate(line, routes.saving(line)))
}
