// The rows that explain one page.
import ./blame { Blame, Lump }
import ./growth { Growth, Resize }
import ./imports { Import }
import ./report { Build }
import ./routes { Routes }

// One of the imports that bring in a lump. Only the first has the lump's bytes, so that the rows
// add up to the page's change.
pub data Culprit { line: Import, lump: Frozen<Lump>, added: Int?, saving: Int }

pub type Finding =
  | culprit(Culprit)
  | resized(Resize)
  | dropped(bytes: Int, count: Size)
  // An import that's listed for what it would save, whether or not it's new.
  | candidate(line: Import, saving: Int)

// A page can have as many rows as lumps times imports, so a lump's are only made when they're asked
// for.
pub type Rows {
  entrances: List<Import> = [],
  // What each of those would save.
  savings: List<Int> = [],
  lumps: List<Frozen<Lump>> = [],
  // The row at which each lump starts, and then the row at which `others` do.
  starts: List<Size> = [0],
  others: List<Finding>,
}

pub fn Rows.count(self) -> Size { @starts[@lumps.size] + @others.size }

pub fn Rows.get(self, row: Size) -> Finding? {
  part = @starts.partition_point(start => start <= row) - 1
  offset = row - @starts[part]
  lump = @lumps.get(part) else return @others.get(offset)
  entrance = lump.culprits.get(offset) else panic("a lump has a row for each import")
  added = if offset == 0 { lump.bytes } else { none }
  :culprit(Culprit { line: @entrances[entrance], lump, added, saving: @savings[entrance] })
}

pub fn changes(build: Build, page: Size, growth: Growth) -> Rows {
  routes = Routes.of(build.graph, page)
  blame = Blame.of(build, routes, growth.is_new)
  var starts: List<Size> = [0]
  for at, lump in blame.lumps { starts.push(starts[at] + lump.culprits.count()) }

  var others = growth.resizes.map(resize => Finding.resized(resize))
  if not growth.dropped.is_empty() {
    others.push(:dropped(growth.dropped_bytes, growth.dropped.size))
  }

  Rows {
    entrances: blame.entrances,
    savings: blame.entrances.map(line => routes.saving(line)),
    lumps: blame.lumps.map(lump => Frozen.of(lump)),
    starts,
    others,
  }
}

pub fn candidates(build: Build, page: Size) -> Rows {
  routes = Routes.of(build.graph, page)
  ranked = routes.ranked_imports(build.graph)
  Rows { others: ranked.map(line => Finding.candidate(line, routes.saving(line))) }
}
