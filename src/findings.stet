// The rows that explain one page.
import ./blame { Blame, Lump, NewCode }
import ./growth { Growth, Resize }
import ./imports { Import }
import ./report { Build }
import ./routes { Routes }

// One of the imports that bring in a lump. Only the first has the lump's bytes, so that the rows
// add up to the page's change.
pub data Culprit { line: Import, lump: Frozen<Lump>, added: Int?, saving: Int }

pub type Finding =
  | culprit(Culprit)
  | resized(Resize)
  | dropped(bytes: Int, count: Size)
  | bundler(change: Int)
  // An import that's listed for what it would save, whether or not it's new.
  | candidate(line: Import, saving: Int)

// The import that a row is about, if any.
pub spec fn Finding.line(self) -> Import? {
  match self {
    :culprit(culprit) => culprit.line
    :candidate(line, _) => line
    :resized(_) | :dropped(_, _) | :bundler(_) => none
  }
}

// Whether all that a row says about an import is true of the page.
pub spec fn Finding.is_true_of(self, code: NewCode) -> Bool {
  match self {
    :culprit(culprit) => is_exact_saving(code, culprit.line, culprit.saving)
      and code.is_entrance(culprit.line.from, culprit.line.to)
      and (every node in culprit.lump.modules {
        code.brings_in(culprit.line.from, culprit.line.to, node)
      })
      and (culprit.added is none or culprit.added == culprit.lump.bytes)
    :candidate(line, saving) => is_exact_saving(code, line, saving)
    :resized(_) | :dropped(_, _) | :bundler(_) => true
  }
}

spec fn is_exact_saving(code: NewCode, line: Import, saving: Int) -> Bool {
  code.graph.is_on_page(code.page, line)
    and saving == code.graph.bytes_where(code.page, node => code.graph.needs(code.page, node, line))
}

// A page can have as many rows as lumps times imports, so a lump's are only made when they're asked
// for.
pub type Rows {
  pub readonly subject: ProofOnly<NewCode>,
  entrances: List<Import> = [],
  // What each of those would save.
  savings: List<Int> = [],
  lumps: List<Frozen<Lump>> = [],
  // The row at which each lump starts, and then the row at which `others` do.
  starts: List<Size> = [0],
  others: List<Finding>,
}
  claim @savings.size == @entrances.size
  claim every at, line in @entrances {
    @subject.is_entrance(line.from, line.to) and is_exact_saving(@subject, line, @savings[at])
  }
  claim every lump in @lumps {
    every node in lump.modules { @subject.are_culprits(@entrances, lump.culprits, node) }
  }
  claim every finding in @others { finding.is_true_of(@subject) }

pub fn Rows.count(self) -> Size { @starts[@lumps.size] + @others.size }

pub fn Rows.get(self, row: Size) -> Finding? {
  claim if result is some(finding) { finding.is_true_of(@subject) }

  part = @starts.partition_point(start => start <= row) - 1
  offset = row - @starts[part]
  lump = @lumps.get(part) else return @others.get(offset)
  entrance = lump.culprits.get(offset) else panic("a lump has a row for each import")
  added = if offset == 0 { lump.bytes } else { none }
  :culprit(Culprit { line: @entrances[entrance], lump, added, saving: @savings[entrance] })
}

pub fn changes(build: Build, page: Size, growth: Growth) -> Rows {
  claim result.subject == NewCode { graph: build.graph, page, is_new: growth.is_new }

  routes = Routes.of(build.graph, page)
  blame = Blame.of(build, routes, growth.is_new)
  var starts: List<Size> = [0]
  for at, lump in blame.lumps { starts.push(starts[at] + lump.culprits.count()) }

  var others = growth.resizes.map(resize => Finding.resized(resize))
  if not growth.dropped.is_empty() {
    others.push(:dropped(growth.dropped_bytes, growth.dropped.size))
  }

  if growth.bundler_change != 0 { others.push(:bundler(growth.bundler_change)) }

  Rows {
    subject: proof_only(NewCode { graph: build.graph, page, is_new: growth.is_new }),
    entrances: blame.entrances,
    savings: blame.entrances.map(line => routes.saving(line)),
    lumps: blame.lumps.map(lump => Frozen.of(lump)),
    starts,
    others,
  }
}

pub fn candidates(build: Build, page: Size) -> Rows {
  claim result.subject.graph == build.graph and result.subject.page == page

  routes = Routes.of(build.graph, page)
  ranked = routes.ranked_imports(build.graph)
  Rows {
    subject: proof_only(NewCode { graph: build.graph, page, is_new: [] }),
    others: ranked.map(line => Finding.candidate(line, routes.saving(line))),
  }
}
