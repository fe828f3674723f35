import ./growth { Comparison }
import ./model { Edge, number, report_of }

pub fn all_rows(rows: Rows) -> List<Finding> {
  List.filled_by(rows.count(), row => rows.get(row) else panic("row {row} is missing"))
}

// A module's bytes have a digit to themselves, so a lump's bytes also say which modules it holds.
fn check_rows(before: [Edge], after: [Edge]) {
  build = Frozen.of(report.parse(report_of(after)))
  growth = Comparison.new(Frozen.of(report.parse(report_of(before))), build).growth(0)
  var lumps = List<(Int, List<Edge>)>()
  rows = changes(build, 0, growth)
  for row in 0..rows.count() {
    some(:culprit(culprit)) = rows.get(row) else continue
    line: Edge = (number(build.name(culprit.line.from)), number(build.name(culprit.line.to)))
    if culprit.added is some(bytes) { lumps.push((bytes, [])) }
    lumps[lumps.size - 1].1.push(line)

    left = model.reached_bytes(after.filter(edge => edge != line))
    expect culprit.saving == model.reached_bytes(after) - left
  }

  expect rows.get(rows.count()) is none
  expect lumps == model.lumps(before, after)
}

// `kept` is in both builds, so that they resemble each other as real ones do.
test "the rows have the model's lumps, imports and savings" (
  kept: List<Edge>,
  removed: List<Edge>,
  added: List<Edge>,
) {
  check_rows(kept + removed, kept + added)
}

// Generated builds seldom have a cycle that passes through both old and new code.
test "the rows are right in every graph of three modules, whichever of them are old" {
  var possible = List<Edge>()
  for from in 0..=3 {
    for to in 1..=3 {
      if from != to { possible.push((from, to)) }
    }
  }

  for before in subsets(possible.filter(edge => edge.0 == 0)) {
    for after in subsets(possible) { check_rows(before, after) }
  }
}

fn subsets(edges: [Edge]) -> List<List<Edge>> {
  var all: List<List<Edge>> = [[]]
  for edge in edges { all += all.map(chosen => chosen + [edge]) }
  all
}
