import ./findings { all_rows }
import ./model { Edge, number, report_of }

test "each row's chain is real, and its saving and shared lump are the model's" (
  before: List<Edge>,
  added: List<Edge>,
) {
  after = before + added
  build = Frozen.of(report.parse(report_of(after)))
  comparison = Comparison.new(Frozen.of(report.parse(report_of(before))), build)
  growth = comparison.growth(0)
  for finding in all_rows(findings.changes(build, 0, growth))
      + all_rows(findings.candidates(build, 0)) {
    (chain, saving, shared) = match Detail.of(comparison, 0, growth, finding) {
      :only_way(chain, saving, _, lump) => (chain, saving, lump)
      :one_way_of_several(chain, _, lump) => (chain, 0, lump)
      :resized(_, _, _) | :dropped(_, _) | :bundler(_, _) => panic("imports were only added")
    }

    nodes = chain.map(step => number(step.name))
    links = List.filled_by(nodes.size - 1, at => (nodes[at], nodes[at + 1]))
    expect nodes[0] == 0 and links.all(link => after.has(link))
    expect chain.all(step => step.is_new != model.reached(before).has(number(step.name)))

    without_last_link = after.filter(edge => edge != links[links.size - 1])
    expect saving == model.reached_bytes(after) - model.reached_bytes(without_last_link)

    if shared is some(lump) {
      sizes = lump.modules.map(node => build.bytes(0, node))
      expect sizes.sum() == lump.bytes and sizes.reversed().is_sorted()
      expect model.lumps(before, after).any(((bytes, imports)) => {
        bytes == lump.bytes and imports.size > 1 and imports.any(edge => edge == links.last())
      })
    }
  }
}
