import ./model { Edge, report_of }

// The model's number for a page or a module, which is in its name.
fn number(name: Str) -> Int { name[1..].to_int() else 0 }

test "each row's chain is real, and its saving is the model's" (
  before: List<Edge>,
  added: List<Edge>,
) {
  after = before + added
  build = Frozen.of(report.parse(report_of(after)))
  comparison = Comparison.new(Frozen.of(report.parse(report_of(before))), build)
  growth = comparison.growth(0)
  for finding in findings.changes(build, 0, growth) + findings.candidates(build, 0) {
    (chain, saving) = match Detail.of(comparison, 0, growth, finding) {
      :only_way(chain, saving, _) => (chain, saving)
      :one_way_of_several(chain, _) => (chain, 0)
      :resized(_, _, _) | :dropped(_) => panic("imports were only added")
    }

    nodes = chain.map(step => number(step.name))
    links = List.filled_by(nodes.size - 1, at => (nodes[at], nodes[at + 1]))
    expect nodes[0] == 0 and links.all(link => after.has(link))
    expect chain.all(step => step.is_new != model.reached(before).has(number(step.name)))

    without_last_link = after.filter(edge => edge != links[links.size - 1])
    expect saving == model.reached_bytes(after) - model.reached_bytes(without_last_link)
  }
}
