// Checks a generator of inputs. One that stopped making some case would leave every test passing.

// Expects `case_count` different cases, each from at least a tenth of the seeds. `cases_in` names
// those in what one seed generates.
pub fn expect_each_often(case_count: Size, cases_in: fn(u64) -> Set<Text>) {
  var tally = Map<Text, Int>()
  for seed in 0..200 {
    for name in cases_in(u64(seed)) { tally.increment(name) }
  }

  expect tally.size == case_count and tally.all((_, count) => count >= 20)
}
