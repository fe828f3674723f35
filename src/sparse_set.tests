// These span a few words, so that two sets often share some words and not others.
type Number = Int where 0 <= it < 400

test "a union has each number of either set once, in order" (a: List<Number>, b: List<Number>) {
  all: List<Size> = Set.of(a + b).keys().sorted().map(number => Size(number))
  both = set_of(a).union(set_of(b))
  expect both == SparseSet.of(all) and both.count() == all.size
  for position in 0..=all.size { expect both.get(position) == all.get(position) }
}

fn set_of(numbers: [Number]) -> SparseSet { SparseSet.of(numbers.map(number => Size(number))) }

test "full words and the edges of words" {
  set = SparseSet.of(List.filled_by(129, number => Size(number))).union(SparseSet.of([100_000]))
  expect set.count() == 130 and set.get(129) == 100_000
  for number in 0..129 { expect set.get(number) == number }
}
