test "a total has the values of a node and of all below it" {
  var tree = Tree.new()
  for parent in [0, 0, 1, 3] { tree.add(Size(parent)) }
  expect tree.totals([1, 10, 100, 1000, 10_000]) == [11_111, 11_010, 100, 11_000, 10_000]
  expect tree.ancestor_up_to(4, 2) == 1 and tree.ancestor_up_to(2, 2) == 2
}

// The claims would hold if each jump were just one level, but this would take 20 billion steps.
test "climbing a deep tree is quick" {
  var tree = Tree.new()
  for parent in 0..200_000 { tree.add(parent) }
  for limit in 0..200_000 { expect tree.ancestor_up_to(200_000, limit) == limit }
}
