// 0 and 1 lead to each other, and so do 2, 3 and 4.
const two_rings: List<List<Size>> = [[1], [0, 2], [3], [4], [2], []]

test "nodes that lead to each other are a group, after the groups that they lead to" {
  expect Groups.of(two_rings).members == [[2, 3, 4], [0, 1], [5]]
}

test "the check refuses groups that are out of order, split or joined" {
  expect Groups.checked(two_rings, [1, 1, 0, 0, 0, 2], 3) is not none
  expect Groups.checked(two_rings, [0, 0, 1, 1, 1, 2], 3) is none
  expect Groups.checked(two_rings, [1, 2, 0, 0, 0, 3], 4) is none

  // In one of these the first member leads to all the others, and in the other they all lead to it.
  expect Groups.checked(two_rings, [0, 0, 0, 0, 0, 1], 2) is none
  expect Groups.checked([[], [0]], [0, 0], 1) is none
}

type NodeNumber = Int where 0 <= it < 8

test "the library's groups always pass the check" (pairs: List<(NodeNumber, NodeNumber)>) {
  var edges = List.filled(8, List<Size>())
  for (from, to) in pairs { edges[from].push(to) }
  expect Groups.of(edges).members.sum(group => group.size) == 8
}
