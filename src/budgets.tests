const listed = `
  {"modules": [], "pages": [
    {"name": "/a", "entries": [], "budget": 1},
    {"name": "/b", "entries": []},
    {"name": "/s?q=1", "entries": [], "budget": 2}
  ]}
  `

fn by_page(options: List<Text>) -> List<Size> {
  build = report.parse(listed)
  budgets = Budgets.parse(options)
  List.filled_by(3, page => budgets.of_page(build, page))
}

test by_page {
  []                       => [1, 250_000, 2]
  ["9", "7"]               => [1, 7, 2]
  ["/a=5", "/b=0", "9"]    => [5, 0, 2]
  ["/a=5", "/b=6", "/a=3"] => [3, 6, 2]
  ["/s?q=1=3kB", "/s?q=1"] => [1, 250_000, 3000]
}

test "an empty name or a bad size is refused, even if a later budget would win" {
  expect Budgets.parse(["=3kB"]) fails :empty_name
  bad = each("big", "", "-1", "{(1 << 56) + 1}")
  expect Budgets.parse([bad, "1"]) fails :bad_size
  expect Budgets.parse(["/a={bad}", "/a=1"]) fails :bad_size
}

test "the unknown page is the first that was named" {
  build = report.parse(listed)
  expect Budgets.parse(["/a=1", "/z=1", "/c=1", "/z=2"]).unknown_page(build) == "/z"
  expect Budgets.parse(["/a=1", "5"]).unknown_page(build) is none
}
