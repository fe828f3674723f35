// With so few sizes, neighboring pages often have the same one.
type Bytes = Int where 0 <= it <= 2

test "each page has the size that it was given" (first: Bytes, by_page: List<Bytes>) {
  var sizes = Sizes.everywhere(first)
  for page, bytes in by_page { sizes.set_from(page, bytes) }
  for page, bytes in by_page { expect sizes.on(page) == bytes }
  expect sizes.on(by_page.size) == (by_page.last() else first)
}

test "a module that many pages share takes no room for each" {
  var sizes = Sizes.everywhere(0)
  for page in 0..1000 { sizes.set_from(page, 10) }
  expect sizes.changes.size == 1
}
