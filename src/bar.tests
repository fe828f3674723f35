fn picture(page: PageSize, scale: Size, columns: Size) -> Text {
  draw(page, scale, columns).map(part => part.text).join("")
}

test "a bar shows the size, and what's left or over" {
  expect picture(PageSize { bytes: 30, budget: 80 }, 100, 10) == "███·····"
  expect picture(PageSize { bytes: 100, budget: 80 }, 100, 10) == "████████▒▒"
  expect picture(PageSize { bytes: 0, budget: 0 }, 0, 10) == ""
}

test "a bar fits, and is marked just if the page is over" (page: PageSize, columns: u8) {
  drawn = picture(page, max(page.bytes, page.budget), Size(columns))
  expect drawn.char_count() <= columns
  expect drawn.contains("▒") == (page.bytes > page.budget and columns > 0)
}
