fn picture(page: PageSize, scale: Size, columns: Size, change: Int = 0) -> Text {
  draw(page, change, scale, columns).map(part => part.text).join("")
}

test "a bar shows the size, and what's left or over" {
  expect picture(PageSize { bytes: 30, budget: 80 }, 100, 10) == "███·····"
  expect picture(PageSize { bytes: 100, budget: 80 }, 100, 10) == "████████▒▒"
  expect picture(PageSize { bytes: 0, budget: 0 }, 0, 10) == ""
}

test "growth has a shade of its own, as far as the budget" {
  expect picture(PageSize { bytes: 50, budget: 80 }, 100, 10, change: 20) == "███▓▓···"
  expect picture(PageSize { bytes: 50, budget: 80 }, 100, 10, change: 1) == "████▓···"
  expect picture(PageSize { bytes: 50, budget: 80 }, 100, 10, change: -20) == "█████···"
  expect picture(PageSize { bytes: 100, budget: 80 }, 100, 10, change: 40) == "██████▓▓▒▒"
}

test "a bar fits, and is marked just if the page is over" (
  page: PageSize,
  before: Size,
  columns: u8,
) {
  drawn = picture(page, max(page.bytes, page.budget), Size(columns), page.bytes - before)
  expect drawn.char_count() <= columns
  expect drawn.contains("▒") == (page.bytes > page.budget and columns > 0)
}
