// A page's size bar. Each part has a character of its own, so that it reads without color.
import extra/tui { Run, Style }
import ./page_size { PageSize }

// `change` is how much the page grew, and `scale` is the number of bytes that would fill all of the
// `columns`. However little a page has grown or is over, it gets a cell that says so.
pub fn draw(page: PageSize, change: Int, scale: Size, columns: Size) -> List<Run> {
  require max(page.bytes, page.budget) <= scale, change <= page.bytes

  used = cells(page.bytes, scale, columns)
  allowed = cells(page.budget, scale, columns)
  all_but_one = max(used - 1, 0)
  within = if page.allowance() is :over(_) { min(allowed, all_but_one) } else { used }
  earlier = if change > 0 {
    min(cells(page.bytes - change, scale, columns), all_but_one)
  } else {
    used
  }

  [
    run("█", min(earlier, within), Style { color: :green }),
    run("▓", max(within - earlier, 0), Style { color: :yellow }),
    run("▒", used - within, Style { color: :red }),
    run("·", max(allowed - used, 0), Style { dim: true }),
  ]
}

fn cells(bytes: Size, scale: Size, columns: Size) -> Int {
  if bytes == 0 { return 0 }
  bytes.mul_div(columns, scale, :ceiling) else panic("bytes is at most scale")
}

fn run(mark: Str, count: Int, style: Style) -> Run { Run { text: mark.repeat(count), style } }
