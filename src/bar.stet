// A page's size bar. Each part has a character of its own, so that it reads without color.
import extra/tui { Run, Style }
import ./page_size { PageSize }

// `scale` is the number of bytes that would fill all of the `columns`.
pub fn draw(page: PageSize, scale: Size, columns: Size) -> List<Run> {
  require max(page.bytes, page.budget) <= scale

  used = cells(page.bytes, scale, columns)
  allowed = cells(page.budget, scale, columns)
  if page.allowance() is :left(_) {
    return [run("█", used, Style { color: :green }), run("·", allowed - used, Style { dim: true })]
  }

  // However little a page is over, it gets one cell that says so.
  within = min(allowed, max(used - 1, 0))
  [run("█", within, Style { color: :green }), run("▒", used - within, Style { color: :red })]
}

fn cells(bytes: Size, scale: Size, columns: Size) -> Int {
  if bytes == 0 { return 0 }
  bytes.mul_div(columns, scale, :ceiling) else panic("bytes is at most scale")
}

fn run(mark: Str, count: Int, style: Style) -> Run { Run { text: mark.repeat(count), style } }
