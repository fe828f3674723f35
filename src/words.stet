// How sizes and names are written on the screen.
import printf
import unicode
import extra/tui
import ./page_size { Allowance }

pub fn size(bytes: Int) -> Text { printf.format_size(bytes, :decimal) }

pub fn exact_size(bytes: Int) -> Text { bytes.with_noun("byte", "bytes") }

pub fn allowance(balance: Allowance) -> Text {
  match balance {
    :left(room) => "{size(room)} left"
    :over(excess) => "{size(excess)} over"
  }
}

expect allowance(:left(12_340)) == "12.3 kB left"
expect allowance(:over(1)) == "1 B over"

// Where there's no room for the amount, it's the word that stays.
pub fn fit_allowance(balance: Allowance, columns: Size) -> Text {
  claim result.ends_with(if balance is :over(_) { "over" } else { "left" })
  claim result.size <= max(columns, 4)

  whole = allowance(balance)
  if whole.size <= columns { whole } else if balance is :over(_) { "over" } else { "left" }
}

pub fn change(bytes: Int) -> Text {
  if bytes < 0 { "-{size(-bytes)}" } else { "+{size(bytes)}" }
}

expect change(60) == "+60 B" and change(-23_500) == "-23.5 kB"

// A library's file is named as it would be imported.
pub fn short_name(name: Str) -> Str { name.split_text("node_modules/").last() else name }

expect short_name("node_modules/.pnpm/qs@6.1/node_modules/qs/index.js") == "qs/index.js"
expect short_name("src/cart.js") == "src/cart.js"

// A tab's width would depend on where the name is drawn.
fn without_tabs(name: Str) -> Text { name.replace("\t", " ") }

// The columns that a name needs if it isn't to be cut.
pub fn width(name: Str) -> Size { tui.display_width(without_tabs(name)) }

// Fits a page's name in `columns` by cutting out its middle. The start gets a quarter of them.
pub fn keep_both_ends(name: Str, columns: Size) -> Text {
  whole = without_tabs(name)
  if tui.display_width(whole) <= columns { return whole }
  if columns == 0 { return "" }

  // This ends in the ellipsis.
  start = tui.truncate(whole, columns / 4 + 1)
  var kept_from = whole.size
  while kept_from > 0 {
    earlier = unicode.grapheme_start(whole, kept_from - 1)
    if tui.display_width("{start}{whole[earlier..]}") > columns { break }
    kept_from = earlier
  }

  "{start}{whole[kept_from..]}"
}

test keep_both_ends {
  "/de/docs/start", 14              => "/de/docs/start"
  "/de/docs/start", 12              => "/de…cs/start"
  "/de/docs/start", 3               => "…rt"
  "/de/docs/start", 1               => "…"
  "/de/docs/start", 0               => ""
  "/a bcdefghijklm", 12             => "/a …fghijklm"
  "/購入/購入/購入", 8              => "/…/購入"
  "🇩🇪/cart/🇩🇪🇫🇷", 4                 => "…🇫🇷"
  "/e\u{301}/cart/e\u{301}abcd", 8  => "/e\u{301}…e\u{301}abcd"
  "/e\u{301}/cart/e\u{301}abcde", 8 => "/e\u{301}…abcde"
}

// Fits a path in `columns` by cutting off its start, since its end says more.
pub fn keep_end(name: Str, columns: Size) -> Text {
  whole = without_tabs(name)
  if tui.display_width(whole) <= columns { return whole }
  if columns == 0 { return "" }

  // The ellipsis is measured too, since a mark that follows it can change its width.
  var kept = ""
  for char in reverse whole.char_list() {
    longer = "{char}{kept}"
    if tui.display_width("…{longer}") > columns { break }
    kept = longer
  }

  "…{kept}"
}

test keep_end {
  "src/cart.js", 11 => "src/cart.js"
  "src/cart.js", 8  => "…cart.js"
  "src/購入.js", 7  => "…入.js"
  "src/cart.js", 0  => ""
}

// Fits the short names of an import's two ends in `columns` between them.
pub fn fit_pair(from: Str, to: Str, columns: Size) -> (Text, Text) {
  spare = columns - tui.display_width(keep_end(short_name(from), columns))
  end = keep_end(short_name(to), max(spare, columns / 2))
  (keep_end(short_name(from), columns - tui.display_width(end)), end)
}

expect fit_pair("a.js", "src/parts/cart.js", 16) == ("a.js", "…rts/cart.js")
expect fit_pair("src/parts/cart.js", "a.js", 16) == ("…rts/cart.js", "a.js")
