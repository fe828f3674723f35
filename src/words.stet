// How sizes and names are written on the screen.
import printf
import extra/tui
import ./page_size { Allowance }

pub fn size(bytes: Int) -> Text { printf.format_size(bytes, :decimal) }

pub fn exact_size(bytes: Int) -> Text { bytes.with_noun("byte", "bytes") }

pub fn allowance(balance: Allowance) -> Text {
  match balance {
    :left(room) => "{size(room)} left"
    :over(excess) => "{size(excess)} over"
  }
}

expect allowance(:left(12_340)) == "12.3 kB left"
expect allowance(:over(1)) == "1 B over"

// Where there's no room for the amount, it's the word that stays.
pub fn fit_allowance(balance: Allowance, columns: Size) -> Text {
  claim result.ends_with(if balance is :over(_) { "over" } else { "left" })
  claim result.size <= max(columns, 4)

  whole = allowance(balance)
  if whole.size <= columns { whole } else if balance is :over(_) { "over" } else { "left" }
}

pub fn change(bytes: Int) -> Text {
  if bytes < 0 { "-{size(-bytes)}" } else { "+{size(bytes)}" }
}

expect change(60) == "+60 B" and change(-23_500) == "-23.5 kB"

// A library's file is named as it would be imported.
pub fn short_name(name: Str) -> Str { name.split_text("node_modules/").last() else name }

expect short_name("node_modules/.pnpm/qs@6.1/node_modules/qs/index.js") == "qs/index.js"
expect short_name("src/cart.js") == "src/cart.js"

// Fits a path in `columns` by cutting off its start, since its end says more.
pub fn keep_end(name: Str, columns: Size) -> Text {
  // A tab's width would depend on where the name is drawn.
  whole = name.replace("\t", " ")
  if tui.display_width(whole) <= columns { return whole }
  if columns == 0 { return "" }

  // The ellipsis is measured too, since a mark that follows it can change its width.
  var kept = ""
  for char in reverse whole.char_list() {
    longer = "{char}{kept}"
    if tui.display_width("…{longer}") > columns { break }
    kept = longer
  }

  "…{kept}"
}

test keep_end {
  "src/cart.js", 11 => "src/cart.js"
  "src/cart.js", 8  => "…cart.js"
  "src/購入.js", 7  => "…入.js"
  "src/cart.js", 0  => ""
}

// Fits the short names of an import's two ends in `columns` between them.
pub fn fit_pair(from: Str, to: Str, columns: Size) -> (Text, Text) {
  spare = columns - tui.display_width(keep_end(short_name(from), columns))
  end = keep_end(short_name(to), max(spare, columns / 2))
  (keep_end(short_name(from), columns - tui.display_width(end)), end)
}

expect fit_pair("a.js", "src/parts/cart.js", 16) == ("a.js", "…rts/cart.js")
expect fit_pair("src/parts/cart.js", "a.js", 16) == ("…rts/cart.js", "a.js")
