import random
import ./names

test "a name that's cut never takes more than its columns" (seed: u64) {
  var rng = random.new(seed)
  for columns in 0..=60 {
    name = names.awkward(edit rng)
    expect tui.display_width(keep_end(name, columns)) <= columns

    (from, to) = fit_pair(name, names.awkward(edit rng), columns)
    expect tui.display_width(from) + tui.display_width(to) <= columns
  }
}

test "a page's name is cut between whole characters, and keeps all that fits" (seed: u64) {
  var rng = random.new(seed)
  for columns in 1..=60 {
    name = names.awkward(edit rng)
    (whole, cut) = (name.replace("\t", " "), keep_both_ends(name, columns))
    expect tui.display_width(cut) <= columns
    if width(name) <= columns {
      expect cut == whole
      continue
    }

    (start, some(end)) = cut.cut_text("…") else panic("a cut name says so")
    characters = unicode.graphemes(whole).list()
    counts = List.filled_by(characters.size + 1, count => count)
    first = counts.find_where(count => characters.first_items(count).join("") == start)
      else panic("split")
    last =
      counts.find_where(count => characters.last_items(count).join("") == end) else panic("split")
    expect first + last < characters.size

    expect tui.display_width(start) <= columns / 4 < tui.display_width(start + characters[first])
    expect tui.display_width("{start}…{characters.last_items(last + 1).join("")}") > columns
  }
}
