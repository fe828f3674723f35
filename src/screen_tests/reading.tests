// Reads back the text of a screen.

// Whether one line has all of these parts.
pub fn has_line(text: Str, parts: [Str]) -> Bool {
  text.lines().any(line => parts.all(part => line.contains(part)))
}

// The selected page's row, and the selected row under it.
pub fn selection(shown: Str) -> List<Text> {
  shown.lines().filter(line => line.contains("▸")).map(line => line.replace("┃", " "))
}

// ## The boxes

// `lines` have single spaces, and no pointer or scroll bar. `height` includes the frame.
data DrawnBox { title: Text, lines: List<Text> = [], height: Int = 0 }

// The boxes from top to bottom, with those that are side by side in one list.
fn tiers(shown: Str) -> List<List<DrawnBox>> {
  var found = List<List<DrawnBox>>()
  for line in shown.lines() {
    if not ["╭", "│", "╰"].any(frame => line.starts_with(frame)) { continue }

    if line.starts_with("╭") {
      tops = line.split_text("╭").list()
      found.push(tops[1..].map(top => DrawnBox { title: title_in(top) }))
    }

    for at, edit box in found[found.size - 1] {
      box.height += 1
      if line.split_text("│").get(2 * at + 1) is some(cell) { box.lines.push(words_in(cell)) }
    }
  }

  found
}

fn title_in(top: Str) -> Text { top.trim_suffix("╮").replace("─", "").trim() }

fn words_in(cell: Str) -> Text {
  cell.replace("▸", "").replace("┃", "").words().list().join(" ")
}

fn boxes(shown: Str) -> List<DrawnBox> { tiers(shown).flat_map(tier => copy tier) }

fn DrawnBox.filled_lines(self) -> List<Text> { @lines.filter(line => not line.is_empty()) }

// The titles of the boxes, from top to bottom and from left to right.
pub fn titles(shown: Str) -> List<Text> { boxes(shown).map(box => box.title) }

pub fn rows_title(shown: Str) -> Text { titles(shown)[1] }

// From top to bottom. Boxes that are side by side count once.
pub fn box_heights(shown: Str) -> List<Int> { tiers(shown).map(tier => tier[0].height) }

// The lines of the box of pages, with any that are blank.
pub fn pages_shown(shown: Str) -> List<Text> { boxes(shown).first()?.lines else [] }

// The rows of the box below the pages.
pub fn rows_shown(shown: Str) -> List<Text> { boxes(shown).get(1)?.filled_lines() else [] }

// The lines of the box whose title starts with these words.
pub fn box_lines(shown: Str, title: Str) -> List<Text> {
  boxes(shown).first_where(box => box.title.starts_with(title))?.filled_lines() else []
}
