// The cells from which the lists of pages, of rows and of modules are made.
import extra/term_ui as ui
import extra/tui { Style }
import ./words

// These are the columns for "999.9 kB", "+999.9 kB" and "saves 999.9 kB".
pub const size_width = 8
pub const change_width = 9
const note_width = 14

pub fn size_cell(bytes: Int, columns: Size = size_width) {
  ui.label(words.size(bytes), align: :right, width: :fixed(columns))
}

pub fn change_cell(change: Int, columns: Size = change_width) {
  style = Style { color: if change > 0 { :yellow } else { :green } }
  text = if change == 0 { "" } else { words.change(change) }
  ui.label(text, style: style, align: :right, width: :fixed(columns))
}

// What ends a row, such as its import's saving.
pub fn note_cell(text: Str) { ui.label(text, align: :right, width: :fixed(note_width)) }

// A module's short name, in the room that's left.
pub fn name_cell(name: Str) {
  ui.canvas(height: :fixed(1), (edit frame) => {
    frame.put(0, 0, words.keep_end(words.short_name(name), frame.columns), Style {})
  })
}
