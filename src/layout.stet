// How the screen is divided among the boxes.
import extra/term_ui as ui

// Each box holds one control, which has the box's name. The outcome is what's said about the
// selected row, such as what removing its import would save.
pub type BoxId = pages | findings | chain | outcome | lump

const frame_rows = 2

// The selected row, and two lines of the boxes below it.
const rows_for_explanation = (1 + frame_rows) + (2 + frame_rows)

// The height of the box of pages, with its frame. `room` is what all the boxes have between them,
// on a screen of `columns` by `rows`.
pub fn pages_height(page_count: Size, room: Size, columns: Size, rows: Size) -> Size {
  // There's always a line for the selected page, and none is wasted.
  claim if page_count > 0 { 3 <= result <= page_count + 2 }

  // In a short pane, the pages give up all but that line before the boxes below lose their two.
  claim if columns >= 80 and 12 <= rows < 16 { result <= 3 or room - result >= 7 }

  // A taller screen lists as many as fit in a third of the room.
  claim if rows >= 16 and room >= 3 { result == min(page_count, room / 3) + 2 }

  var lines = room / 3
  if columns >= 80 and 12 <= rows < 16 {
    lines = min(lines, room - frame_rows - rows_for_explanation)
  }

  min(page_count, max(lines, 1)) + frame_rows
}

// The length of a part of the screen that holds these boxes. One that's hidden by the zoom is still
// drawn, with no room, so that it keeps its state and Tab reaches it.
pub fn length(boxes: [BoxId], usual: ui.Length, is_zoomed: Bool) -> ui.Length {
  if not is_zoomed { return usual }
  if boxes.any(box => ui.has_focus(box.name)) { :fill } else { :fixed(0) }
}
