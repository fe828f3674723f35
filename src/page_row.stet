// How a page's row is divided. On a narrow screen, the allowance is the last thing to go.
import ./cells { change_width, size_width }

const pointer_width = 1
const allowance_width = 14

// A name gets this much before the bar or the size gets any.
const usual_name_width = 24

// The columns for each part, from left to right. A part that gets none is left out, and there's a
// blank column between the others.
pub data Widths { pointer: Size, name: Size, bar: Size, size: Size, change: Size, allowance: Size }

pub fn Widths.of(columns: Size, longest_name: Size) -> Widths {
  // Nothing pushes the allowance off the row.
  claim result.allowance >= min(columns, 13)
  claim result.allowance + result.before_allowance() <= columns

  // A figure has all the room that it needs, or none.
  claim result.size == 0 or result.size >= 8
  claim result.change == 0 or result.change >= 9

  // A usual screen has room for everything.
  claim if columns >= 70 and longest_name <= 24 {
    result.name == longest_name and result.bar > 0 and result.size > 0 and result.change > 0
  }

  // A name is cut only once it has 24 columns, and half of what it shares with the bar.
  claim result.name <= longest_name
  claim if columns >= 70 and result.name < longest_name {
    result.name >= 24 and result.name >= result.bar - 1
  }

  // It doesn't take more than that from the bar, or anything from the figures.
  claim if result.name > 24 {
    result.name <= result.bar and result.size > 0 and result.change > 0
  }

  allowance = min(allowance_width, columns)
  var room: Size = columns - allowance
  pointer = all_or_none(edit room, pointer_width)
  usual_name = up_to(edit room, min(longest_name, usual_name_width))
  size = all_or_none(edit room, size_width)
  change = all_or_none(edit room, change_width)

  // A longer name can have half of the columns that it shares with the bar.
  shared = usual_name + max(room - 1, 0)
  name = max(usual_name, min(longest_name, shared / 2))
  Widths { pointer, name, bar: shared - name, size, change, allowance }
}

spec fn Widths.before_allowance(self) -> Int {
  with_gap(@pointer) + with_gap(@name) + with_gap(@bar) + with_gap(@size) + with_gap(@change)
}

spec fn with_gap(width: Int) -> Int {
  if width == 0 { 0 } else { width + 1 }
}

// These take a part's columns out of `room`, along with the blank one after it.
fn all_or_none(edit room: Size, wanted: Size) -> Size {
  if wanted < room { up_to(edit room, wanted) } else { 0 }
}

fn up_to(edit room: Size, wanted: Size) -> Size {
  width = min(wanted, max(room - 1, 0))
  if width > 0 { room -= width + 1 }
  width
}
