// Runs the view with no terminal.
import extra/term_ui as ui
import ../app { App }
import ../budgets { Budgets }
import ../view
import ./reading { box_lines, rows_shown, selection, titles }
import ./samples { Listed, report_with }

pub const up = "\x1b[A"
pub const down = "\x1b[B"
pub const home = "\x1b[H"
pub const end = "\x1b[F"
pub const shift_tab = "\x1b[Z"

pub data Screen { app: App, session: ui.Session }

pub fn Screen.new(columns: Int = 80, rows: Int = 24, budgets: Budgets = Budgets {}) -> Screen {
  Screen { app: App.new(budgets), session: ui.Session.new((columns, rows), view.theme) }
}

// A screen that has been given these reports in turn.
pub fn Screen.after(builds: [List<u8>], columns: Int = 80, rows: Int = 24) -> Screen {
  var screen = Screen.new(columns, rows)
  for contents in builds { screen.rebuild(contents) }
  screen
}

pub fn Screen.rebuild(edit self, contents: [u8]) { app.let_settle(edit @app, contents) }

// Returns the text on the screen after these keys are typed.
pub fn Screen.press(edit self, keys: Str = "") -> Text {
  @session.send_keys(keys)
  @session
    .render((edit provider) => with ui.View = edit provider { view.show(edit @app, "report.json") })
    .text()
}

// The rows of the page `/`, whose entry is `app`, when its modules change like this.
pub fn rows_between(before: [Listed], after: [Listed], rows: Int = 24) -> List<Text> {
  var screen = Screen.after([report_with(before), report_with(after)], 120, rows)
  rows_shown(screen.press())
}

// The same state, on a new screen that has room for all of it.
pub fn Screen.at_full_height(self, columns: Int) -> Text {
  var tall = Screen { ..Screen.new(columns, rows: 100), app: @app }
  tall.press()
}

pub fn expect_row_and_boxes(shown: Str, in_full: Str) {
  expect selection(shown) == selection(in_full) and titles(shown) == titles(in_full)
  for title in titles(in_full)[2..] {
    (lines, all_lines) = (box_lines(shown, title), box_lines(in_full, title))
    expect lines.size >= min(all_lines.size, 2)

    // A box that has more to show may end in an ellipsis.
    for line in lines {
      expect all_lines.any(whole => whole.starts_with(line.trim_suffix("…").trim()))
    }
  }
}
