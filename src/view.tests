// A Session runs the view with no terminal.

const first_build: [u8] = embed "../demo/1.json"
const with_moment: [u8] = embed "../demo/2.json"

const down = "\x1b[B"

type Screen { app: App, session: ui.Session }

fn Screen.new(columns: Int = 80, rows: Int = 24) -> Screen {
  Screen { app: App.new(250_000), session: ui.Session.new((columns, rows), theme) }
}

fn Screen.rebuild(edit self, contents: [u8]) {
  for _ in 0..2 { @app.see(copy contents) }
}

// Returns the text on the screen after these keys are typed.
fn Screen.press(edit self, keys: Str = "") -> Text {
  @session.send_keys(keys)
  @session
    .render((edit provider) => with ui.View = edit provider { show(edit @app, "report.json") })
    .text()
}

// Whether one line has all of these parts.
fn has_line(text: Str, parts: [Str]) -> Bool {
  text.lines().any(line => parts.all(part => line.contains(part)))
}

test "each page has a bar, a size and an allowance" {
  var screen = Screen.new()
  screen.rebuild(with_moment)
  shown = screen.press()
  expect has_line(shown, ["/account", "█·", "156.4 kB", "93.6 kB left"])
  expect has_line(shown, ["/checkout", "█▒", "239.5 kB", "19.5 kB over"])
}

test "it waits for the first report, and says what's wrong with it" {
  var screen = Screen.new()
  screen.app.miss("it's missing")
  shown = screen.press()
  expect shown.contains("Waiting") and shown.contains("Can't use the report: it's missing.")
}

test "the selection stays on its page when the one above it goes" {
  var screen = Screen.new()
  screen.rebuild(first_build)
  expect has_line(screen.press(down), ["▸ /account"])
  screen.rebuild(first_build.replace(`"name": "/",`, `"name": "/welcome",`))
  expect has_line(screen.press(), ["▸ /account"])
}
