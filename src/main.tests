// These tests run the real main on a fake terminal. Time is simulated, so waiting takes no time.
import sockets { FakeSignals }
import system { FakeDisk, FakeEnv, FakeLog, FakeStdin, FakeStdout }
import tasks
import unix { FakeTerminal }
import extra/tui
import ./bundles { store_json }

const first_build: [u8] = embed "../demo/1.json"
const with_moment: [u8] = embed "../demo/2.json"

with Env = FakeEnv { vars: Map(), arguments: ["report.json"] },
  Fs, Disk, FileInfo, FileControl = FakeDisk.new(),
  Log = FakeLog.new(),
  Signals = FakeSignals.new(),
  Stdin = FakeStdin { input: [], stays_open: true },
  Stdout, Console = FakeStdout.new(),
  Terminal = FakeTerminal.new()

// What the terminal shows now.
fn screen() -> Text {
  var pane = tui.Pane.new(80, 24, 0)
  _ = pane.push(Stdout.out)
  pane.frame(0).text()
}

// Runs main while `story` plays, and then presses q.
fn while_running(story: fn()) {
  run_as_written()  // If the q were lost, the program would rightly keep running.
  _ = tasks.all(
    () => {
      story()
      Stdin.after(0s, "q")
    },
    () => expect main() == 0,
  )
  expect Terminal.mode is :normal
}

// Overwrites the report, and returns the screen a second later.
fn after_writing(contents: [u8]) -> Text {
  Fs.files["report.json"] = copy contents
  _ = tasks.sleep(1s)
  screen()
}

test "it follows the report as it appears, breaks, goes and comes back" {
  while_running(() => {
    _ = tasks.sleep(1s)
    expect screen().contains("Waiting") and screen().contains("no such file")
    expect after_writing(first_build).contains("54.2 kB left")

    half_written = after_writing(with_moment[..900])
    expect half_written.contains("54.2 kB left") and half_written.contains("Keeping build 1")

    io.remove("report.json")
    _ = tasks.sleep(1s)
    expect screen().contains("54.2 kB left") and screen().contains("no such file")

    rebuilt = after_writing(with_moment)
    expect rebuilt.contains("19.5 kB over") and not rebuilt.contains("Keeping")
  })
}

test "a folder is called a folder, and a report that takes its place is shown" {
  io.make_folders("report.json")
  while_running(() => {
    _ = tasks.sleep(1s)
    expect screen().lines()[1].trim() == "Can't use the report: it's a folder."

    io.remove("report.json")
    shown = after_writing(first_build)
    expect shown.contains("54.2 kB left") and not shown.contains("Can't use")
  })
}

test "--budget is for the pages that have none" {
  Env.arguments = ["report.json", "--budget", "150kB"]
  while_running(() => {
    shown = after_writing(first_build)
    expect shown.contains("6.4 kB over") and shown.contains("54.2 kB left")
  })
}

test "a page's own budget is the last with its name, and a name that no page has is told" {
  budgets: List<Text> = ["src/pay.js=1kB", "src/pay.js=54kB", "60kB", "src/cart.js=9kB"]
  Env.arguments = ["report.json"]
  for budget in budgets { Env.arguments += ["--budget", budget] }
  while_running(() => {
    shown = after_writing(store_json)
    expect shown.contains("4.7 kB left") and shown.contains("300 B over")
    expect shown.contains("No page is called src/cart.js.")
  })
}

test "a budget's name ends at the last =, and it beats the report's budget" {
  Env.arguments = ["report.json", "--budget", "/s?q=1=3kB"]
  page = `{"name": "/s?q=1", "entries": ["s.js"], "budget": 500}`
  listed = `{"name": "s.js", "bytes": 1000, "imports": []}`
  while_running(() => {
    expect after_writing("\{\"pages\": [{page}], \"modules\": [{listed}]}").contains("2.0 kB left")
  })
}

test "a budget that isn't a size, or has an empty name, is refused" {
  run_as_written()
  Env.arguments = ["report.json", "--budget={each("lots", "-1", "", "=3kB", "src/pay.js=big")}"]
  expect main() == 2 and Log.lines.any(line => line.contains("--budget"))
}

test "Ctrl-C isn't a success" {
  run_as_written()
  Stdin.after(1s, "\x03")
  expect main() == 130
}

test "the terminal is put back after SIGTERM" {
  run_as_written()  // If the signal were lost, the program would rightly keep running.
  Signals.after(1s, :term)
  _ = main()
  expect Terminal.mode is :normal and Signals.exit_signal == :term
}

test "it says so if there's no terminal" {
  Terminal.attached = false
  expect main() == 1 and Log.lines.any(line => line.contains("can't use the terminal"))
}
