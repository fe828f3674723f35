// grew REPORT [--budget SIZE] [--budget NAME=SIZE]...
//
// Watches a build report, and shows each page's size and which import made it grow.
import cli
import io
import screen_io { ScreenIo }
import terminal
import extra/term_ui as ui
import ./app { App }
import ./budgets { Budgets }
import ./view
import ./watch

// Watches a build report, and names the import that made each page grow.
data Options {
  report: cli.File,     // the JSON report, or esbuild's metafile, that each build writes
  budgets: List<Text>,  // the size allowed for NAME, or for pages with no budget (250kB by default)
}

Options is cli.Cli { report as "REPORT", budgets as "--budget [NAME=]SIZE" }

// With this margin, a report has usually settled by the second look at it.
const look_interval = watch.settling_time + 10ms

// How long the program has to finish after a signal such as SIGTERM.
const time_to_stop = 5s

// The whole file is read each time, since a quick rebuild can leave its size and its time alone.
fn look(path: Path, edit app: App) {
  {
    // Reading a named pipe would hold up the screen for as long as nothing wrote to it.
    if io.stat(path) is some(stat) and stat.kind != :file {
      fail io.error(path, if stat.kind is :folder { :is_folder } else { :not_file })
    }

    contents = io.read(path)
    app.see(contents, Clock.monotonic())
  } catch e {
    app.miss("{e.reason}")
  }
}

fn run_on_screen(path: Path, file_name: Str, edit app: App) -> ui.Ending {
  options = ui.Options { theme: view.theme }
  (ending, received) = terminal.full_screen(time_to_stop, screen => with ScreenIo = screen.io() {
    ui.run(edit app, options, (edit draft, edit provider) => with ui.View = edit provider {
      if ui.every("look", look_interval) { look(path, edit draft) }
      view.show(edit draft, file_name)
    })
  })

  // If a signal stopped the program, it exits by that signal once main has returned.
  if received is some(signal) { Signals.exit_with_signal(signal) }
  ending
}

fn main() -> u8 {
  options = cli.read<Options>("grew") catch e { return cli.report(e) }
  budgets = Budgets.parse(options.budgets) catch mistake {
    return cli.report(cli.invalid("grew", mistake.message))
  }

  var app = App.new(budgets)
  look(options.report.path(), edit app)
  ending = run_on_screen(options.report.path(), "{options.report}", edit app) catch e {
    return io.report(1, "grew: can't use the terminal: {e}")
  }

  match ending {
    :quit => 0
    :interrupted => 130  // as a shell reports Ctrl-C
  }
}
