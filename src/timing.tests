// These tests run the real main as a simulated process, which they can stop and continue. That
// stands for anything that makes a look at the report late, such as a key that takes a while.
import random
import tasks
import extra/tui
import server/scenarios { HostProcess, start_command, write_file }
import ./main

const first_build: [u8] = embed "../demo/1.json"

fn header(program: HostProcess) -> Text {
  var pane = tui.Pane.new(80, 24, 0)
  _ = pane.push(program.terminal_output())
  pane.frame(0).text().lines()[0]
}

// Overwriting the first digits of a size leaves valid JSON that no build wrote.
test "a look that comes late doesn't let a half-overwritten report in" with scenarios {
  delay = 50ms * each(1..=8)
  scenarios.run(main.main, autostart: false, () => {
    write_file("report.json", first_build)
    program = start_command("report.json", has_terminal: true)
    _ = tasks.sleep(1s)

    program.signal(:stop)
    _ = tasks.sleep(delay)
    write_file("report.json", first_build.replace("9800", "1800"))
    program.signal(:cont)
    _ = tasks.sleep(190ms)
    write_file("report.json", first_build)
    _ = tasks.sleep(1s)

    expect header(program).ends_with("build 1")
    program.type_text("q")
    expect program.wait_for_exit(1s) == 0
  })
}

test "however late the looks come, a report counts if it stays and never if it's brief" (seed: u64)
    with scenarios {
  var rng = random.new(seed)
  scenarios.run(main.main, autostart: false, () => {
    program = start_command("report.json", has_terminal: true)
    for build in 1..=8 {
      _ = tasks.sleep(1ms * rng.below(200))
      program.signal(:stop)
      _ = tasks.sleep(1ms * rng.below(400))
      write_file("report.json", first_build.replace("9800", "{build}800"))
      program.signal(:cont)
      _ = tasks.sleep(1ms * rng.below(195))
      write_file("report.json", first_build.replace("9800", "{build}111"))
      _ = tasks.sleep(700ms)
      expect header(program)
        .ends_with(if build == 1 { "build 1" } else { "build {build} against {build - 1}" })
    }
  })
}
