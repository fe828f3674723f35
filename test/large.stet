// Gives the built program 20 pages that each reach 100,000 modules, through one long chain and then
// through a tangle, and checks that it still finds the one new import. Then it adds a page, to
// which all of them are new.
import io
import json
import ./driver { Driver }
import ./reports { Listed, Page, Report }

const module_count = 100_000

// Each module imports the next, the last imports the first, and each has `shortcuts` more imports.
fn ring(shortcuts: Int) -> Report {
  pages = List.filled_by(20, page => Page { name: "/p{page}", entries: ["m0"] })
  modules = List.filled_by(module_count, at => Listed {
    name: "m{at}",
    bytes: 10,
    imports: List.filled_by(shortcuts + 1, k => "m{(at * (k * 30 + 1) + 1) % module_count}"),
  })

  Report { pages, modules }
}

fn main() {
  for shortcuts in [0, 4] {
    var report = ring(shortcuts)
    io.save("report.json", json.encode(report))
    var program = Driver.start()
    program.wait_for("Saves 1,000,000 bytes")

    report.modules[module_count - 1].imports.push("library")
    report.modules.push(Listed { name: "library", bytes: 71_234, imports: [] })
    io.save("report.json", json.encode(report))
    program.wait_for("+71.2 kB m99999 → library")
    program.wait_for("Saves 71,234 bytes in 1 module.")

    // The chain gets the room, and then the new page takes it back.
    program.press("\t\tz")
    program.wait_for("z back")
    program.wait_for("╭ Chain {"─".repeat(71)}╮")

    report.pages.push(Page { name: "/new", entries: ["m0"] })
    io.save("report.json", json.encode(report))
    program.wait_for("+1.1 MB /new → m0")
    program.wait_for("Saves 1,071,234 bytes in 100,001")
    program.quit()
  }
}
