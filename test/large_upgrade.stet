// Gives the built program 20 pages that each reach 100,000 modules in pnpm's folders, upgrades them
// all, and checks that it shows just the one that grew. First each module is the only copy of its
// file, then there are two of each, and then all are copies of one. Last, new code keeps all of
// the earlier versions on the pages too.
import io
import json
import ./driver { Driver }
import ./reports { Listed, Page, Report }

const module_count = 100_000

fn name_of(at: Int, file_count: Int, version: Int) -> Text {
  "node_modules/.pnpm/p{at / file_count}@{version}/node_modules/p/m{at % file_count}"
}

// Each module imports the next, and the last imports the first.
fn ring(file_count: Int, version: Int) -> Report {
  first = name_of(0, file_count, version)
  pages = List.filled_by(20, page => Page { name: "/p{page}", entries: [first] })
  modules = List.filled_by(module_count, at => Listed {
    name: name_of(at, file_count, version),
    bytes: 10 + at % 7,
    imports: [name_of((at + 1) % module_count, file_count, version)],
  })

  Report { pages, modules }
}

fn main() {
  for file_count in [module_count, module_count / 2, 1] {
    io.save("report.json", json.encode(ring(file_count, 9)))
    var program = Driver.start()
    program.wait_for("Saves 1,299,995 bytes")

    var upgraded = ring(file_count, 10)
    upgraded.modules[module_count - 1].bytes += 300
    io.save("report.json", json.encode(upgraded))
    for text in [
      "▸    +300 B p/m{file_count - 1}",
      "its own code",
      "It was 14 bytes, and is now 314",
    ] {
      program.wait_for(text)
    }

    program.quit()
  }

  for file_count in [module_count, 1] { keep_earlier_versions(file_count) }
}

fn keep_earlier_versions(file_count: Int) {
  earlier = ring(file_count, 9)
  io.save("report.json", json.encode(earlier))
  var program = Driver.start()
  program.wait_for("Saves 1,299,995 bytes")

  var both = ring(file_count, 10)
  both.modules += earlier.modules
  both.modules.push(Listed { name: "widget", bytes: 5, imports: earlier.pages[0].entries })
  for edit page in both.pages { page.entries.push("widget") }
  io.save("report.json", json.encode(both))
  program.wait_for("▸   +1.3 MB /p0 → widget")
  program.wait_for("Saves 1,300,000 bytes in 100,001")
  program.quit()
}
