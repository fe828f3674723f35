// Adds 200 imports that all lead to one chain of 20,000 modules, and checks that the built program
// pins the chain on all of them within two seconds.
import io
import json
import ./driver { Driver }
import ./reports { Listed, Page, Report }

const import_count = 200
const chain_length = 20_000

const end = "\x1b[F"

fn main() {
  var report = Report {
    pages: [Page { name: "/", entries: ["app"] }],
    modules: [Listed { name: "app", bytes: 1000, imports: [] }],
  }

  io.save("report.json", json.encode(report))
  var program = Driver.start()
  program.wait_for("Every import of /")

  for at in 0..import_count {
    name = "m{at.zero_pad(3)}"
    report.modules[0].imports.push(name)
    report.modules.push(Listed { name, bytes: 10, imports: ["c0"] })
  }

  for at in 0..chain_length {
    imports: List<Text> = if at + 1 < chain_length { ["c{at + 1}"] } else { [] }
    report.modules.push(Listed { name: "c{at}", bytes: 100, imports })
  }

  io.save("report.json", json.encode(report))
  written = Clock.monotonic()
  program.wait_for("+2.0 MB app → m000")
  program.wait_for("also by app → m001")
  took = Clock.monotonic() - written
  if took > 2s { panic("it took {took}") }

  program.wait_for("Saves 10 bytes in 1 module.")
  program.wait_for("2.0 MB in 20,000")
  program.press("\t{end}")
  program.wait_for("+10 B app → m199")
  program.quit()
}
