// Gives the built program a metafile of 100 pages that share 10,000 modules, and checks that it
// finds one page's new import within three seconds. Then another page's own code takes it over its
// budget, and last it gets 100,000 modules that its entry point doesn't reach.
import io
import json { Json }
import ./driver { Driver }

const page_count = 100
const shared_count = 10_000
const style_count = 100_000

data Metafile is Json { inputs: Map<Text, Input>, outputs: Map<Text, Output> }
data Input { imports: List<Link> }
data Link { path: Text, kind: Text = "import-statement" }
data Output { bytes: Int, entry_point: Text?, imports: List<Link>, inputs: Map<Text, Held> }
data Held { bytes_in_output: Int }

Output is Json { casing = :camel }
Held is Json { casing = :camel }

fn Metafile.add_module(edit self, name: Str, bytes: Int, file: Str, imported: List<Text> = []) {
  @inputs[name] = Input { imports: imported.map(path => Link { path }) }
  edit output = @outputs.get(file) else panic("{file} isn't listed")
  output.inputs[name] = Held { bytes_in_output: bytes }
  output.bytes += bytes
}

fn main() {
  var metafile = Metafile { inputs: Map(), outputs: Map() }
  metafile.outputs["shared"] = Output { bytes: 0, entry_point: none, imports: [], inputs: Map() }
  for at in 0..shared_count {
    metafile.add_module("m{at}", 10, "shared", ["m{(at + 1) % shared_count}"])
  }

  for at in 0..page_count {
    imports: List<Link> = [Link { path: "shared" }]
    metafile.outputs["o{at}"] = Output { bytes: 0, entry_point: "p{at}", imports, inputs: Map() }
    metafile.add_module("p{at}", 1000, "o{at}", ["m{at}"])
  }

  io.save("report.json", json.encode(metafile))
  var program = Driver.start()
  program.wait_for("Saves 101,000 bytes in 10,001")

  metafile.add_module("library", 60_000, "o99")
  metafile.inputs["p99"].imports.push(Link { path: "library" })
  io.save("report.json", json.encode(metafile))
  written = Clock.monotonic()
  for text in ["▸ p99", "161.0 kB  +60.0 kB", "▸  +60.0 kB p99 → library"] {
    program.wait_for(text)
  }

  took = Clock.monotonic() - written
  if took > 3s { panic("it took {took}") }

  program.wait_for("Saves 60,000 bytes in 1 module.")

  metafile.outputs["o50"].inputs["p50"].bytes_in_output += 150_000
  metafile.outputs["o50"].bytes += 150_000
  io.save("report.json", json.encode(metafile))
  for text in ["▸ p50", "251.0 kB +150.0 kB", "1.0 kB over", "▸ +150.0 kB p50"] {
    program.wait_for(text)
  }

  // Each imports the one before it by name, so the last is the only entry.
  for at in 0..style_count {
    imported: List<Text> = if at == 0 { [] } else { ["s{(at - 1).zero_pad(5)}"] }
    metafile.add_module("s{at.zero_pad(5)}", 10, "o50", imported)
  }

  io.save("report.json", json.encode(metafile))
  program.wait_for("▸   +1.0 MB (indirect) → s99999")
  program.wait_for("Saves 1,000,000 bytes in 100,000")
  program.quit()
}
