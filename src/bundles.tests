// Metafiles that tests can edit.
import json { Json }

pub const store_json: [u8] = embed "../demo/meta1.json"

pub data Bundle is Json { inputs: Map<Text, Input>, outputs: Map<Text, Output> }
pub data Input { bytes: Int = 7, imports: List<Link> = [] }
pub data Link { path: Text, kind: Text = "import-statement", external: Bool = false }

pub data Output {
  bytes: Int,
  entry_point: Text? = none,
  css_bundle: Text? = none,
  imports: List<Link> = [],
  inputs: Map<Text, Held> = Map(),
}

pub data Held { bytes_in_output: Int }

pub Output is Json { casing = :camel }
pub Held is Json { casing = :camel }

// Two pages that share a chunk. One has styles and an image, and the other a lazy chart.
pub fn store() -> Bundle {
  json.decode<Bundle>(store_json) catch e { panic("{e}") }
}

pub fn Bundle.report(self) -> List<u8> { json.encode(self).into_bytes() }

// Lists the module, with just these imports.
pub fn Bundle.list(edit self, name: Str, imported: List<Text> = []) {
  @inputs[name] = Input { imports: imported.map(path => Link { path }) }
}

// Sets the module's bytes in the output, which grows or shrinks by as much.
pub fn Bundle.hold(edit self, file: Str, name: Str, bytes: Int) {
  edit output = @outputs.get_or_insert(file, Output { bytes: 0 })
  output.bytes += bytes - (output.inputs.get(name)?.bytes_in_output else 0)
  output.inputs[name] = Held { bytes_in_output: bytes }
}

// Two pages that use different parts of one library.
pub fn two_users() -> Bundle {
  var bundle = Bundle { inputs: Map(), outputs: Map() }
  bundle.list("lib/index.js", ["lib/wait.js", "lib/merge.js"])
  bundle.list("lib/wait.js")
  bundle.list("lib/merge.js")
  for page in ["a.js", "b.js"] {
    bundle.list(page, ["lib/index.js"])
    bundle.outputs["out/{page}"] = Output { bytes: 0, entry_point: page }
    bundle.hold("out/{page}", page, 100)
  }

  bundle.hold("out/a.js", "lib/wait.js", 700)
  bundle.hold("out/b.js", "lib/wait.js", 300)
  bundle.hold("out/b.js", "lib/merge.js", 9000)
  bundle
}
