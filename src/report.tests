import random
import ./bundles { Bundle, Held, store, store_json }

const sample = `
  {
    "bundler": "any other field is skipped",
    "pages": [
      {"name": "/shop", "entries": ["shop.js", "polyfill.js"], "budget": 5000},
      {"name": "/", "entries": ["home.js"]}
    ],
    "modules": [
      {"name": "shop.js", "bytes": 100, "imports": ["ui.js", "ui.js"]},
      {"name": "home.js", "bytes": 20, "imports": ["ui.js"]},
      {"name": "ui.js", "bytes": 3, "imports": []},
      {"name": "polyfill.js", "bytes": 4000, "imports": ["ui.js"]}
    ]
  }
  `

fn refusal(text: Str) -> Text {
  _ = parse(text) catch problem { return problem.message() }
  "accepted"
}

test "a report gives each page its size and its budget" {
  build = parse(sample)
  expect build.name(0) == "/" and build.name(1) == "/shop"
  expect build.budgets == [none, 5000]
  expect build.graph.page_bytes(0) == 23 and build.graph.page_bytes(1) == 4103
}

test "the order of a report and its repeated imports make no difference" {
  var shuffled = json.decode<Report>(sample.replace(`"ui.js", "ui.js"`, `"ui.js"`))
  shuffled.pages[0].entries.reverse()
  shuffled.pages.reverse()
  shuffled.modules.reverse()
  expect parse(json.encode(shuffled)) == parse(sample)
}

test "a page may have the name of a module" {
  expect parse(sample.replace(`"/shop"`, `"shop.js"`)).graph.page_bytes(1) == 4103
}

test "a report that's cut off at any byte is refused" {
  for size in 0..sample.size { expect parse(sample.bytes[..size]) fails :not_json }
}

test "valid JSON that isn't a whole report is refused, with the reason" {
  expect refusal(`{"pages": [], "modules": []}`) == "it lists no pages"
  expect refusal(`{"pages": [{"name": "/", "entries": ["a.js"]}], "modules": []}`)
    == "it doesn't list a.js, which / imports"
  expect refusal(sample.replace(`"name": "ui.js"`, `"name": "x.js"`))
    == "it doesn't list ui.js, which home.js imports"
  expect refusal(sample.replace(`"name": "home.js"`, `"name": "ui.js"`)) == "it repeats ui.js"
  expect refusal(sample.replace(`"/shop"`, `"/"`)) == "it repeats /"
  expect refusal(`{"pages": []}`).contains("modules")
  expect refusal(sample.replace(`, "imports": []`, "")).contains("modules[2].imports")
}

test "a size that's negative, a fraction or too large to add up is refused" {
  expect refusal(sample.replace("4000", "-1")).contains("modules[3].bytes")
  expect refusal(sample.replace("4000", "1.5")).contains("modules[3].bytes")
  expect refusal(sample.replace("5000", "-1")).contains("pages[0].budget")
  expect parse(sample.replace("4000", "{1 << 56}")) fails :too_many_bytes
}

// ## Metafiles

// Each module on the page, with its size there.
fn modules_on(bundle: Bundle, page_name: Str) -> List<Text> {
  build = parse(bundle.report())
  page = build.find_page(page_name) else return []
  download = build.graph.download(page)
  var modules = List<Text>()
  for node in build.page_count()..build.graph.nodes.size {
    if download.has(node) { modules.push("{build.name(node)} {build.bytes(page, node)}") }
  }

  modules
}

fn bundle_refusal(bundle: Bundle) -> Text { refusal(json.encode(bundle)) }

test "a metafile's pages have their styles and chunks, but no lazy code, images or source maps" {
  expect parse(store_json).page_count() == 2 and parse(store_json) == parse(store().report())
  expect modules_on(store(), "src/home.js")
    == ["src/home.css 3000", "src/home.js 2000", "src/logo.png 0", "src/shell.js 50000"]
  expect modules_on(store(), "src/pay.js") == ["src/pay.js 4000", "src/shell.js 50000"]
}

test "a module's size is its own on each page, and is the sum over that page's files" {
  var bundle = bundles.two_users()
  bundle.outputs["out/b.js"].css_bundle = "out/b.css"
  bundle.hold("out/b.css", "lib/wait.js", 4)
  expect modules_on(bundle, "a.js")
    == ["a.js 100", "lib/index.js 0", "lib/merge.js 0", "lib/wait.js 700"]
  expect modules_on(bundle, "b.js")
    == ["b.js 100", "lib/index.js 0", "lib/merge.js 9000", "lib/wait.js 304"]
}

test "a module with bytes that nothing else on the page leads to is one more entry" {
  var bundle = store()
  bundle.list("shim", ["helper", "unused"])
  for (name, bytes) in [("helper", 5), ("unused", 0), ("stray", 0)] {
    bundle.list(name)
    bundle.hold("out/pay.js", name, bytes)
  }

  bundle.hold("out/pay.js", "shim", 600)
  build = parse(bundle.report())
  expect build.graph.nodes[1].imports.map(node => build.name(node)) == ["shim", "src/pay.js"]
  expect modules_on(bundle, "src/pay.js")
    == ["helper 5", "shim 600", "src/pay.js 4000", "src/shell.js 50000", "unused 0"]
}

// Generated metafiles seldom have a circle that the entry doesn't reach.
test "the entries are the model's, however three such modules import each other" {
  set_time_limit(120s)
  names: List<Text> = ["x", "y", "z"]
  weightless = each("", "x", "y", "z")
  for mask in 0..64 {
    var bundle = bundles.two_users()
    for at, name in names {
      others = names.filter(other => other != name)
      bundle.list(name, others.filter(other => {
        ((mask >> (2 * at + (others.find(other) else 0))) & 1) == 1
      }))

      bundle.hold("out/a.js", name, if name == weightless { 0 } else { 10 })
    }

    build = parse(bundle.report())
    expect build.graph.nodes[0].imports.map(node => copy build.name(node))
      == bundle.site_of("a.js").pages[0].entries
  }
}

test "an entry that's also loaded lazily isn't a page, unless that import is external" {
  var bundle = store()
  external = each(false, true)
  bundle.outputs["out/home.js"].imports.push(bundles.Link {
    path: "out/pay.js",
    kind: "dynamic-import",
    external,
  })

  expect modules_on(bundle, "src/pay.js").is_empty() != external
}

test "only a report with inputs and outputs, and no pages, is a metafile" {
  expect parse(sample.replace(`"bundler"`, `"inputs": {}, "outputs": {}, "bundler"`))
    == parse(sample)
  expect parse(store_json.replace(`}, "outputs"`, `}, "modules": 3, "outputs"`))
    == parse(store_json)
  expect refusal(`{"inputs": {}}`) == `"pages": is needed`
  expect refusal(`{"inputs": {}, "outputs": {}, "pages": null}`).contains("pages")
  expect refusal(`{"inputs": {}, "outputs": {}}`) == "it lists no pages"
}

test "a metafile that's cut off at any byte is refused" {
  for size in 0..store_json.trim().size { expect parse(store_json[..size]) fails :not_json }
}

test "a metafile that names an input or an output that it doesn't list is refused" {
  for name in store().inputs.keys()
      + ["out/chunk.js", "out/home.css", "out/logo.png", "out/chart.js"] {
    var bundle = store()
    _ = bundle.inputs.swap_remove(name)
    _ = bundle.outputs.swap_remove(name)
    expect bundle_refusal(bundle).starts_with("it doesn't list {name}, which out/")
  }

  var bundle = store()
  bundle.list("src/unused.js", ["gone.js"])
  expect bundle_refusal(bundle) == "it doesn't list gone.js, which src/unused.js imports"
}

test "a metafile with two pages of one name, or a module twice, is refused" {
  var bundle = store()
  bundle.outputs["out/pay.js"].entry_point = "src/home.js"
  expect bundle_refusal(bundle) == "it repeats src/home.js"

  twice = store_json.replace(`"src/logo.png": {"bytes": 7,`, `"src/shell.js": {"bytes": 7,`)
  expect refusal(twice.utf8_lossy()).ends_with("appears twice")
}

// Each output lists each of its inputs up to three times, in any order, with a part of its bytes.
fn in_parts(bundle: Bundle, edit rng: random.Rng) -> List<u8> {
  var parted = copy bundle
  for file, output in bundle.outputs {
    var parts = List<(Text, Held)>()
    for name, held in output.inputs {
      var left = held.bytes_in_output
      for number in 0..rng.below(3) {
        bytes = rng.below(left + 1)
        parts.push(("{name}#{number}", Held { bytes_in_output: bytes }))
        left -= bytes
      }

      parts.push((name, Held { bytes_in_output: left }))
    }

    rng.shuffle(edit parts)
    parted.outputs[file].inputs = Map.of_pairs(parts)
  }

  parted.report().replace("#0", "").replace("#1", "")
}

test "however an output divides up an input's bytes, the build is the same" (seed: u64) {
  var rng = random.new(seed)
  for bundle in bundles.builds(seed, 3) {
    expect parse(in_parts(bundle, edit rng)) == parse(bundle.report())
  }
}

test "an input's parts can't be too large to add up, and an output can't be there twice" {
  part = "\"src/shell.js\": \{\"bytesInOutput\": {1 << 56}}"
  huge = store_json.replace(`"src/shell.js": {"bytesInOutput": 50000}`, "{part}, {part}")
  expect parse(huge.replace("50200", "{1 << 56}")) fails :overfull("out/chunk.js")
  expect refusal(store_json.replace("out/pay.js.map", "out/logo.png").utf8_lossy())
    .ends_with("appears twice")
}

test "an output can be full of modules, but no more than full" {
  var bundle = store()
  bundle.outputs["out/chart.js"].bytes = 81_000
  expect bundle_refusal(bundle) == "accepted"
  bundle.outputs["out/chart.js"].bytes = 80_999
  expect bundle_refusal(bundle) == "the modules add up to more than the bytes of out/chart.js"
}

test "a metafile's sizes can't be negative or too large to add up, but an input's isn't read" {
  var bundle = store()
  bundle.inputs["src/shell.js"].bytes = -1
  expect parse(bundle.report()) == parse(store_json)
  bundle.hold("out/chunk.js", "src/shell.js", -1)
  expect bundle_refusal(bundle).contains("bytesInOutput")
  bundle.hold("out/chunk.js", "src/shell.js", (1 << 56) - 200)
  expect parse(bundle.report()) fails :too_many_bytes
}

// ## Either format

// The text with each member's value in turn made null.
fn with_each_null(text: Str) -> List<Text> {
  var texts = List<Text>()
  for at in 3..text.size {
    if not text[..at].ends_with(`": `) { continue }

    var end = at + 1
    while json.try_decode<RawJson>(text[at..end]) is none or text[end].is_digit() { end += 1 }
    texts.push("{text[..at]}null{text[end..]}")
  }

  texts
}

test "whichever value is null, a refusal names the field and says only that" {
  (text, needed_count) = each((sample, 18), (store_json.utf8_lossy()[..], 86))
  reasons =
    with_each_null(text).map(changed => refusal(changed)).filter(reason => reason != "accepted")
  for reason in reasons {
    expect reason.starts_with(`"`) and reason.ends_with(`": is null`)
  }

  expect reasons.size == needed_count
}
