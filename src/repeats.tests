import ./bundles { Bundle, Link, store }

fn is_same(before: [u8], after: [u8]) -> Bool {
  (first, second) = (Frozen.of(report.parse(before)), Frozen.of(report.parse(after)))
  expect is_repeat(first, second) == is_repeat(second, first)
  is_repeat(first, second)
}

fn is_store_after(change: fn(edit Bundle)) -> Bool {
  var bundle = store()
  change(edit bundle)
  is_same(store().report(), bundle.report())
}

test "what no page loads makes no new build" {
  expect is_store_after((edit bundle) => bundle.hold("out/logo.png", "src/logo.png", 5))
  expect is_store_after((edit bundle) => {
    bundle.list("a/new/first.js")
    bundle.list("src/chart.js", ["a/new/first.js"])
    bundle.hold("out/chart.js", "a/new/first.js", 900)
  })
}

test "nor does moving a module to another of the page's files" {
  expect is_store_after((edit bundle) => {
    bundle.hold("out/chunk.js", "src/shell.js", 0)
    for file in ["out/home.js", "out/pay.js"] { bundle.hold(file, "src/shell.js", 50_000) }
  })
}

test "any change to a page's modules, imports or sizes is a new build, even if its total stays" {
  expect not is_store_after((edit bundle) => bundle.outputs["out/pay.js"].bytes += 1)
  expect not is_store_after((edit bundle) => _ = bundle.inputs["src/home.css"].imports.pop())
  expect not is_store_after((edit bundle) => bundle.list("src/logo.png", ["src/shell.js"]))
  expect not is_store_after((edit bundle) => bundle.outputs["out/pay.js"].entry_point = none)
  expect not is_store_after((edit bundle) => {
    bundle.outputs["out/pay.js"].inputs["src/pay.js"].bytes_in_output += 1
  })
}

test "a change of format alone is no new build, but a change of budget is" {
  var bundle = bundles.two_users()
  _ = bundle.outputs.swap_remove("out/b.js")
  listed = `
    {"pages": [{"name": "a.js", "entries": ["a.js"]}], "modules": [
    {"name": "a.js", "bytes": 100, "imports": ["lib/index.js"]},
    {"name": "lib/index.js", "bytes": 0, "imports": ["lib/wait.js", "lib/merge.js"]},
    {"name": "lib/merge.js", "bytes": 0, "imports": []},
    {"name": "lib/wait.js", "bytes": 700, "imports": []},
    {"name": "unused.js", "bytes": 5, "imports": []}]}
    `
  expect is_same(listed, bundle.report())
  expect not is_same(listed.replace(`"entries"`, `"budget": 9, "entries"`), bundle.report())

  // Between two reports that aren't metafiles, every module counts.
  expect not is_same(listed, listed.replace("unused", "spare"))
}
