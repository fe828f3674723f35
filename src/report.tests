const sample = `
  {
    "bundler": "any other field is skipped",
    "pages": [
      {"name": "/shop", "entries": ["shop.js", "polyfill.js"], "budget": 5000},
      {"name": "/", "entries": ["home.js"]}
    ],
    "modules": [
      {"name": "shop.js", "bytes": 100, "imports": ["ui.js", "ui.js"]},
      {"name": "home.js", "bytes": 20, "imports": ["ui.js"]},
      {"name": "ui.js", "bytes": 3, "imports": []},
      {"name": "polyfill.js", "bytes": 4000, "imports": ["ui.js"]}
    ]
  }
  `

fn refusal(text: Str) -> Text {
  _ = parse(text) catch problem { return problem.message() }
  "accepted"
}

test "a report gives each page its size and its budget" {
  build = parse(sample)
  expect build.name(0) == "/" and build.name(1) == "/shop"
  expect build.budgets == [none, 5000]
  expect build.graph.page_bytes(0) == 23 and build.graph.page_bytes(1) == 4103
}

test "the order of a report and its repeated imports make no difference" {
  var shuffled = json.decode<Report>(sample.replace(`"ui.js", "ui.js"`, `"ui.js"`))
  shuffled.pages[0].entries.reverse()
  shuffled.pages.reverse()
  shuffled.modules.reverse()
  expect parse(json.encode(shuffled)) == parse(sample)
}

test "a page may have the name of a module" {
  expect parse(sample.replace(`"/shop"`, `"shop.js"`)).graph.page_bytes(1) == 4103
}

test "a report that's cut off at any byte is refused" {
  for size in 0..sample.size { expect parse(sample.bytes[..size]) fails :not_json }
}

test "valid JSON that isn't a whole report is refused, with the reason" {
  expect refusal(`{"pages": [], "modules": []}`) == "it lists no pages"
  expect refusal(`{"pages": [{"name": "/", "entries": ["a.js"]}], "modules": []}`)
    == "it doesn't list a.js, which / imports"
  expect refusal(sample.replace(`"name": "ui.js"`, `"name": "x.js"`))
    == "it doesn't list ui.js, which home.js imports"
  expect refusal(sample.replace(`"name": "home.js"`, `"name": "ui.js"`)) == "it repeats ui.js"
  expect refusal(sample.replace(`"/shop"`, `"/"`)) == "it repeats /"
  expect refusal(`{"pages": []}`).contains("modules")
  expect refusal(sample.replace(`, "imports": []`, "")).contains("modules[2].imports")
}

test "a size that's negative, a fraction or too large to add up is refused" {
  expect refusal(sample.replace("4000", "-1")).contains("modules[3].bytes")
  expect refusal(sample.replace("4000", "1.5")).contains("modules[3].bytes")
  expect refusal(sample.replace("5000", "-1")).contains("pages[0].budget")
  expect parse(sample.replace("4000", "{1 << 56}")) fails :too_many_bytes
}
