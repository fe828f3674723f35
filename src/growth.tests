import ./model { Edge, report_of }

fn compare(before: Str, after: Str) -> Comparison {
  Comparison.new(Frozen.of(report.parse(before)), Frozen.of(report.parse(after)))
}

// Describes each lump as its importers, its head and its bytes.
fn blame(before: [Edge], after: [Edge]) -> List<Text> {
  comparison = compare(report_of(before), report_of(after))
  comparison.growth(0).lumps.map(lump => {
    importers = lump.importers.map(from => comparison.after.name(from)).join(" ")
    "{importers} > {comparison.after.name(lump.head)}: {lump.bytes}"
  })
}

test "a library is pinned on the one import that brought it in" {
  library: List<Edge> = [(3, 4), (3, 5), (4, 6), (5, 6), (6, 3)]
  old_code: List<Edge> = [(0, 1), (1, 2)]
  expect blame(old_code, old_code + library + [(2, 3)]) == ["m2 > m3: 111100"]

  // It's just as new to this page if the report listed it already.
  expect blame(old_code + library, old_code + library + [(2, 3)]) == ["m2 > m3: 111100"]
}

test "a second import of what the page has already adds nothing" {
  expect blame([(0, 1), (1, 2), (1, 3)], [(0, 1), (1, 2), (1, 3), (2, 3)]).is_empty()
}

test "two new imports get a lump each, and what they share is a third" {
  expect blame([(0, 1)], [(0, 1), (1, 2), (1, 3), (2, 4), (3, 4), (4, 5)])
    == ["m2 m3 > m4: 11000", "m1 > m3: 100", "m1 > m2: 10"]
}

test "a new wrapper around old code isn't blamed for that code, or for what it adds" {
  expect blame([(0, 1), (1, 3)], [(0, 1), (1, 2), (2, 3), (3, 4)])
    == ["m3 > m4: 1000", "m1 > m2: 10"]
}

test "an import that only closes a cycle isn't blamed" {
  expect blame([(0, 1), (1, 4)], [(0, 1), (1, 2), (2, 3), (3, 4), (4, 3), (4, 2)])
    == ["m1 > m2: 110"]
}

test "a module that grows by itself, and one that goes, aren't pinned on an import" {
  comparison = compare(report_of([(0, 2), (2, 1)]), report_of([(0, 2)], padding: 5))
  growth = comparison.growth(0)
  expect growth.lumps.is_empty() and growth.change() == 4
  expect growth.resizes.map(resize => (comparison.after.name(resize.node), resize.change))
    == [("m2", 5)]
  expect growth.dropped.map(node => comparison.before.name(node)) == ["m1"]
}

test "all of a new page is pinned on its entry, even if a module has its name" {
  edges: List<Edge> = [(0, 1), (1, 2)]
  growth = compare(report_of(edges), report_of(edges).replace(`"/"`, `"m1"`)).growth(0)
  expect growth.is_new_page and growth.change() == 11
  expect growth.lumps.map(lump => lump.importers) == [[0]]
}

// The model's number for a node, which is in its name.
fn number(build: Build, node: Size) -> Int { build.name(node)[1..].to_int() else 0 }

// `kept` is in both builds, so that they resemble each other as real ones do.
test "every byte is explained once, and no innocent import is blamed" (
  kept: List<Edge>,
  removed: List<Edge>,
  added: List<Edge>,
  padding: u8,
) {
  before = kept + removed
  after = kept + added
  comparison = compare(report_of(before), report_of(after, padding))
  growth = comparison.growth(0)
  was = model.reached(before)
  now = model.reached(after)
  bytes_now = model.reached_bytes(after) + (now.size - 1) * Int(padding)
  expect growth.change() == bytes_now - model.reached_bytes(before)

  build = comparison.after
  pinned = growth.lumps.flat_map(lump => lump.modules.map(node => number(build, node)))
  expect pinned.sorted() == now.difference(was).keys().sorted()
  expect growth.dropped.map(node => number(comparison.before, node))
    == was.difference(now).keys().sorted()

  for lump in growth.lumps {
    head = number(build, lump.head)
    blamed = lump.importers.map(from => number(build, from))
    expect blamed.all(
      from => now.has(from) and after.any(edge => edge.0 == from and edge.1 == head)
    )

    // A single culprit is a line that was added to code that the page had already.
    if blamed is [only] {
      expect was.has(only) and not before.any(edge => edge.0 == only and edge.1 == head)
    }

    // Without the blamed imports the lump is gone, and any one of them would bring it all back.
    innocent = after.filter(edge => edge.1 != head or not blamed.has(edge.0))
    members = Set.of(lump.modules.map(node => number(build, node)))
    expect not model.reached(innocent).has_any(members)
    for from in blamed {
      expect model.reached(innocent + [(from, head)]).has_all(members)
    }
  }
}
