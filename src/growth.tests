import ./blame { Blame, Lump }
import ./imports { Import }
import ./model { Edge, number, report_of }
import ./routes { Routes }

fn compare(before: Str, after: Str) -> Comparison {
  Comparison.new(Frozen.of(report.parse(before)), Frozen.of(report.parse(after)))
}

fn blame_of(comparison: Comparison) -> Blame {
  Blame.of(comparison.after, Routes.of(comparison.after.graph, 0), comparison.growth(0).is_new)
}

fn imports_of(pinned: Blame, lump: Lump) -> List<Import> {
  List.filled_by(lump.culprits.count(), at => {
    pinned.entrances[lump.culprits.get(at) else panic("it has that many")]
  })
}

// Describes each lump as its imports and its bytes.
fn lumps(before: [Edge], after: [Edge]) -> List<Text> {
  comparison = compare(report_of(before), report_of(after))
  build = comparison.after
  pinned = blame_of(comparison)
  pinned.lumps.map(lump => {
    lines = imports_of(pinned, lump).map(line => "{build.name(line.from)} > {build.name(line.to)}")
    "{lines.join(", ")}: {lump.bytes}"
  })
}

test "a library is pinned on the one import that brought it in" {
  library: List<Edge> = [(3, 4), (3, 5), (4, 6), (5, 6), (6, 3)]
  old_code: List<Edge> = [(0, 1), (1, 2)]
  expect lumps(old_code, old_code + library + [(2, 3)]) == ["m2 > m3: 111100"]

  // It's just as new to this page if the report listed it already.
  expect lumps(old_code + library, old_code + library + [(2, 3)]) == ["m2 > m3: 111100"]
}

test "a second import of what the page has already adds nothing" {
  expect lumps([(0, 1), (1, 2), (1, 3)], [(0, 1), (1, 2), (1, 3), (2, 3)]).is_empty()
}

test "two new imports get a lump each, and what they share is a third" {
  expect lumps([(0, 1)], [(0, 1), (1, 2), (1, 3), (2, 4), (3, 4), (4, 5)])
    == ["m1 > m2, m1 > m3: 11000", "m1 > m3: 100", "m1 > m2: 10"]
}

test "a new wrapper around old code isn't blamed for that code, or for what it adds" {
  expect lumps([(0, 1), (1, 3)], [(0, 1), (1, 2), (2, 3), (3, 4)])
    == ["m3 > m4: 1000", "m1 > m2: 10"]
}

test "an import that only closes a cycle isn't blamed" {
  expect lumps([(0, 1), (1, 4)], [(0, 1), (1, 2), (2, 3), (3, 4), (4, 3), (4, 2)])
    == ["m1 > m2: 110"]
}

test "a module that grows by itself, and one that goes, aren't pinned on an import" {
  comparison = compare(report_of([(0, 2), (2, 1)]), report_of([(0, 2)], padding: 5))
  growth = comparison.growth(0)
  expect blame_of(comparison).lumps.is_empty() and growth.change() == 4
  expect growth.resizes.map(resize => (comparison.after.name(resize.node), resize.change))
    == [("m2", 5)]
  expect growth.dropped.map(node => comparison.before.name(node)) == ["m1"]
}

test "all of a new page is pinned on its entry, even if a module has its name" {
  edges: List<Edge> = [(0, 1), (1, 2)]
  comparison = compare(report_of(edges), report_of(edges).replace(`"/"`, `"m1"`))
  growth = comparison.growth(0)
  expect growth.is_new_page and growth.change() == 11
  pinned = blame_of(comparison)
  expect pinned.lumps.map(lump => imports_of(pinned, lump)) == [[Import { from: 0, to: 1 }]]
}

// `kept` is in both builds, so that they resemble each other as real ones do.
test "every byte is explained once, and no innocent import is blamed" (
  kept: List<Edge>,
  removed: List<Edge>,
  added: List<Edge>,
  padding: u8,
) {
  before = kept + removed
  after = kept + added
  comparison = compare(report_of(before), report_of(after, padding))
  growth = comparison.growth(0)
  was = model.reached(before)
  now = model.reached(after)
  bytes_now = model.reached_bytes(after) + (now.size - 1) * Int(padding)
  expect growth.change() == bytes_now - model.reached_bytes(before)

  build = comparison.after
  pinned = blame_of(comparison)
  in_lumps = pinned.lumps.flat_map(lump => lump.modules.map(node => number(build.name(node))))
  expect pinned.lumps.sum(lump => lump.bytes) == growth.new_bytes
  expect in_lumps.sorted() == now.difference(was).keys().sorted()
  expect growth.dropped.map(node => number(comparison.before.name(node)))
    == was.difference(now).keys().sorted()

  for lump in pinned.lumps {
    blamed = imports_of(pinned, lump)
      .map(line => Edge((number(build.name(line.from)), number(build.name(line.to)))))

    // Each culprit is a line that was added to code that the page had already.
    expect blamed.all(line => was.has(line.0) and now.has(line.0))
    expect blamed.all(line => after.has(line) and not before.has(line))

    // Without the blamed imports the lump is gone, and any one of them would bring it all back, so
    // long as the page still had the code that the import is written in.
    innocent = after.filter(edge => not blamed.has(edge))
    members = Set.of(lump.modules.map(node => number(build.name(node))))
    expect not model.reached(innocent).has_any(members)
    for (_, to) in blamed { expect model.reached(innocent + [(0, to)]).has_all(members) }
  }
}
