// Generated upgrades whose true story is known, because it's how they were made. This has no rule
// for matching, so it can't share a mistake with one.
import random { Rng }
import ./generators
import ./sites { Module, Page, Site }

const package_count = 4
const version_count = 3
const users: List<Text> = ["a", "b", "c"]

// `origins` has the earlier name of each module that's really old code. The page is "/".
pub data Story { before: Site, after: Site, origins: Map<Text, Text> }

fn folder(package: Int, version: Int) -> Text {
  "node_modules/.pnpm/p{package}@{version}.0/node_modules/p{package}/"
}

// The index.js of at most one version of each package.
fn dependencies(edit rng: Rng, one_in: Int, own_package: Int? = none) -> List<Text> {
  var names = List<Text>()
  for package in 0..package_count {
    if package != own_package and rng.below(one_in) == 0 {
      names.push("{folder(package, rng.below(version_count))}index.js")
    }
  }

  names
}

// Every version is listed, whether or not the page uses it. Packages may import each other.
fn installed(edit rng: Rng) -> Site {
  var modules: List<Module> = [Module { name: "app", bytes: 10, imports: users }]
  for name in users {
    modules.push(Module { name, bytes: 10, imports: dependencies(edit rng, 2) })
  }

  for package in 0..package_count {
    for version in 0..version_count {
      (start, path) = (modules.size, folder(package, version))
      imports = dependencies(edit rng, 4, package)
      modules.push(Module { name: "{path}index.js", bytes: rng.below(50), imports })
      for file in ["x.js", "y.js"] {
        if rng.below(3) == 0 { continue }

        modules[start + rng.below(modules.size - start)].imports.push(path + file)
        modules.push(Module { name: path + file, bytes: rng.below(50), imports: [] })
      }
    }
  }

  Site { pages: [Page { name: "/", entries: ["app"], budget: none }], modules }
}

// Some versions are upgraded for all of their importers, and may drop files. Then new code comes,
// which may use any version as it was.
pub fn story(seed: u64) -> Story {
  var rng = random.new(seed)
  before = installed(edit rng)
  on_page = before.modules_of("/")
  var later_names = Map<Text, Text>.of(on_page, name => (name, name))
  for package in 0..package_count {
    for version in 0..version_count {
      if rng.below(2) == 0 { continue }

      (was, now) = (folder(package, version), folder(package, 3 + 3 * rng.below(4) + version))
      for name in on_page { later_names[name] = later_names[name].replace(was, now) }
    }
  }

  for listed in before.modules {
    if listed.imports.is_empty() and listed.name.ends_with("y.js") and rng.below(2) == 0 {
      if later_names.get(listed.name) != listed.name { _ = later_names.swap_remove(listed.name) }
    }
  }

  var after = Site { ..before, modules: [] }
  for listed in before.modules {
    if later_names.get(listed.name) != listed.name { after.modules.push(listed) }

    name = later_names.get(listed.name) else continue
    imports = listed.imports.filter_map(imported => later_names.get(imported))
    after.modules.push(Module { name, bytes: listed.bytes + rng.below(3), imports })
  }

  after.modules[0].imports.push("widget")
  after.modules.push(Module { name: "widget", bytes: 10, imports: dependencies(edit rng, 1) })
  Story {
    before,
    after,
    origins: Map.of_pairs(later_names.map((was, now) => (copy now, copy was))),
  }
}

fn cases_in(seed: u64) -> Set<Text> {
  told = story(seed)
  (was, kept) = (told.before.modules_of("/"), told.origins.values())
  var found = Set<Text>()
  for (from, to) in told.after.lines("/") {
    if told.origins.has(to) or not was.has(to) { continue }

    if from == "widget" { found.add("new code keeps an earlier version") }
    if from != "widget" and to.ends_with("index.js") { found.add("and what that depends on") }
    if not kept.has(to) { found.add("and a file that the upgrade dropped") }
  }

  found
}

test "the generated stories often have each of the cases that matter" {
  generators.expect_each_often(3, cases_in)
}
