// pnpm keeps each package in a folder that's named for its version, so an upgrade renames all of
// its modules.
import ./report { Build }

const store = "node_modules/.pnpm/"

// The name with a * for each such folder, or none if it has no such folder.
pub fn any_version(name: Str) -> Text? {
  claim if not name.contains("node_modules/.pnpm/") { result is none }

  if not name.contains(store) { return none }

  var parts = name.split('/').list(), has_folder = false
  for at in 0..parts.size {
    if is_pnpm_folder(parts, at) {
      parts[at] = "*"
      has_folder = true
    }
  }

  if has_folder { parts.join("/") } else { none }
}

// The last part of a name is the file.
fn is_pnpm_folder(parts: [Str], at: Size) -> Bool {
  2 <= at < parts.size - 1
    and parts[at - 2] == "node_modules"
    and parts[at - 1] == ".pnpm"
    and not parts[at].is_empty()
}

// The start of the name that all the files of one version of a package share. It runs to the last
// of pnpm's folders, and on to the package's own folder if that comes next.
pub fn version_of(name: Str) -> Str? {
  if not name.contains(store) { return none }

  parts = name.split('/').list()
  var last = parts.size - 1
  while not is_pnpm_folder(parts, last) { last = try Size.of(last - 1) }

  last += match parts[last + 1..] {
    ["node_modules", scope, _, _, ..] if scope.starts_with("@") => 3
    ["node_modules", _, _, ..] => 2
    else => 0
  }

  name[..parts[..last + 1].sum(part => part.size + 1)]
}

// ## What the claims mean by "copies"

pub spec fn family_of(build: Build, node: Int) -> Text? {
  opaque
  if build.budgets.size <= node < build.graph.nodes.size {
    any_version(build.graph.nodes[node].name)
  } else {
    none
  }
}

// Whether these are modules in pnpm's folders, whose names differ in nothing else.
pub spec fn are_copies(build: Build, node: Int, other: Build, other_node: Int) -> Bool {
  family_of(build, node) is not none and family_of(build, node) == family_of(other, other_node)
}

// Numbers the modules of two builds, so that just those which are copies of each other share a
// number. This is done once, so that no page has to look at a name.
pub type Families {
  // For each node of the earlier build, and of the later one.
  pub readonly earlier: List<Size?>,
  pub readonly later: List<Size?>,
  // The nodes of the later build that have a number.
  pub readonly members: List<Size>,
}
  claim every node in @members { node < @later.size and @later[node] is not none }
  claim every node, family in @later {
    if family is not none { @members.has(node) }
  }

pub spec fn Families.are_of(self, before: Build, after: Build) -> Bool {
  @earlier.size == before.graph.nodes.size
    and @later.size == after.graph.nodes.size
    and (every node, family in @earlier { (family is none) == (family_of(before, node) is none) })
    and (every node, family in @later { family is none or family_of(after, node) is not none })
    and every node, family in @later {
      every other, other_family in @earlier {
        (family is not none and family == other_family) == are_copies(after, node, before, other)
      }
    }
}

pub fn Families.of(before: Build, after: Build) -> Families {
  claim result.are_of(before, after)

  var numbers = Map<Text, Size>(), earlier = List<Size?>()
  for node in 0..before.graph.nodes.size {
    invariant earlier.size == node
    invariant every name, number in numbers { family_of(before, number) == name }
    invariant every done, number in earlier {
      if family_of(before, done) is some(name) {
        number is not none and numbers.get(name) == number
      } else {
        number is none
      }
    }

    earlier.push(family_name(before, node).map(name => numbers.get_or_insert(name, node)))
  }

  later = List.filled_by(after.graph.nodes.size, node => numbers.get(try family_name(after, node)))
  members = after.all_nodes().filter(node => later[node] is not none)
  Families { earlier, later, members }
}

// A page goes by its whole name, even if that's a module's.
fn family_name(build: Build, node: Size) -> Text? {
  claim result == family_of(build, node)

  if node < build.page_count() { none } else { any_version(build.name(node)) }
}
