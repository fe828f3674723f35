// pnpm keeps each package in a folder that's named for its version, so an upgrade renames all of
// its modules.
import ./report { Build }

const store = "node_modules/.pnpm/"

// The name with a * for each such folder, or none if it has no such folder.
pub fn any_version(name: Str) -> Text? {
  claim if not name.contains("node_modules/.pnpm/") { result is none }

  if not name.contains(store) { return none }

  var parts = name.split('/').list(), has_folder = false

  // The last part is the file.
  for at in 2..parts.size - 1 {
    if parts[at - 2] == "node_modules" and parts[at - 1] == ".pnpm" and not parts[at].is_empty() {
      parts[at] = "*"
      has_folder = true
    }
  }

  if has_folder { parts.join("/") } else { none }
}

// Numbers the modules of two builds, so that just those which are copies of each other share a
// number. This is done once, so that no page has to look at a name.
pub type Families {
  // For each node of the earlier build, and of the later one.
  pub readonly earlier: List<Size?>,
  pub readonly later: List<Size?>,
  // The nodes of the later build that have a number.
  pub readonly members: List<Size>,
}

pub fn Families.of(before: Build, after: Build) -> Families {
  var numbers = Map<Text, Size>(), earlier = List<Size?>()
  for node in 0..before.graph.nodes.size {
    earlier.push(family_name(before, node).map(name => numbers.get_or_insert(name, node)))
  }

  later = List.filled_by(after.graph.nodes.size, node => numbers.get(try family_name(after, node)))
  members = after.all_nodes().filter(node => later[node] is not none)
  Families { earlier, later, members }
}

// A page goes by its whole name, even if that's a module's.
fn family_name(build: Build, node: Size) -> Text? {
  if node < build.page_count() { none } else { any_version(build.name(node)) }
}
