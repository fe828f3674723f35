// pnpm keeps each package in a folder that's named for its version, so an upgrade renames all of
// its modules.

const store = "node_modules/.pnpm/"

// The name with a * for each such folder, or none if it has no such folder.
pub fn any_version(name: Str) -> Text? {
  claim if not name.contains("node_modules/.pnpm/") { result is none }

  if not name.contains(store) { return none }

  var parts = name.split('/').list(), has_folder = false

  // The last part is the file.
  for at in 2..parts.size - 1 {
    if parts[at - 2] == "node_modules" and parts[at - 1] == ".pnpm" and not parts[at].is_empty() {
      parts[at] = "*"
      has_folder = true
    }
  }

  if has_folder { parts.join("/") } else { none }
}
