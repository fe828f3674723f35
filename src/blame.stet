// Pins a page's new code on the imports that lead to it from the old.
import graph { Graph }
import ./imports { Import }
import ./report { Build }
import ./routes { Routes }
import ./sparse_set { SparseSet }

// New modules that are all brought in by exactly the same imports.
pub data Lump {
  // Those imports, as positions in `Blame.entrances`.
  culprits: SparseSet,
  modules: List<Size>,
  bytes: Int,
}

pub type Blame {
  // The imports that can be blamed, in order of name.
  pub readonly entrances: List<Import>,
  // The largest is first.
  pub readonly lumps: List<Lump>,
}

// `is_new` says which nodes are modules that are new to the page.
pub fn Blame.of(build: Build, routes: Routes, is_new: [Bool]) -> Blame {
  // No growth is pinned on an import that's written in the new code.
  claim every line in result.entrances { is_entrance(line, is_new) }

  // Each new module is in exactly one lump, and no other module is in any.
  claim every node in 0..is_new.size {
    result.lumps.sum(lump => lump.modules.count(member => member == node))
      == if is_new[node] { 1 } else { 0 }
  }

  // A lump's bytes are those of its modules.
  claim every lump in result.lumps { lump.bytes == lump.modules.sum(node => build.bytes(node)) }

  entrances = find_entrances(build, routes, is_new)
  (culprit_sets, set_numbers) = trace_culprits(routes, is_new, entrances)
  var lumps = List<Lump>()
  for culprits in take culprit_sets { lumps.push(Lump { culprits, modules: [], bytes: 0 }) }
  for node in 0..is_new.size {
    if is_new[node] {
      edit lump = lumps[set_numbers[node] else panic("each new module was traced")]
      lump.modules.push(node)
      lump.bytes += build.bytes(node)
    }
  }

  lumps.sort_by(lump => {
    first = lump.culprits.get(0) else panic("some import brings in each new module")
    (-lump.bytes, entrances[first].to, lump.modules[0])
  })

  Blame { entrances, lumps }
}

spec fn is_entrance(line: Import, is_new: [Bool]) -> Bool {
  line.from < is_new.size and line.to < is_new.size and not is_new[line.from] and is_new[line.to]
}

fn find_entrances(build: Build, routes: Routes, is_new: [Bool]) -> List<Import> {
  claim every line in result { is_entrance(line, is_new) }

  var entrances = List<Import>()
  for to in 0..is_new.size {
    if not is_new[to] { continue }

    for from in routes.importers(to) {
      if not is_new[from] { entrances.push(Import { from, to }) }
    }
  }

  entrances.sort_by(line => (build.name(line.from), build.name(line.to)))
  entrances
}

// Returns each different set of entrances that brings in a new module, and for each new module,
// which of those sets is its own.
//
// A module's set is the entrances into it, and the sets of its new importers. So importers go
// first, and modules that import each other go together. `Routes.importers` leaves out an import
// that only closes a cycle, so blame doesn't travel along one.
fn trace_culprits(
  routes: Routes,
  is_new: [Bool],
  entrances: [Import],
) -> (List<SparseSet>, List<Size?>) {
  var entrances_into = List.filled(is_new.size, List<Size>())
  for at, line in entrances { entrances_into[line.to].push(at) }

  new_importers = Graph.filled_by(is_new.size, (edges, node) => {
    if is_new[node] {
      for from in routes.importers(node) {
        if is_new[from] { edges.add(from) }
      }
    }
  })

  groups = new_importers.strongly_connected_components()
  var sets = Map<SparseSet, ()>(), set_numbers = List<Size?>.filled(is_new.size, none)
  for group in 0..groups.count {
    members = groups.members(group)
    if not is_new[members[0]] { continue }

    var culprits = SparseSet.of(members.flat_map(node => entrances_into[node]))
    for node in members {
      for from in new_importers.successors(node) {
        // An importer in this same group has no set yet.
        if set_numbers[from] is some(number) { culprits = culprits.union(sets.key_at(number)) }
      }
    }

    number = sets.position_or_insert(culprits, ())
    for node in members { set_numbers[node] = number }
  }

  (sets.keys(), set_numbers)
}
