// Pins a page's new code on the imports that lead to it from the old.
import ./groups { Groups, is_edge, leads }
import ./imports { Chain, Import, ImportGraph }
import ./report { Build }
import ./routes { Routes }
import ./sparse_set { SparseSet }

part proofs/blame

// New modules that are all brought in by exactly the same imports.
pub data Lump {
  // Those imports, as positions in `Blame.entrances`.
  culprits: SparseSet,
  modules: List<Size>,
  bytes: Int,
}

pub type Blame {
  // The imports that can be blamed, in order of name.
  pub readonly entrances: List<Import>,
  // The largest is first.
  pub readonly lumps: List<Lump>,
}

// ## What the claims mean by "brings in"

// A page, and which nodes are modules that are new to it.
pub spec data NewCode { graph: ImportGraph, page: Int, is_new: List<Bool> }

pub spec fn NewCode.has(self, node: Int) -> Bool { @is_new.get(node) == true }

// Whether it's a real import on the page, from old code into new, that doesn't only close a cycle.
pub spec fn NewCode.is_entrance(self, from: Int, to: Int) -> Bool {
  not @has(from) and @has(to) and @graph.is_way_in(@page, from, to)
}

// The same, between two new modules.
pub spec fn NewCode.is_inside(self, from: Int, to: Int) -> Bool {
  @has(from) and @has(to) and @graph.is_way_in(@page, from, to)
}

pub spec fn NewCode.is_chain(self, steps: [Int], start: Int, end: Int) -> Bool {
  steps.size > 0
    and steps[0] == start
    and steps[steps.size - 1] == end
    and every i in 1..steps.size { @is_inside(steps[i - 1], steps[i]) }
}

// Whether the import is an entrance, and leads to the node through new modules alone.
pub spec fn NewCode.brings_in(self, from: Int, to: Int, node: Int) -> Bool {
  @is_entrance(from, to) and any chain: Chain { @is_chain(chain.steps, to, node) }
}

// Whether `entrances` has every entrance, and nothing else.
pub spec fn NewCode.are_entrances(self, entrances: [Import]) -> Bool {
  (every line in entrances { @is_entrance(line.from, line.to) }) and every line: Import {
    if @is_entrance(line.from, line.to) { entrances.has(line) }
  }
}

// Whether the set names just the entrances that bring in the node.
pub spec fn NewCode.are_culprits(
  self,
  entrances: [Import],
  culprits: SparseSet,
  node: Int,
) -> Bool {
  every at: Size {
    culprits.has(at) == (entrances.get(at) is some(line) and @brings_in(line.from, line.to, node))
  }
}

pub spec fn new_code(routes: Routes, is_new: [Bool]) -> NewCode {
  NewCode { graph: routes.graph(), page: routes.page(), is_new }
}

// Whoever removes all the imports that bring in a module is rid of it, since however the page gets
// there, one of them is on the way.
pub proof fn no_culprit_is_missed(code: NewCode, steps: [Int], node: Int) {
  require code.graph.is_chain(steps, code.page, node, none), code.has(node), not code.has(code.page)
  claim any i in 1..steps.size { code.brings_in(steps[i - 1], steps[i], node) }
  decreases steps.size

  earlier = steps[..steps.size - 1]
  if earlier.find(node) is some(at) {
    no_culprit_is_missed(code, steps[..at + 1], node)
  } else {
    importer = steps[steps.size - 2]
    imports.detour_is_witness(code.graph, Chain { steps: earlier }, code.page, importer, node)
    if code.has(importer) {
      no_culprit_is_missed(code, earlier, importer)
      prove every i in 1..earlier.size {
        if code.brings_in(steps[i - 1], steps[i], importer) {
          code.brings_in(steps[i - 1], steps[i], node)
        }
      } by {
        blame_passes_on(code, steps[i - 1], steps[i], importer, node)
      }
    } else {
      chain_is_witness(code, Chain { steps: [node] }, importer, node, node)
    }
  }
}

// ## Finding the lumps

// `is_new` says which nodes are modules that are new to the page.
pub fn Blame.of(build: Build, routes: Routes, is_new: [Bool]) -> Blame {
  require is_new.size == build.graph.nodes.size
  proved require routes.graph() == build.graph

  // Only a real import from old code into new can be blamed, and none of those is overlooked.
  claim new_code(routes, is_new).are_entrances(result.entrances)

  // Each new module is in exactly one lump, and no other module is in any.
  claim every node in 0..is_new.size {
    result.lumps.sum(lump => lump.modules.count(member => member == node))
      == if is_new[node] { 1 } else { 0 }
  }

  // A lump's bytes are those of its modules, and all the lumps have all the new bytes.
  claim every lump in result.lumps {
    lump.bytes == lump.modules.sum(node => build.graph.size_on(routes.page(), node))
  }

  claim result.lumps.sum(lump => lump.bytes)
    == build.graph.bytes_where(routes.page(), node => is_new[node])

  // Each import that a lump names brings in all of it, and no other import brings in any of it.
  claim every lump in result.lumps {
    every node in lump.modules {
      new_code(routes, is_new).are_culprits(result.entrances, lump.culprits, node)
    }
  }

  entrances = find_entrances(build, routes, is_new)
  importers = new_importers(routes, is_new)
  (culprit_sets, set_numbers) = trace_culprits(importers, entrances)
  spec code = new_code(routes, is_new)
  prove every node, found in set_numbers {
    if found is some(number) { code.are_culprits(entrances, culprit_sets[number], node) }
  } by {
    paths_are_chains(code, importers, node)
  }

  var lumps = gather_lumps(build, routes.page(), is_new, culprit_sets, set_numbers)
  lumps.sort_by(lump => {
    first = lump.culprits.get(0) else panic("some import brings in each new module")
    (-lump.bytes, entrances[first].to, lump.modules[0])
  })

  Blame { entrances, lumps }
}

fn gather_lumps(
  build: Build,
  page: Size,
  is_new: [Bool],
  take culprit_sets: List<SparseSet>,
  set_numbers: [Size?],
) -> List<Lump> {
  proved require is_new.size == build.graph.nodes.size, set_numbers.size == is_new.size
  claim every node in 0..is_new.size {
    result.sum(lump => lump.modules.count(member => member == node))
      == if is_new[node] { 1 } else { 0 }
  }

  claim every lump in result {
    lump.bytes == lump.modules.sum(node => build.graph.size_on(page, node))
  }

  claim result.sum(lump => lump.bytes) == build.graph.bytes_where(page, node => is_new[node])
  claim follow_sets(result, old culprit_sets, set_numbers)

  var lumps = List<Lump>()
  for at, culprits in take culprit_sets {
    invariant lumps.size == at
    invariant every number, lump in lumps {
      lump.culprits == (old culprit_sets)[number] and lump.modules.size == 0 and lump.bytes == 0
    }

    lumps.push(Lump { culprits, modules: [], bytes: 0 })
  }

  for node in 0..is_new.size {
    invariant every other in 0..is_new.size {
      lumps.sum(lump => lump.modules.count(member => member == other))
        == if other < node and is_new[other] { 1 } else { 0 }
    }

    if is_new[node] {
      edit lump = lumps[set_numbers[node] else panic("each new module was traced")]
      lump.modules.push(node)
      lump.bytes += build.bytes(page, node)
    }
  }

  lumps
}

fn find_entrances(build: Build, routes: Routes, is_new: [Bool]) -> List<Import> {
  proved require is_new.size == routes.graph().nodes.size
  claim new_code(routes, is_new).are_entrances(result)

  var entrances = List<Import>()
  for to in 0..is_new.size {
    invariant every line in entrances { new_code(routes, is_new).is_entrance(line.from, line.to) }
    invariant every line: Import {
      if line.to < to and new_code(routes, is_new).is_entrance(line.from, line.to) {
        entrances.has(line)
      }
    }

    if is_new[to] {
      old_importers = routes.importers(to).filter(from => not is_new[from])
      entrances.append(old_importers.map(from => Import { from, to }))
    }
  }

  entrances.sort_by(line => (build.name(line.from), build.name(line.to)))
  entrances
}

// The new modules that import each new module. `Routes.importers` leaves out an import that only
// closes a cycle, so blame doesn't travel along one.
fn new_importers(routes: Routes, is_new: [Bool]) -> List<List<Size>> {
  proved require is_new.size == routes.graph().nodes.size
  claim are_new_importers(new_code(routes, is_new), result)

  List.filled_by(is_new.size, node => {
    if is_new[node] { routes.importers(node).filter(from => is_new[from]) } else { [] }
  })
}

// Returns each different set of entrances that brings in a new module, and for each new module,
// which of those sets is its own.
//
// A module's set is the entrances into it, and the sets of its new importers. So importers go
// first, and modules that import each other go together.
fn trace_culprits(importers: [List<Size>], entrances: [Import]) -> (List<SparseSet>, List<Size?>) {
  claim result.1.size == importers.size
  claim every node in 0..importers.size {
    is_traced(importers, entrances, result.0, result.1[node], node)
  }

  var entrances_into = List.filled(importers.size, List<Size>())
  for at, line in entrances {
    invariant are_sorted_by_module(entrances, at, entrances_into)
      and entrances_into.size == importers.size

    entrances_into[line.to].push(at)
  }

  cycles = Groups.of(importers)
  var sets = Map<SparseSet, ()>(), set_numbers = List<Size?>.filled(importers.size, none)
  for group, members in cycles.members {
    invariant set_numbers.size == importers.size
    invariant are_traced_before(importers, entrances, cycles, group, sets_of(sets), set_numbers)

    feeders = members.flat_map(node => importers[node])
    own = SparseSet.of(members.flat_map(node => entrances_into[node]))
    prove are_feeders(importers, members, feeders)
    prove every at: Size {
      own.has(at) == (entrances.get(at) is some(line) and members.has(line.to))
    }

    // An importer in this same group has no set yet.
    culprits = with_sets_of(own, feeders, sets, set_numbers)
    prove every node in members { is_set_of(importers, entrances, culprits, node) } by {
      group_has_its_set(
        importers,
        entrances,
        cycles,
        group,
        sets_of(sets),
        set_numbers,
        feeders,
        culprits,
        node,
      )
    }

    // Nothing brings in an old module.
    if culprits.is_empty() { continue }

    spec earlier_sets = sets_of(sets)
    spec earlier_numbers = set_numbers
    number = sets.position_or_insert(culprits, ())
    prove earlier_sets.is_prefix_of(sets_of(sets)) and sets_of(sets)[number] == culprits
    for done, node in members {
      invariant set_numbers.size == importers.size
      invariant every other, found in set_numbers {
        found == if members[..done].has(other) { number } else { earlier_numbers[other] }
      }

      set_numbers[node] = number
    }

    proof one_more_group(
      importers,
      entrances,
      cycles,
      group,
      earlier_sets,
      earlier_numbers,
      sets_of(sets),
      set_numbers,
      number,
    )
  }

  (sets.keys(), set_numbers)
}

// Adds the sets of those nodes that have one.
fn with_sets_of(
  take own: SparseSet,
  nodes: [Size],
  sets: Map<SparseSet, ()>,
  set_numbers: [Size?],
) -> SparseSet {
  claim every at: Size {
    result.has(at)
      == ((old own).has(at) or any node in nodes { is_named(sets_of(sets), set_numbers, node, at) })
  }

  var culprits = take own
  for node in nodes {
    if set_numbers[node] is some(number) { culprits = culprits.union(sets.key_at(number)) }
  }

  culprits
}
