// Why each lump names just the imports that bring it in. The code follows imports backward, so its
// paths run from a module up to the entrances.
part of blame

spec fn are_new_importers(code: NewCode, importers: [List<Size>]) -> Bool {
  importers.size == code.is_new.size and every to in 0..importers.size {
    every from in 0..importers.size { is_edge(importers, to, from) == code.is_inside(from, to) }
  }
}

proof fn chain_is_witness(code: NewCode, chain: Chain, from: Int, to: Int, node: Int) {
  claim if code.is_entrance(from, to) and code.is_chain(chain.steps, to, node) {
    code.brings_in(from, to, node)
  }
}

proof fn blame_passes_on(code: NewCode, from: Int, to: Int, importer: Int, node: Int) {
  require code.brings_in(from, to, importer), code.is_inside(importer, node)
  claim code.brings_in(from, to, node)

  prove every chain: Chain {
    if code.is_chain(chain.steps, to, importer) { code.brings_in(from, to, node) }
  } by {
    chain_is_witness(code, Chain { steps: chain.steps + [node] }, from, to, node)
  }
}

proof fn path_is_chain(code: NewCode, importers: [List<Size>], from: Int, to: Int, node: Int) {
  require are_new_importers(code, importers), code.is_entrance(from, to)
  claim code.brings_in(from, to, node) == leads(importers, node, to)

  prove every path: Chain {
    if groups.is_path(importers, path.steps, node, to) { code.brings_in(from, to, node) }
  } by {
    prove code.is_chain(path.steps.reversed(), to, node)
  }

  prove every chain: Chain {
    if code.is_chain(chain.steps, to, node) { leads(importers, node, to) }
  } by {
    groups.path_is_witness(importers, Chain { steps: chain.steps.reversed() }, node, to)
  }
}

proof fn paths_are_chains(code: NewCode, importers: [List<Size>], node: Int) {
  require are_new_importers(code, importers)
  claim every line: Import {
    if code.is_entrance(line.from, line.to) {
      code.brings_in(line.from, line.to, node) == leads(importers, node, line.to)
    }
  } by {
    path_is_chain(code, importers, line.from, line.to, node)
  }
}

// Each lump has the set of the same number, and only modules whose set that is.
spec fn follow_sets(lumps: [Lump], sets: [SparseSet], set_numbers: [Size?]) -> Bool {
  lumps.size == sets.size and every number, lump in lumps {
    lump.culprits == sets[number]
      and every node in lump.modules { node < set_numbers.size and set_numbers[node] == number }
  }
}

// Each of the first `count` entrances is listed under the module that it imports.
spec fn are_sorted_by_module(
  entrances: [Import],
  count: Int,
  entrances_into: [List<Size>],
) -> Bool {
  0 <= count <= entrances.size
    and (every node, listed in entrances_into {
      every at in listed { at < count and entrances[at].to == node }
    })
    and every at in 0..count {
      entrances[at].to < entrances_into.size and entrances_into[entrances[at].to].has(at)
    }
}

spec fn sets_of(sets: Map<SparseSet, ()>) -> [SparseSet] {
  sets.entry_list().map(entry => entry.key)
}

spec fn is_set_of(
  importers: [List<Size>],
  entrances: [Import],
  culprits: SparseSet,
  node: Int,
) -> Bool {
  every at: Size {
    culprits.has(at) == (entrances.get(at) is some(line) and leads(importers, node, line.to))
  }
}

// A node that no entrance brings in has no set.
spec fn is_traced(
  importers: [List<Size>],
  entrances: [Import],
  sets: [SparseSet],
  found: Size?,
  node: Int,
) -> Bool {
  if found is some(number) {
    number < sets.size and is_set_of(importers, entrances, sets[number], node)
  } else {
    every line in entrances { not leads(importers, node, line.to) }
  }
}

spec fn are_traced_before(
  importers: [List<Size>],
  entrances: [Import],
  cycles: Groups,
  group: Int,
  sets: [SparseSet],
  set_numbers: [Size?],
) -> Bool {
  set_numbers.size == importers.size
    and cycles.labels.size == importers.size
    and every node, found in set_numbers {
      if cycles.labels[node] < group {
        is_traced(importers, entrances, sets, found, node)
      } else {
        found is none
      }
    }
}

spec fn is_named(sets: [SparseSet], set_numbers: [Size?], node: Int, at: Int) -> Bool {
  set_numbers.get(node) is some(some(number)) and number < sets.size and sets[number].has(at)
}

// `feeders` has just the importers of the members.
spec fn are_feeders(importers: [List<Size>], members: [Size], feeders: [Size]) -> Bool {
  (every member in members {
    member < importers.size and every from in importers[member] { feeders.has(from) }
  })
    and every from in feeders {
      any member in members { importers[member].has(from) }
    }
}

// Whether `end` is in the group, or one of these importers from outside the group leads to it.
spec fn is_fed(
  importers: [List<Size>],
  cycles: Groups,
  group: Int,
  feeders: [Size],
  end: Int,
) -> Bool {
  cycles.labels.get(end) == group or any from in feeders {
    cycles.labels.get(from) != group and leads(importers, from, end)
  }
}

proof fn group_is_fed(
  importers: [List<Size>],
  cycles: Groups,
  group: Int,
  feeders: [Size],
  node: Int,
) {
  require cycles.fit(importers), 0 <= node < importers.size, cycles.labels[node] == group
  require are_feeders(importers, cycles.members[group], feeders)
  claim every end in 0..importers.size {
    leads(importers, node, end) == is_fed(importers, cycles, group, feeders, end)
  }

  prove every member in cycles.members[group] {
    every from in importers[member] { leads(importers, node, from) }
  } by {
    groups.path_extends(importers, node, member, from)
  }

  prove every end in 0..importers.size {
    every from in feeders {
      if leads(importers, from, end) { leads(importers, node, end) }
    }
  } by {
    groups.paths_join(importers, node, from, end)
  }

  prove every from in feeders {
    every a in 0..importers.size {
      every b in 0..importers.size {
        if leads(importers, from, a) and is_edge(importers, a, b) { leads(importers, from, b) }
      }
    }
  }

  groups.holds_of_all_led_to(importers, node, end => is_fed(importers, cycles, group, feeders, end))
}

proof fn group_has_its_set(
  importers: [List<Size>],
  entrances: [Import],
  cycles: Groups,
  group: Int,
  sets: [SparseSet],
  set_numbers: [Size?],
  feeders: [Size],
  culprits: SparseSet,
  node: Int,
) {
  require cycles.fit(importers), 0 <= node < importers.size, cycles.labels[node] == group
  require are_feeders(importers, cycles.members[group], feeders)
  require are_traced_before(importers, entrances, cycles, group, sets, set_numbers)
  require every line in entrances { line.to < importers.size }
  require every at: Size {
    culprits.has(at)
      == ((entrances.get(at) is some(line) and cycles.members[group].has(line.to))
        or any from in feeders { is_named(sets, set_numbers, from, at) })
  }

  claim is_set_of(importers, entrances, culprits, node)

  group_is_fed(importers, cycles, group, feeders, node)
  prove every from in feeders { from < importers.size and cycles.labels[from] <= group }
}

proof fn one_more_group(
  importers: [List<Size>],
  entrances: [Import],
  cycles: Groups,
  group: Int,
  sets: [SparseSet],
  set_numbers: [Size?],
  later_sets: [SparseSet],
  later_numbers: [Size?],
  number: Size,
) {
  require cycles.is_partition(importers.size), 0 <= group < cycles.members.size
  require are_traced_before(importers, entrances, cycles, group, sets, set_numbers)
  require sets.is_prefix_of(later_sets),
    number < later_sets.size,
    later_numbers.size == set_numbers.size
  require every node in cycles.members[group] {
    is_set_of(importers, entrances, later_sets[number], node)
  }

  require every node, found in later_numbers {
    found == if cycles.members[group].has(node) { number } else { set_numbers[node] }
  }

  claim are_traced_before(importers, entrances, cycles, group + 1, later_sets, later_numbers)
}
