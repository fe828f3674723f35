// Facts about paths, and why the check in `Groups.checked` is enough.
part of groups

pub proof fn path_is_witness(edges: [List<Size>], path: Chain, start: Int, end: Int) {
  require is_path(edges, path.steps, start, end)
  claim leads(edges, start, end)
}

pub proof fn leads_to_itself(edges: [List<Size>], node: Int) {
  claim leads(edges, node, node)

  path_is_witness(edges, Chain { steps: [node] }, node, node)
}

pub proof fn path_extends(edges: [List<Size>], start: Int, from: Int, to: Int) {
  claim if leads(edges, start, from) and is_edge(edges, from, to) { leads(edges, start, to) }

  prove every path: Chain {
    if is_path(edges, path.steps, start, from) and is_edge(edges, from, to) {
      leads(edges, start, to)
    }
  } by {
    path_is_witness(edges, Chain { steps: path.steps + [to] }, start, to)
  }
}

// What's true of `start`, and passes along each edge, is true of all that it leads to.
pub proof fn holds_of_all_led_to(edges: [List<Size>], start: Int, holds: fn(Int) -> Bool) {
  require holds(start),
    every from in 0..edges.size {
      every to in 0..edges.size {
        if holds(from) and is_edge(edges, from, to) { holds(to) }
      }
    }

  claim every end in 0..edges.size {
    if leads(edges, start, end) { holds(end) }
  }

  prove every path: Chain {
    if path.steps.size > 0 and is_path(edges, path.steps, start, path.steps[path.steps.size - 1]) {
      every i in 0..path.steps.size { holds(path.steps[i]) }
    }
  }
}

pub proof fn paths_join(edges: [List<Size>], start: Int, middle: Int, end: Int) {
  require 0 <= end < edges.size
  claim if leads(edges, start, middle) and leads(edges, middle, end) { leads(edges, start, end) }

  if leads(edges, start, middle) {
    prove every from in 0..edges.size {
      every to in 0..edges.size {
        if leads(edges, start, from) and is_edge(edges, from, to) { leads(edges, start, to) }
      }
    } by {
      path_extends(edges, start, from, to)
    }

    holds_of_all_led_to(edges, middle, node => leads(edges, start, node))
  }
}

// Each edge of `backward` is one of `edges`, turned around.
spec fn are_reversed(backward: [List<Size>], edges: [List<Size>]) -> Bool {
  backward.size == edges.size and every from, targets in backward {
    every to in targets { is_edge(edges, to, from) }
  }
}

proof fn path_turns_around(backward: [List<Size>], edges: [List<Size>], start: Int, end: Int) {
  require are_reversed(backward, edges)
  claim if leads(backward, start, end) { leads(edges, end, start) }

  prove every path: Chain {
    if is_path(backward, path.steps, start, end) { leads(edges, end, start) }
  } by {
    path_is_witness(edges, Chain { steps: path.steps.reversed() }, end, start)
  }
}

spec fn Groups.first_leads_to(self, edges: [List<Size>], node: Int) -> Bool {
  @labels.get(node) is some(label)
    and @members.get(label) is some(group)
    and group.size > 0
    and leads(edges, group[0], node)
}

spec fn Groups.are_led_to(self, edges: [List<Size>], is_found: [Bool], pending: [Size]) -> Bool {
  is_found.size == edges.size
    and (every node, found in is_found {
      if found { @first_leads_to(edges, node) }
    })
    and every node in pending { node < edges.size and is_found[node] }
}

proof fn members_lead_to_each_other(groups: Groups, edges: [List<Size>], backward: [List<Size>]) {
  require groups.is_partition(edges.size), are_reversed(backward, edges)
  require every node in 0..edges.size {
    groups.first_leads_to(edges, node) and groups.first_leads_to(backward, node)
  }

  claim every a in 0..edges.size {
    every b in 0..edges.size {
      if groups.labels[a] == groups.labels[b] { leads(edges, a, b) }
    }
  } by {
    first = groups.members[groups.labels[a]][0]
    path_turns_around(backward, edges, first, a)
    paths_join(edges, a, first, b)
  }
}
