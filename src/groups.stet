// Puts nodes that lead to each other in one group. `edges[node]` has the nodes that are next.
//
// The graph library proposes the groups, and since it claims nothing of them, they're checked here.
import graph { Graph }
import ./imports { Chain }

part proofs/groups

pub data Groups {
  // The group of each node, and the nodes of each group.
  labels: List<Size>,
  members: List<List<Size>>,
}

pub spec fn is_path(edges: [List<Size>], steps: [Int], start: Int, end: Int) -> Bool {
  steps.size > 0
    and steps[0] == start
    and steps[steps.size - 1] == end
    and every i in 1..steps.size { is_edge(edges, steps[i - 1], steps[i]) }
}

pub spec fn is_edge(edges: [List<Size>], from: Int, to: Int) -> Bool {
  0 <= from < edges.size and 0 <= to < edges.size and any next in edges[from] { next == to }
}

pub spec fn leads(edges: [List<Size>], start: Int, end: Int) -> Bool {
  any path: Chain { is_path(edges, path.steps, start, end) }
}

// The members of a group all lead to each other, and no edge leads to a later group.
pub spec fn Groups.fit(self, edges: [List<Size>]) -> Bool {
  @is_partition(edges.size)
    and (every from, targets in edges {
      every to in targets { to < edges.size and @labels[to] <= @labels[from] }
    })
    and every a in 0..edges.size {
      every b in 0..edges.size {
        if @labels[a] == @labels[b] { leads(edges, a, b) }
      }
    }
}

pub spec fn Groups.is_partition(self, node_count: Int) -> Bool {
  @labels.size == node_count
    and (every node, label in @labels { label < @members.size and @members[label].has(node) })
    and every label, group in @members {
      every node in group { node < node_count and @labels[node] == label }
    }
}

pub fn Groups.of(edges: [List<Size>]) -> Groups {
  claim result.fit(edges)

  whole = Graph.of(edges, (added, targets) => for to in targets { added.add(to) })
  proposed = whole.strongly_connected_components()
  Groups.checked(edges, proposed.labels.map(label => Size(label)), proposed.count)
    else panic("the groups are wrong")
}

fn Groups.checked(edges: [List<Size>], take labels: List<Size>, count: Size) -> Groups? {
  require labels.size == edges.size
  claim if result is some(groups) { groups.fit(edges) }

  var members = List.filled(count, List<Size>())
  for node, label in labels { members[label].push(node) }

  groups = Groups { labels, members }
  prove groups.is_partition(edges.size)
  is_in_order = every from, targets in edges {
    targets.all(to => to < edges.size and groups.labels[to] <= groups.labels[from])
  }

  if not is_in_order { return none }

  backward = groups.reversed_inside(edges)
  if not groups.first_leads_to_all(edges) or not groups.first_leads_to_all(backward) { return none }

  proof members_lead_to_each_other(groups, edges, backward)
  groups
}

// The edges that stay inside a group, turned around.
fn Groups.reversed_inside(self, edges: [List<Size>]) -> List<List<Size>> {
  claim are_reversed(result, edges)

  var backward = List.filled(edges.size, List<Size>())
  for from, targets in edges {
    for to in targets {
      if @labels[to] == @labels[from] { backward[to].push(from) }
    }
  }

  backward
}

fn Groups.first_leads_to_all(self, edges: [List<Size>]) -> Bool {
  proved require @is_partition(edges.size)
  claim if result {
    every node in 0..edges.size { @first_leads_to(edges, node) }
  }

  var is_found = List.filled(edges.size, false), pending = List<Size>()
  for group in @members {
    first = group.first() else continue
    proof leads_to_itself(edges, first)
    is_found[first] = true
    pending.push(first)
  }

  while pending.pop() is some(from) {
    invariant @are_led_to(edges, is_found, pending)

    for to in edges[from] {
      if not is_found[to] and @labels[to] == @labels[from] {
        proof path_extends(edges, @members[@labels[from]][0], from, to)
        is_found[to] = true
        pending.push(to)
      }
    }
  }

  not is_found.has(false)
}
