// Small graphs for generated tests, and a slow, plain model of what a page reaches.
import json
import ./imports { ImportGraph, Node }
import ./sizes { Sizes }

// With so few nodes, generated imports often make diamonds and cycles. Node 0 is the page.
pub const node_count = 7
pub type Importer = Int where 0 <= it < node_count
pub type Imported = Int where 1 <= it < node_count
pub type Edge = (Importer, Imported)

// Each module has a decimal digit to itself, so a total shows how often each one was counted.
pub fn bytes_of(node: Int) -> Size {
  if node == 0 { 0 } else { 10.pow(node - 1) }
}

// The model's number for a page or a module, which is in its name.
pub fn number(name: Str) -> Int { name[1..].to_int() else 0 }

pub fn graph_of(edges: [Edge]) -> ImportGraph {
  ImportGraph.new(List.filled_by(node_count, node => Node {
    name: "m{node}",
    sizes: Sizes.everywhere(bytes_of(node)),
    imports: edges.filter(edge => edge.0 == node).map(edge => Size(edge.1)),
  }))
}

pub fn reached(edges: [Edge]) -> Set<Int> {
  var nodes = Set.of([0])
  for _ in 0..node_count {
    for (from, to) in edges {
      if nodes.has(from) { nodes.add(to) }
    }
  }

  nodes
}

pub fn reached_bytes(edges: [Edge]) -> Int { reached(edges).keys().sum(node => bytes_of(node)) }

// A report of the page "/", which lists only the modules that an import mentions, so that a module
// has different numbers in different builds. `padding` is added to the size of each one.
pub fn report_of(edges: [Edge], padding: Int = 0) -> Text {
  var modules = List<Text>()
  for node in 1..node_count {
    if not edges.any(edge => edge.0 == node or edge.1 == node) { continue }

    listed = json.object().put("name", "m{node}").put("bytes", bytes_of(node) + padding)
    modules.push(listed.put("imports", imported_names(edges, node)).finish())
  }

  page = json.object().put("name", "/").put("entries", imported_names(edges, 0)).finish()
  "\{\"pages\": [{page}], \"modules\": [{modules.join(", ")}]}"
}

fn imported_names(edges: [Edge], from: Int) -> List<Text> {
  edges.filter(edge => edge.0 == from).map(edge => "m{edge.1}")
}

// Whether the page can only get to the importer by way of the module that it imports.
fn only_closes_cycle(edges: [Edge], line: Edge) -> Bool {
  not reached(edges.filter(edge => edge.1 != line.1)).has(line.0)
}

// Each lump's bytes and its imports, largest first. No two lumps here can be the same size.
pub fn lumps(before: [Edge], after: [Edge]) -> List<(Int, List<Edge>)> {
  old_code = reached(before).intersection(reached(after))
  new_code = reached(after).difference(old_code)
  into_new_code = Set.of(after)
    .keys()
    .sorted()
    .filter(edge => new_code.has(edge.1) and not only_closes_cycle(after, edge))
  inside = into_new_code.filter(edge => new_code.has(edge.0))

  var bytes_by_imports = Map<List<Edge>, Int>()
  for node in new_code {
    imports = into_new_code.filter(
      edge => old_code.has(edge.0) and reached(inside + [(0, edge.1)]).has(node)
    )
    bytes_by_imports.get_or_insert(imports, 0) += bytes_of(node)
  }

  bytes_by_imports.map((imports, bytes) => (bytes, copy imports)).sorted_by(lump => -lump.0)
}
