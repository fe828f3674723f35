// Metafiles that tests can edit or generate, and a slow, plain model of what their pages have. It
// goes by names alone, and shares nothing with the code.
import json { Json }
import random { Rng }
import ./generators
import ./sites { Module, Page, Site }

pub const store_json: [u8] = embed "../demo/meta1.json"

pub data Bundle is Json { inputs: Map<Text, Input>, outputs: Map<Text, Output> }
pub data Input { bytes: Int = 7, imports: List<Link> = [] }
pub data Link { path: Text, kind: Text = "import-statement", external: Bool = false }

pub data Output {
  bytes: Int,
  entry_point: Text? = none,
  css_bundle: Text? = none,
  imports: List<Link> = [],
  inputs: Map<Text, Held> = Map(),
}

pub data Held { bytes_in_output: Int }

pub Output is Json { casing = :camel }
pub Held is Json { casing = :camel }

// Two pages that share a chunk. One has styles and an image, and the other a lazy chart.
pub fn store() -> Bundle {
  json.decode<Bundle>(store_json) catch e { panic("{e}") }
}

pub fn Bundle.report(self) -> List<u8> { json.encode(self).into_bytes() }

// Lists the module, with just these imports.
pub fn Bundle.list(edit self, name: Str, imported: List<Text> = []) {
  @inputs[name] = Input { imports: imported.map(path => Link { path }) }
}

// Sets the module's bytes in the output, which grows or shrinks by as much.
pub fn Bundle.hold(edit self, file: Str, name: Str, bytes: Int) {
  edit output = @outputs.get_or_insert(file, Output { bytes: 0 })
  output.bytes += bytes - (output.inputs.get(name)?.bytes_in_output else 0)
  output.inputs[name] = Held { bytes_in_output: bytes }
}

// Two pages that use different parts of one library.
pub fn two_users() -> Bundle {
  var bundle = Bundle { inputs: Map(), outputs: Map() }
  bundle.list("lib/index.js", ["lib/wait.js", "lib/merge.js"])
  bundle.list("lib/wait.js")
  bundle.list("lib/merge.js")
  for page in ["a.js", "b.js"] {
    bundle.list(page, ["lib/index.js"])
    bundle.outputs["out/{page}"] = Output { bytes: 0, entry_point: page }
    bundle.hold("out/{page}", page, 100)
  }

  bundle.hold("out/a.js", "lib/wait.js", 700)
  bundle.hold("out/b.js", "lib/wait.js", 300)
  bundle.hold("out/b.js", "lib/merge.js", 9000)
  bundle
}

// ## Generating them

const file_count = 6
const module_count = 12
const kinds: List<Text> = ["import-statement", "import-statement", "dynamic-import", "url-token"]

// A bundle, and then `count` rebuilds of it. In each, o0 is a page.
pub fn builds(seed: u64, count: Size) -> List<Bundle> {
  var rng = random.new(seed), bundle = Bundle { inputs: Map(), outputs: Map() }
  bundle.list("m0")
  for file in 0..file_count { bundle.outputs["o{file}"] = Output { bytes: 0 } }
  bundle.outputs["o0"].entry_point = "m0"
  List.filled_by(count + 1, build => {
    edit_count = if build == 0 {
      20 + rng.below(80)
    } else {
      1 + rng.below([2, 30, 30][rng.below(3)])
    }

    for _ in 0..edit_count { bundle.edit_once(edit rng) }
    Bundle {
      inputs: shuffled(bundle.inputs, edit rng),
      outputs: shuffled(bundle.outputs, edit rng),
    }
  })
}

fn shuffled<T: Copy + Owned>(members: Map<Text, T>, edit rng: Rng) -> Map<Text, T> {
  var pairs = members.map((name, value) => (copy name, copy value))
  rng.shuffle(edit pairs)
  Map.of_pairs(pairs)
}

// Lists the module if it isn't listed yet, and returns its name.
fn Bundle.mention(edit self, number: Int) -> Text {
  if not @inputs.has("m{number}") { @list("m{number}") }
  "m{number}"
}

fn Bundle.edit_once(edit self, edit rng: Rng) {
  name = @mention(rng.below(module_count))
  other_name = @mention(rng.below(module_count))
  file = "o{rng.below(file_count)}"
  number = 1 + rng.below(file_count - 1)
  (kind, external) = (kinds[rng.below(kinds.size)], rng.below(8) == 0)
  match rng.below(19) {
    0 | 1 => {
      entry = @mention(number)
      @outputs["o{number}"].entry_point = if rng.below(4) == 0 { none } else { entry }
    }
    2 => @outputs[file].css_bundle = if rng.below(2) == 0 { none } else { "o{number}" }
    3 | 4 => @outputs[file].imports.push(Link { path: "o{number}", kind, external })
    5 => _ = @outputs[file].imports.pop()
    6 => @outputs[file].bytes += rng.below(10)
    7..=10 => @hold(file, name, 10 * rng.below(4))
    11 | 12 => _ = @inputs[name].imports.pop()
    13 => for held_in in @outputs.keys() { @hold(held_in, name, 0) }
    else => @inputs[name].imports.push(Link { path: other_name, kind, external })
  }
}

// ## What a page has

fn Bundle.is_lazy(self, file: Str) -> Bool {
  @outputs.any((_, output) => output.imports.has(Link { path: file, kind: "dynamic-import" }))
}

pub fn Bundle.page_names(self) -> List<Text> {
  @outputs
    .filter_map((file, output) => if @is_lazy(file) { none } else { output.entry_point })
    .sorted()
}

// A page that the bundle doesn't have has none.
fn Bundle.files_of(self, page: Str) -> List<Output> {
  var files = Set<Text>()
  for file, output in @outputs {
    if output.entry_point == page and not @is_lazy(file) {
      files.extend([file, output.css_bundle else file])
    }
  }

  for _ in 0..@outputs.size {
    for file in files.keys() {
      for link in @outputs[file].imports {
        if link.kind == "import-statement" and not link.external { files.add(link.path) }
      }
    }
  }

  files.map(file => @outputs[file])
}

pub fn Bundle.file_bytes(self, page: Str) -> Int { @files_of(page).sum(file => file.bytes) }

pub fn Bundle.bundler_bytes(self, page: Str) -> Int {
  @files_of(page).sum(file => file.bytes - file.inputs.values().sum(held => held.bytes_in_output))
}

fn Bundle.counts(self, link: Link) -> Bool {
  is_lazy_entry = @outputs.any((file, output) => output.entry_point == link.path and @is_lazy(file))
  not link.external and not (link.kind == "dynamic-import" and is_lazy_entry)
}

// A module leads to itself too.
fn leads(site: Site, from: Str, to: Str) -> Bool {
  Site { ..site, pages: [Page { name: "#", entries: [from], budget: none }] }.modules_of("#")
    .has(to)
}

// A site of just this page and its modules, with the sizes that they have there.
pub fn Bundle.site_of(self, page: Str) -> Site {
  var site = Site { pages: [], modules: [] }
  if not @page_names().has(page) { return site }

  files = @files_of(page)
  for name in @inputs.keys().sorted() {
    bytes = files.sum(file => file.inputs.get(name)?.bytes_in_output else 0)
    imported = @inputs[name].imports.filter(link => @counts(link)).map(link => link.path)
    site.modules.push(Module { name, bytes, imports: Set.of(imported).keys().sorted() })
  }

  label = sites.label(page)
  site.pages.push(Page { name: label, entries: [page], budget: none })
  reached = site.modules_of(label)
  strays = site.modules
    .filter(listed => listed.bytes > 0 and not reached.has(listed.name))
    .map(listed => listed.name)
  site.pages[0].entries += strays.filter(name => strays.all(other => {
    not leads(site, other, name) or (leads(site, name, other) and name <= other)
  }))

  on_page = site.modules_of(label)
  site.modules.retain(listed => on_page.has(listed.name))
  site
}

pub fn Bundle.has_pages_of(self, other: Bundle) -> Bool {
  @page_names() == other.page_names() and @page_names().all(page => {
    @site_of(page) == other.site_of(page) and @bundler_bytes(page) == other.bundler_bytes(page)
  })
}

fn cases_in(seed: u64) -> Set<Text> {
  bundles = builds(seed, 1)
  (before, after) = (bundles[0], bundles[1])
  var found = Set<Text>()
  if after != before and after.has_pages_of(before) { found.add("no page changes") }
  if after.page_names() != before.page_names() { found.add("a page comes or goes") }
  if after.inputs.any(
    (_, input) => input.imports.any(link => not (link.external or after.counts(link)))
  ) {
    found.add("a lazy import")
  }

  for page in after.page_names() {
    (was, now) = (before.site_of(page), after.site_of(page))
    for entry in now.pages[0].entries[1..] {
      found.add("one more entry")
      if now.bytes(now.lost_without(sites.label(page), (sites.label(page), entry)))
          > now.bytes([entry]) {
        found.add("such an entry leads to more")
      }
    }

    if now.lumps_since(was, sites.label(page)).any(lump => lump.lines.size > 1) {
      found.add("shared")
    }

    if not was.modules_not_in(now, sites.label(page)).is_empty() { found.add("a module goes") }
    if after.bundler_bytes(page) != before.bundler_bytes(page) {
      found.add("the bundler's changes")
    }

    if after.site_of("m0").modules.any(listed => 0 < now.bytes([listed.name]) < listed.bytes) {
      found.add("two sizes")
    }
  }

  found
}

test "the generated bundles often have each of the cases that matter" {
  generators.expect_each_often(9, cases_in)
}
