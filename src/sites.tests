// Generated sites with several pages, and a slow, plain model of how each page changes. It goes by
// names alone, and shares nothing with the code.
import json { Json }
import random { Rng }
import ./generators

pub data Page { name: Text, entries: List<Text>, budget: Size? }
pub data Module { name: Text, bytes: Int, imports: List<Text> }
pub data Site is Json { pages: List<Page>, modules: List<Module> }

// The importer's name, which may be a page's, and the imported module's.
pub type Line = (Text, Text)

// A metafile's page has the name of a module, so here it's told apart by a mark.
pub fn label(page: Str) -> Text { "#{page}" }

pub fn without_mark(name: Str) -> Str { name.trim_prefix("#") }

// ## Making them

const page_names: List<Text> = ["/a", "/b", "/c", "/d"]
const module_count = 16

// A site, and then `count` rebuilds of it. Each has a few edits, as real ones do.
pub fn builds(seed: u64, count: Size) -> List<Site> {
  var rng = random.new(seed)
  var sites: List<Site> = [Site { pages: [], modules: [] }.edited(edit rng, 10 + rng.below(80))]
  for at in 0..count { sites.push(sites[at].edited(edit rng, 1 + rng.below(24))) }
  sites
}

fn Site.edited(self, edit rng: Rng, edit_count: Int) -> Site {
  var site = copy self
  for _ in 0..edit_count { site.edit_once(edit rng) }
  rng.shuffle(edit site.pages)
  rng.shuffle(edit site.modules)
  site
}

fn Site.edit_once(edit self, edit rng: Rng) {
  name = "m{rng.below(module_count)}"
  if not @modules.any(listed => listed.name == name) {
    @modules.push(Module { name, bytes: 10 * rng.below(4), imports: [] })
  }

  page = page_names[rng.below(page_names.size)]
  if @pages.is_empty() {
    @pages.push(Page { name: page, entries: [name], budget: none })
  }

  some_page = rng.below(@pages.size)
  some_module = rng.below(@modules.size)
  match rng.below(16) {
    0 | 1 => if not @pages.any(listed => listed.name == page) {
      @pages.push(Page { name: page, entries: [name], budget: rng.below(200) })
    }
    2 => if @pages.size > 1 { @pages.remove(some_page) }
    3 => @pages[some_page].entries.push(name)
    4 => _ = @pages[some_page].entries.pop()
    5 => _ = @modules[some_module].imports.pop()
    6 => @modules[some_module].bytes = rng.below(50)
    7 => @delete_module(name)
    else => @modules[some_module].imports.push(name)
  }
}

fn Site.delete_module(edit self, name: Str) {
  @modules.retain(listed => listed.name != name)
  for edit page in @pages { page.entries.retain(entry => entry != name) }
  for edit listed in @modules { listed.imports.retain(imported => imported != name) }
}

pub fn Site.report(self) -> List<u8> { json.encode(self).into_bytes() }

// ## What a page has

pub fn Site.page_names(self) -> List<Text> { @pages.map(page => page.name).sorted() }

pub fn Site.budget(self, page: Str) -> Size? {
  (try @pages.first_where(listed => listed.name == page)).budget
}

pub fn Site.bytes(self, names: [Text]) -> Int {
  @modules.sum(listed => if names.has(listed.name) { listed.bytes } else { 0 })
}

// Every import that's written in the page or in a module on it, once and in order.
pub fn Site.lines(self, page: Str) -> List<Line> {
  var all = Set<Line>()
  for listed in @pages {
    all.extend(listed.entries.map(entry => (listed.name, entry)))
  }

  for listed in @modules {
    all.extend(listed.imports.map(imported => (listed.name, imported)))
  }

  on_page = reached(all.keys(), page)
  all.keys().filter(line => on_page.has(line.0)).sorted()
}

// `start`, and all that it leads to.
fn reached(lines: [Line], start: Str) -> List<Text> {
  var names: List<Text> = [start]
  while lines.first_where(line => names.has(line.0) and not names.has(line.1)) is some(line) {
    names.push(line.1)
  }

  names
}

// The page's modules, in order of name. A page that the site doesn't have has none.
pub fn Site.modules_of(self, page: Str) -> List<Text> { reached(@lines(page), page)[1..].sorted() }

// The modules that the page would lose along with this import.
pub fn Site.lost_without(self, page: Str, removed: Line) -> List<Text> {
  left = reached(@lines(page).filter(line => line != removed), page)
  @modules_of(page).filter(name => not left.has(name))
}

// The modules that are on the page here, and aren't on it in `other`.
pub fn Site.modules_not_in(self, other: Site, page: Str) -> List<Text> {
  others = other.modules_of(page)
  @modules_of(page).filter(name => not others.has(name))
}

// ## Who is to blame

pub data Lump { lines: List<Line>, modules: List<Text> }

// Whether the page can only get to the importer by way of the module that it imports.
pub fn Site.only_closes_cycle(self, page: Str, line: Line) -> Bool {
  not reached(@lines(page).filter(other => other.1 != line.1), page).has(line.0)
}

// These are in the order that NOTES.md gives.
pub fn Site.lumps_since(self, before: Site, page: Str) -> List<Lump> {
  new_code = @modules_not_in(before, page)
  into_new_code =
    @lines(page).filter(line => new_code.has(line.1) and not @only_closes_cycle(page, line))
  inside = into_new_code.filter(line => new_code.has(line.0))
  entrances = into_new_code
    .filter(line => not new_code.has(line.0))
    .sorted_by(line => (without_mark(line.0), line.1[..]))
  var modules_by_lines = Map<List<Line>, List<Text>>()
  for name in new_code {
    culprits = entrances.filter(line => reached(inside, line.1).has(name))
    modules_by_lines.get_or_insert(culprits, []).push(name)
  }

  modules_by_lines
    .map((culprits, modules) => Lump { lines: culprits, modules })
    .sorted_by(lump => (-@bytes(lump.modules), lump.lines[0].1[..], lump.modules[0][..]))
}

fn cases_in(seed: u64) -> Set<Text> {
  sites = builds(seed, 1)
  (before, after) = (sites[0], sites[1])
  var found = Set<Text>()
  if before.page_names().any(page => not after.page_names().has(page)) { found.add("a page goes") }

  for page in after.page_names() {
    if not before.page_names().has(page) { found.add("a page comes") }
    if not before.modules_not_in(after, page).is_empty() { found.add("a module goes") }
    if after.lumps_since(before, page).any(lump => lump.lines.size > 1) { found.add("shared") }
    if after.modules_of(page).size > 6 { found.add("more than six modules") }

    kept = after.modules_of(page).filter(name => before.modules_of(page).has(name))
    if after.bytes(kept) != before.bytes(kept) { found.add("a module is edited") }
    for other in after.page_names() {
      if after.modules_not_in(before, other).any(name => kept.has(name)) {
        found.add("old on one page and new on another")
      }
    }
  }

  found
}

test "the generated rebuilds often have each of the cases that matter" {
  generators.expect_each_often(7, cases_in)
}
