// The boxes below the selected row.
import extra/term_ui as ui
import extra/tui { Style }
import ./cells { name_cell, size_cell }
import ./detail { Detail, SharedLump, Step }
import ./growth { Comparison }
import ./layout { BoxId }
import ./page_size { PageSize }
import ./report { Build }
import ./words

pub fn show(detail: Detail, comparison: Comparison, page: Size, size: PageSize, is_zoomed: Bool) {
  build = comparison.after
  match detail {
    :only_way(chain, saving, modules, lump) => {
      import_boxes(build, page, chain, lump, is_zoomed, () => {
        smaller = PageSize { ..size, bytes: size.bytes - saving }
        count = modules.size.with_noun("module", "modules")
        ui.text("Saves {words.exact_size(saving)} in {count}.", style: Style { bold: true })
        ui.text("{words.allowance(size.allowance())} → {words.allowance(smaller.allowance())}")
        module_list(:outcome, build, page, modules)
      })
    }
    :one_way_of_several(chain, other, lump) => {
      import_boxes(build, page, chain, lump, is_zoomed, () => sentences(() => {
        ui.text("Saves nothing by itself.", style: Style { bold: true })
        ui.text("It would still come in through {build.name(other)}.")
      }))
    }
    :resized(chain, was, now) =>
      beside_chain(chain, "Its own code", is_zoomed, () => { before_and_now(was, now) })
    :dropped(earlier_page, modules) => panel(
      :outcome,
      "No longer downloaded",
      :fill,
      is_zoomed,
      () => {
        module_list(:outcome, comparison.before, earlier_page, modules)
      },
    )
    :bundler(was, now) => panel(:outcome, "The bundler's own code", :fill, is_zoomed, () => {
      before_and_now(was, now)
    })
  }
}

// A shared lump has a box of its own, so that it can't be taken for what the import would save.
fn import_boxes(
  build: Build,
  page: Size,
  chain: [Step],
  lump: SharedLump?,
  is_zoomed: Bool,
  without_import: fn(),
) {
  shared = lump else return beside_chain(chain, "Without this import", is_zoomed, without_import)
  chain_box(chain, is_zoomed)

  // This is the widest, so that its sentences fit on a screen of 80 columns.
  panel(:outcome, "Without this import", :percent(40), is_zoomed, without_import)
  panel(:lump, "Shared lump", :fill, is_zoomed, () => {
    count = shared.modules.size.with_noun("module", "modules")
    ui.text("{words.size(shared.bytes)} in {count}", style: Style { bold: true })
    module_list(:lump, build, page, shared.modules)
  })
}

fn beside_chain(chain: [Step], title: Str, is_zoomed: Bool, children: fn()) {
  chain_box(chain, is_zoomed)
  panel(:outcome, title, :fill, is_zoomed, children)
}

fn panel(box: BoxId, title: Str, width: ui.Length, is_zoomed: Bool, children: fn()) {
  ui.panel(title, width: layout.length([box], width, is_zoomed), height: :fill, children)
}

fn chain_box(chain: [Step], is_zoomed: Bool) {
  panel(:chain, "Chain", :fill, is_zoomed, () => {
    ui.scroll_list(BoxId.chain.name, chain.size, follows_end: true, at => {
      chain_step(chain[at], is_first: at == 0, is_last: at == chain.size - 1)
    })
  })
}

// The name is in full here, since two copies of a library have the same short name.
fn chain_step(step: Step, is_first: Bool, is_last: Bool) {
  style = if is_last { Style { color: :cyan, bold: true } } else { Style {} }
  ui.row(gap: 1, () => {
    if not is_first { ui.label("→", style: Style { dim: true }) }
    ui.text(step.name, style: style, width: :fill)
    if step.is_new { ui.label("new", style: Style { color: :yellow }) }
  })
}

// A box with no list needs a control of its own, or Tab would pass it by.
fn sentences(children: fn()) { ui.control(BoxId.outcome.name, _ => children()) }

fn before_and_now(was: Int, now: Int) {
  sentences(() => ui.text("It was {words.exact_size(was)}, and is now {words.exact_size(now)}."))
}

fn module_list(box: BoxId, build: Build, page: Size, modules: [Size]) {
  ui.scroll_list(box.name, modules.size, at => ui.row(gap: 1, () => {
    node = modules[at]
    size_cell(build.bytes(page, node))
    name_cell(build.name(node))
  }))
}
