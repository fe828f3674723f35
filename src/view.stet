// What the screen shows, and what each key does.
import extra/term_ui as ui
import extra/tui { Run, Style }
import ./app { Analysis, App }
import ./bar
import ./cells { change_cell, change_width, name_cell, note_cell, size_cell }
import ./detail_view
import ./findings { Finding }
import ./imports { Import }
import ./layout { BoxId }
import ./page_row { Widths }
import ./page_size { Allowance }
import ./report { Build }
import ./words

// The selection is marked by an arrow, since reversing a row would turn its bar inside out.
pub const theme = ui.Theme { selection: Style { bold: true }, inactive_selection: Style {} }

const muted = Style { dim: true }

pub fn show(edit app: App, file_name: Str) {
  ui.with_size((columns, rows) => show_sized(edit app, file_name, columns, rows))
}

fn show_sized(edit app: App, file_name: Str, columns: Size, rows: Size) {
  header(app, file_name)
  scroll_key = scroll_key_of(app)
  if edit app.analysis is some(analysis) {
    ui.with_size((_, room) => {
      pages_height = layout.pages_height(analysis.pages.size, room, columns, rows)
      boxes(edit analysis, scroll_key, columns, pages_height)
    })

    if ui.is_pressed(:char('i'), help: "imports/changes") { analysis.switch_listing() }
    zoom = if analysis.is_zoomed { "back" } else { "zoom" }
    if ui.is_pressed(:char('z'), help: zoom) { analysis.switch_zoom() }
  } else {
    ui.text("Waiting for a complete build report.")
    ui.spacer()
  }

  since = if app.baseline is :previous { "since start" } else { "since last build" }
  if ui.is_pressed(:char('s'), help: since) { app.switch_baseline() }
  if ui.is_pressed(:char('q'), help: "quit") { ui.quit() }
  key_help(columns)
}

// On a narrow screen the help is shorter and wraps, and would otherwise crowd out the pages.
fn key_help(columns: Size) {
  ui.row(height: :at_most(4), gap: 2, () => {
    ui.label(
      if columns >= 80 { "↑↓ select  Tab next box" } else { "↑↓ or Tab moves" },
      style: muted,
    )
    ui.key_help()
  })
}

fn header(app: App, file_name: Str) {
  ui.row(gap: 2, () => {
    ui.label("Why the Page Grew", style: Style { bold: true })
    ui.label(file_name, style: muted, width: :fill)
    if app.watch.history is some(history) {
      before = if app.baseline is :previous { history.count - 1 } else { 1 }
      ui.label(
        if history.count == 1 { "build 1" } else { "build {history.count} against {before}" }
      )
    }
  })

  if app.watch.trouble is some(reason) {
    lead = if app.watch.history is some(kept) { "Keeping build {kept.count}. " } else { "" }

    // The reason may quote a name of any length, which mustn't crowd out the last build.
    ui.column(height: :at_most(3), () => {
      ui.text("{lead}Can't use the report: {reason}.", style: Style { color: :yellow })
    })
  } else if app.analysis?.unknown_page is some(name) {
    ui.label("No page is called {name}.", style: Style { color: :yellow })
  }
}

// This is different for each pair of builds that's compared. When it changes, the boxes that were
// scrolled start afresh.
fn scroll_key_of(app: App) -> Text { "{app.watch.history?.count else 0} {app.baseline}" }

fn boxes(edit analysis: Analysis, scroll_key: Str, columns: Size, pages_height: Size) {
  top = layout.length([:pages], :fixed(pages_height), analysis.is_zoomed)
  ui.panel("Pages", height: top, () => page_list(edit analysis))

  middle = layout.length([:findings], :fill, analysis.is_zoomed)
  ui.panel(findings_title(analysis, columns), height: middle, () => finding_list(edit analysis))
  selected_detail(analysis, scroll_key)
}

// ## The pages

fn page_list(edit analysis: Analysis) {
  build = analysis.build()
  pages = analysis.pages.value
  var scale: Size = 0, longest_name: Size = 0
  for at, page in pages {
    scale = max(scale, max(page.size.bytes, page.size.budget))
    longest_name = max(longest_name, words.width(build.name(at)))
  }

  selected = ui.list(BoxId.pages.name, pages.size, analysis.open.page, at => {
    ui.with_size(height: :fixed(1), (columns, _) => ui.row(gap: 1, () => {
      page = pages[at]
      widths = Widths.of(columns, longest_name)
      if widths.pointer > 0 { pointer(at == analysis.open.page) }
      if widths.name > 0 {
        ui.label(words.keep_both_ends(build.name(at), widths.name), width: :fixed(widths.name))
      }

      if widths.bar > 0 {
        ui.canvas(width: :fixed(widths.bar), height: :fixed(1), (edit frame) => {
          frame.put_row(0, 0, bar.draw(page.size, page.change, scale, frame.columns))
        })
      }

      if widths.size > 0 { size_cell(page.size.bytes, widths.size) }
      if widths.change > 0 { change_cell(page.change, widths.change) }
      allowance_label(page.size.allowance(), widths.allowance)
    }))
  })

  analysis.select_page(selected)
}

fn pointer(is_selected: Bool) {
  ui.label(if is_selected { "▸" } else { " " }, style: Style { color: :cyan })
}

fn allowance_label(allowance: Allowance, columns: Size) {
  style = if allowance is :over(_) { Style { color: :red, bold: true } } else { Style {} }
  ui.label(words.fit_allowance(allowance, columns), style: style, align: :right, width: :fill)
}

// ## The selected page

// A box's corners, and a space on each side of its title.
const title_margin = 4

// On a narrow screen, the title's words are cut before the name has fewer columns than this.
const min_title_name = 12

fn findings_title(analysis: Analysis, columns: Size) -> Text {
  name = analysis.comparison.after.name(analysis.open.page)
  (lead, tail) = words_around_name(analysis)
  room = columns - title_margin - words.width(lead + tail)
  "{lead}{words.keep_end(name, max(room, min_title_name))}{tail}"
}

fn words_around_name(analysis: Analysis) -> (Text, Text) {
  change = analysis.pages.value[analysis.open.page].change
  if analysis.open.listing is :imports { return ("Every import of ", ", by what it would save") }
  if analysis.open.growth.is_new_page { return ("", " is a new page of {words.size(change)}") }
  if change > 0 { return ("Why ", " grew by {words.size(change)}") }
  if change < 0 { return ("Why ", " shrank by {words.size(-change)}") }
  ("", " changed, but is the same size")
}

fn finding_list(edit analysis: Analysis) {
  build = analysis.build()
  rows = analysis.open.rows
  selected = ui.list(BoxId.findings.name, rows.count(), analysis.selected_row, at => {
    ui.row(gap: 1, () => {
      pointer(at == analysis.selected_row)
      finding_cells(build, rows.get(at) else panic("the list only asks for rows that it has"))
    })
  })

  analysis.select_row(selected)
}

fn selected_detail(analysis: Analysis, scroll_key: Str) {
  detail = analysis.detail else return
  height = layout.length([:chain, :outcome, :lump], :fill, analysis.is_zoomed)

  // With a name for each row, a box that was scrolled starts afresh for the next.
  open = analysis.open
  ui.component(
    "{scroll_key} {open.page} {open.listing} {analysis.selected_row}",
    () => ui.row(height: height, () => {
      size = analysis.pages.value[open.page].size
      detail_view.show(detail, analysis.comparison, open.page, size, analysis.is_zoomed)
    }),
  )
}

fn finding_cells(build: Build, finding: Finding) {
  match finding {
    :culprit(culprit) => {
      if culprit.added is some(bytes) {
        change_cell(bytes)
      } else {
        ui.label("also by", style: muted, align: :right, width: :fixed(change_width))
      }

      import_cells(build, culprit.line, culprit.saving)
    }
    :candidate(line, saving) => import_cells(build, line, saving)
    :resized(resize) => {
      change_cell(resize.change)
      name_cell(build.name(resize.node))
      note_cell("its own code")
    }
    :dropped(bytes, count) => {
      change_cell(-bytes)
      ui.label("{count.with_noun("module", "modules")} left the page")
    }
    :bundler(change) => {
      change_cell(change)
      ui.label("the bundler's own code")
    }
  }
}

fn import_cells(build: Build, line: Import, saving: Int) {
  importer = if build.is_indirect(line) { "(indirect)" } else { build.name(line.from) }
  ui.canvas(height: :fixed(1), (edit frame) => {
    (from, to) = words.fit_pair(importer, build.name(line.to), max(frame.columns - 3, 0))
    frame.put_row(0, 0, [
      Run { text: "{from} → " },
      Run { text: to, style: Style { color: :cyan } },
    ])
  })

  note_cell("saves {words.size(saving)}")
}
