// What the screen shows, and what each key does.
import extra/term_ui as ui
import extra/tui { Style }
import ./app { App }
import ./bar
import ./page_size { Allowance }
import ./report { Build }
import ./words

// The selection is marked by an arrow, since reversing a row would turn its bar inside out.
pub const theme = ui.Theme { selection: Style { bold: true }, inactive_selection: Style {} }

const muted = Style { dim: true }

pub fn show(edit app: App, file_name: Str) {
  header(app, file_name)
  if app.build() is some(build) {
    ui.panel("Pages", () => page_list(edit app, build))
  } else {
    ui.text("Waiting for a complete build report.")
    ui.spacer()
  }

  if ui.is_pressed(:char('q'), help: "quit") { ui.quit() }
  ui.key_help()
}

fn header(app: App, file_name: Str) {
  ui.row(gap: 2, () => {
    ui.label("Why the Page Grew", style: Style { bold: true })
    ui.label(file_name, style: muted, width: :fill)
    if app.watch.history is some(history) { ui.label("build {history.count}") }
  })

  if app.watch.trouble is some(reason) {
    lead = if app.watch.history is some(kept) { "Keeping build {kept.count}. " } else { "" }
    ui.text("{lead}Can't use the report: {reason}.", style: Style { color: :yellow })
  }
}

fn page_list(edit app: App, build: Build) {
  pages = app.pages.value
  scale = pages.map(page => max(page.bytes, page.budget)).max() else 0
  name_width =
    build.graph.nodes[..pages.size].map(page => tui.display_width(page.name)).max() else 0
  selected = ui.list("pages", pages.size, app.selected_page, at => ui.row(gap: 1, () => {
    page = pages[at]
    pointer(at == app.selected_page)
    ui.label(build.name(at), width: :fixed(min(name_width, 24)))
    ui.canvas(height: :fixed(1), (edit frame) => {
      frame.put_row(0, 0, bar.draw(page, scale, frame.columns))
    })

    ui.label(words.size(page.bytes), align: :right, width: :fixed(8))
    allowance_label(page.allowance())
  }))

  app.select_page(selected)
}

fn pointer(is_selected: Bool) {
  ui.label(if is_selected { "▸" } else { " " }, style: Style { color: :cyan })
}

fn allowance_label(allowance: Allowance) {
  style = if allowance is :over(_) { Style { color: :red, bold: true } } else { Style {} }
  ui.label(words.allowance(allowance), style: style, align: :right, width: :fixed(14))
}
