// The dialog in which a break between segments is added or deleted.
import extra/term_ui as ui
import ./app { App }
import ./datum_dialog { field }

// Draws nothing unless the form is open.
pub fn show(edit app: App) {
  if app.break_form is none { return }
  ui.dialog("break", "Divide the stages at a break", gap: 1, () => {
    ui.text("Each segment gets a curve of its own. A gauging at a break is in the segment below.")
    new_break(edit app)
    existing_breaks(edit app)
    if ui.is_pressed(:escape, help: "cancel") { app.break_form = none }
    ui.key_help()
  })
}

fn new_break(edit app: App) {
  edit form = app.break_form else return
  var is_submitted = false
  ui.column(() => {
    is_submitted = field("Stage m", edit form.stage, "such as 0.9, then Enter")
    if form.mistake is some(mistake) { ui.text(mistake.message, style: ui.theme().error) }
  })

  if is_submitted { app.submit_break() }
}

fn existing_breaks(edit app: App) {
  edit form = app.break_form else return
  breaks = app.rating.breaks
  if breaks.is_empty() { return }

  ui.column(() => {
    ui.label("Existing breaks (Tab to reach them)", style: ui.theme().muted)
    form.cursor = ui.list("breaks", breaks.size, form.cursor, height: :fit, at => {
      ui.label("{breaks[at]} m")
    })
  })

  if ui.has_focus("breaks") and ui.is_pressed(:delete, help: "remove") {
    app.remove_highlighted_break()
  }
}
