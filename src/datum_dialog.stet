// The dialog in which a datum shift is entered or taken back.
import extra/term_ui as ui
import ./app { App }
import ./wording

// Draws nothing unless the form is open.
pub fn show(edit app: App) {
  if app.datum_form is none { return }
  ui.dialog("datum", "Change the gauge's datum", gap: 1, () => {
    ui.text("The millimetres are added to every stage that was recorded on or after the date.")
    new_shift(edit app)
    earlier_shifts(edit app)
    if ui.is_pressed(:escape, help: "cancel") { app.datum_form = none }
    ui.key_help()
  })
}

fn new_shift(edit app: App) {
  edit form = app.datum_form else return
  var is_submitted = false
  ui.column(() => {
    if field("From date", edit form.date, "YYYY-MM-DD") { ui.focus("Millimetres") }
    is_submitted = field("Millimetres", edit form.millimetres, "such as 30 or -12, then Enter")
    if form.mistake is some(mistake) { ui.text(mistake.message, style: ui.theme().error) }
  })

  if is_submitted {
    app.submit_shift()
    if app.datum_form?.mistake == :bad_date { ui.focus("From date") }
  }
}

// Returns true at Enter. The title is also the control's name.
pub fn field(title: Str, edit value: Text, placeholder: Str) -> Bool {
  var is_entered = false
  ui.row(() => {
    ui.label(title, width: :fixed(13))
    is_entered = ui.text_input(title, edit value, placeholder: placeholder)
  })

  is_entered
}

fn earlier_shifts(edit app: App) {
  edit form = app.datum_form else return
  shifts = app.rating.shifts
  if shifts.is_empty() { return }

  ui.column(() => {
    ui.label("Earlier shifts (Tab to reach them)", style: ui.theme().muted)
    form.cursor = ui.list("shifts", shifts.size, form.cursor, height: :at_most(5), at => {
      ui.label("{wording.millimetres(shifts[at].millimetres)} mm from {shifts[at].from}")
    })
  })

  if ui.has_focus("shifts") and ui.is_pressed(:delete, help: "remove") {
    app.remove_highlighted_shift()
  }
}
