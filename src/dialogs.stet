// The dialogs in which a datum shift or a break is added or deleted. Each has some fields for a new
// one, above a list of those that are there already.
import extra/term_ui as ui
import ./app { App }
import ./wording

// A longer list scrolls.
const max_listed = 5

// Draws nothing unless a form is open.
pub fn show(edit app: App) {
  is_cancelled = match app.form {
    none => false
    some(:datum(_)) => dialog(
      "Change the gauge's datum",
      "The millimetres are added to every stage that was recorded on or after the date.",
      () => {
        new_shift(edit app)
        earlier_shifts(edit app)
      },
    )
    some(:breaks(_)) => dialog(
      "Divide the stages at a break",
      "Each segment gets a curve of its own. A gauging at a break is in the segment below.",
      () => {
        new_break(edit app)
        existing_breaks(edit app)
      },
    )
  }

  if is_cancelled { app.form = none }
}

fn new_shift(edit app: App) {
  some(:datum(form)) = edit app.form else return
  var is_submitted = false
  fields(form.mistake?.message, () => {
    if field("From date", edit form.date, "YYYY-MM-DD") { ui.focus("Millimetres") }
    is_submitted = field("Millimetres", edit form.millimetres, "such as 30 or -12, then Enter")
  })

  if is_submitted {
    app.submit_shift()
    if app.form is some(:datum(refused)) and refused.mistake == :bad_date { ui.focus("From date") }
  }
}

fn earlier_shifts(edit app: App) {
  some(:datum(form)) = edit app.form else return
  shifts = app.rating.shifts
  is_deleted = deletable_list("Earlier shifts", shifts.size, edit form.cursor, at => {
    "{wording.millimetres(shifts[at].millimetres)} mm from {shifts[at].from}"
  })

  if is_deleted { app.remove_highlighted_shift() }
}

fn new_break(edit app: App) {
  some(:breaks(form)) = edit app.form else return
  var is_submitted = false
  fields(form.mistake?.message, () => {
    is_submitted = field("Stage m", edit form.stage, "such as 0.9, then Enter")
  })

  if is_submitted { app.submit_break() }
}

fn existing_breaks(edit app: App) {
  some(:breaks(form)) = edit app.form else return
  breaks = app.rating.breaks
  is_deleted =
    deletable_list("Existing breaks", breaks.size, edit form.cursor, at => "{breaks[at]} m")
  if is_deleted { app.remove_highlighted_break() }
}

// Returns true at Escape. The title is also the dialog's name.
fn dialog(title: Str, explanation: Str, contents: fn()) -> Bool {
  var is_cancelled = false
  ui.dialog(title, title, gap: 1, () => {
    ui.text(explanation)
    contents()
    is_cancelled = ui.is_pressed(:escape, help: "cancel")
    ui.key_help()
  })

  is_cancelled
}

// Draws the fields, and under them the reason why they were last refused.
fn fields(mistake: Str?, contents: fn()) {
  ui.column(() => {
    contents()
    if mistake is some(message) { ui.text(message, style: ui.theme().error) }
  })
}

// Returns true at Enter. The title is also the control's name.
fn field(title: Str, edit value: Text, placeholder: Str) -> Bool {
  var is_entered = false
  ui.row(() => {
    ui.label(title, width: :fixed(13))
    is_entered = ui.text_input(title, edit value, placeholder: placeholder)
  })

  is_entered
}

// Returns true at Delete, if the list has the focus. An empty one isn't drawn.
fn deletable_list(title: Str, count: Size, edit cursor: Size, line_at: fn(Size) -> Text) -> Bool {
  if count == 0 { return false }

  ui.column(() => {
    ui.label("{title} (Tab to reach them)", style: ui.theme().muted)
    cursor =
      ui.list(title, count, cursor, height: :at_most(max_listed), at => ui.label(line_at(at)))
  })

  ui.has_focus(title) and ui.is_pressed(:delete, help: "remove")
}
