// What the screen shows, and what each key does.
import extra/term_ui as ui
import extra/tui { Run, Style, StyledRange }
import ./app { App }
import ./dialogs
import ./forms { BreakForm, DatumForm }
import ./rating { Deviation, Rating }
import ./search { Query }
import ./wording

// The screen lists this many of each kind of warning at most, to leave room for the table.
const max_listed = 3

// The table remembers each `:fit` width by its position, so Seg would take on that of Deviation.
table Column | title: Str  | width: ui.Length | align: ui.Align {
  selected   | "Fit"       | :fit             | :left
  date       | "Date"      | :fit             | :left
  site       | "Site"      | :fill            | :left
  party      | "Party"     | :fill            | :left
  stage      | "Stage m"   | :fit             | :right
  shift      | "Shift"     | :fit             | :right
  discharge  | "Flow m³/s" | :fit             | :right
  segment    | "Seg"       | :fixed(3)        | :right
  deviation  | "Deviation" | :fit             | :right
}

// This runs again after every key, so it changes the state only inside a handler.
pub fn show(edit app: App) {
  curve_panel(app.rating)
  search_line(edit app)
  gauging_table(edit app)
  warnings(app)
  if app.form is none { key_help() }

  if ui.is_pressed(:char('t'), mods: :ctrl) { app.toggle_found() }
  if ui.is_pressed(:char('o'), mods: :ctrl) { app.step_order() }
  if ui.is_pressed(:escape) { app.search("") }
  if ui.is_pressed(:char('d'), mods: :ctrl) { app.form = :datum(DatumForm {}) }
  if ui.is_pressed(:char('g'), mods: :ctrl) { app.form = :breaks(BreakForm {}) }
  quit_key()
  dialogs.show(edit app)
}

// An ordinary shortcut wouldn't work while a dialog is open.
fn quit_key() {
  ui.intercept_keys(event => {
    if event is not :key(:char('q'), :ctrl) { return false }
    ui.quit()
    true
  })
}

// The library's help would leave out Enter, because the search line takes that key.
fn key_help() {
  ui.text("enter toggle  ctrl+t all  escape clear  ctrl+o order", style: ui.theme().muted)
  ui.text("ctrl+d datum  ctrl+g breaks  ctrl+q quit", style: ui.theme().muted)
}

fn curve_panel(rating: Rating) {
  ui.panel("Rating curve: {rating.selected_count()} of {rating.gaugings.size} selected", () => {
    for index, segment in rating.segments {
      style = if segment.fit is :fitted(_) {
        Style { bold: true }
      } else {
        Style { color: :yellow }
      }

      ui.text(wording.segment(segment, index, rating.breaks), style: style)
    }
  })
}

fn warnings(app: App) {
  style = Style { color: :yellow }
  for line in app.warnings.lines(max_listed) {
    if line.wraps { ui.text(line.text, style: style) } else { ui.label(line.text, style: style) }
  }

  if app.save_error is some(reason) { ui.text("Not saved: {reason}", style: ui.theme().error) }
}

fn search_line(edit app: App) {
  ui.row(gap: 1, () => {
    ui.label("Find:", style: Style { bold: true })
    var typed = copy app.typed
    is_entered = ui.text_input("search", edit typed, placeholder: "site, party or date")
    if typed != app.typed { app.search(typed) }
    if is_entered { app.toggle_highlighted() }
    ui.label("{app.found.size} found{app.order.note}", style: ui.theme().muted)
  })
}

fn gauging_table(edit app: App) {
  columns = Column.all.filter(column => column is not :segment or not app.rating.breaks.is_empty())
  headings = columns.map(column => ui.TableColumn {
    title: column.title,
    width: column.width,
    align: column.align,
  })

  app.cursor = ui.table_list(
    "gaugings",
    headings,
    app.found.size,
    app.cursor,
    takes_focus: false,
    (row, at) => { cell(app.rating, app.found[row], columns[at], app.query) },
  )
}

fn cell(rating: Rating, index: Size, column: Column, query: Query) {
  text = cell_text(rating, index, column)
  style = Style { color: if rating.selected[index] { :green } else { :usual } }
  if column is :date | :site | :party {
    ui.styled_text(with_matches_marked(text, query, style), wraps: false)
  } else {
    ui.label(text, style: style, align: column.align)
  }
}

fn with_matches_marked(text: Str, query: Query, style: Style) -> List<Run> {
  marked = Style { ..style, bold: true, underline: true }
  var ranges: List<StyledRange> = [StyledRange { start: 0, end: text.size, style }]
  for start in query.match_offsets(text) {
    ranges.push(StyledRange { start, end: start + 1, style: marked })
  }

  tui.styled_runs(text, ranges)
}

fn cell_text(rating: Rating, index: Size, column: Column) -> Text {
  gauging = rating.gaugings[index]
  match column {
    :selected => if rating.selected[index] { "[x]" } else { "[ ]" }
    :date => "{gauging.date}"
    :site => gauging.site
    :party => gauging.party
    :stage => "{rating.stage(index)}"
    :shift => shift_text((rating.stage(index) - gauging.stage).units)
    :discharge => wording.discharge(gauging.discharge)
    :segment => "{rating.segment_of(index) + 1}"
    :deviation => deviation_text(rating.deviation(index))
  }
}

fn shift_text(millimetres: Int) -> Text {
  if millimetres == 0 { "" } else { "{wording.millimetres(millimetres)}mm" }
}

fn deviation_text(deviation: Deviation) -> Text {
  match deviation {
    :percent(percent) => wording.deviation(percent)
    :off_curve => "off curve"
    :no_curve => "-"
  }
}
