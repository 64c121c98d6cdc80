// What the screen shows, and what each key does.
import extra/term_ui as ui
import extra/tui { Style }
import ./app { App, DatumForm }
import ./datum_dialog
import ./rating { Rating }
import ./wording

table Column | title: Str  | width: ui.Length | align: ui.Align {
  selected   | "Fit"       | :fit             | :left
  date       | "Date"      | :fit             | :left
  site       | "Site"      | :fill            | :left
  party      | "Party"     | :fill            | :left
  stage      | "Stage m"   | :fit             | :right
  shift      | "Shift"     | :fit             | :right
  discharge  | "Flow m³/s" | :fit             | :right
  deviation  | "Deviation" | :fit             | :right
}

// This runs again after every key, so it changes the state only inside a handler.
pub fn show(edit app: App) {
  curve_panel(app.rating)
  gauging_table(edit app)
  if ui.is_pressed(:enter, help: "toggle") { app.toggle_highlighted() }
  if ui.is_pressed(:char('d'), mods: :ctrl, help: "datum") { app.datum_form = DatumForm {} }
  if ui.is_pressed(:char('q'), mods: :ctrl, help: "quit") { ui.quit() }
  ui.key_help()
  datum_dialog.show(edit app)
}

fn curve_panel(rating: Rating) {
  style = if rating.fit is :fitted(_) { Style { bold: true } } else { Style { color: :yellow } }
  ui.panel("Rating curve: {rating.selected_count()} of {rating.gaugings.size} selected", () => {
    ui.text(wording.fit(rating.fit), style: style)
  })
}

fn gauging_table(edit app: App) {
  headings = Column.all.map(column => ui.TableColumn {
    title: column.title,
    width: column.width,
    align: column.align,
  })

  app.cursor = ui.table_list(
    "gaugings",
    headings,
    app.rating.gaugings.size,
    app.cursor,
    (row, at) => { cell(app.rating, row, Column.all[at]) },
  )
}

fn cell(rating: Rating, index: Size, column: Column) {
  style = Style { color: if rating.selected[index] { :green } else { :usual } }
  ui.label(cell_text(rating, index, column), style: style, align: column.align)
}

fn cell_text(rating: Rating, index: Size, column: Column) -> Text {
  gauging = rating.gaugings[index]
  match column {
    :selected => if rating.selected[index] { "[x]" } else { "[ ]" }
    :date => "{gauging.date}"
    :site => gauging.site
    :party => gauging.party
    :stage => "{rating.stage(index)}"
    :shift => shift_text((rating.stage(index) - gauging.stage).units)
    :discharge => wording.discharge(gauging.discharge)
    :deviation => deviation_text(rating, index)
  }
}

fn shift_text(millimetres: Int) -> Text {
  if millimetres == 0 { "" } else { "{wording.millimetres(millimetres)}mm" }
}

fn deviation_text(rating: Rating, index: Size) -> Text {
  if rating.deviation(index) is some(percent) { return wording.deviation(percent) }
  if rating.fit is :fitted(_) { "off curve" } else { "-" }
}
