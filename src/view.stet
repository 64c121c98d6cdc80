// What the screen shows, and what each key does.
import extra/term_ui as ui
import ./app { App }

table Column | title: Str  | width: ui.Length | align: ui.Align {
  date       | "Date"      | :fit             | :left
  site       | "Site"      | :fill            | :left
  party      | "Party"     | :fill            | :left
  stage      | "Stage m"   | :fit             | :right
  discharge  | "Flow m³/s" | :fit             | :right
}

// This runs again after every key, so it changes the state only inside a handler.
pub fn show(edit app: App) {
  gauging_table(edit app)
  if ui.is_pressed(:char('q'), mods: :ctrl, help: "quit") { ui.quit() }
  ui.key_help()
}

fn gauging_table(edit app: App) {
  headings = Column.all.map(column => ui.TableColumn {
    title: column.title,
    width: column.width,
    align: column.align,
  })

  app.cursor = ui.table_list("gaugings", headings, app.gaugings.size, app.cursor, (row, at) => {
    cell(app, row, Column.all[at])
  })
}

fn cell(app: App, index: Size, column: Column) {
  gauging = app.gaugings[index]
  text = match column {
    :date => "{gauging.date}"
    :site => gauging.site
    :party => gauging.party
    :stage => "{gauging.stage}"
    :discharge => gauging.discharge.to_fixed(3)
  }

  ui.label(text, align: column.align)
}
