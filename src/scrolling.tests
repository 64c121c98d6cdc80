// These tests use a table that's several screens long.
import extra/term_ui as ui
import extra/tui { Frame }
import ./app { App }
import ./gauging { Gauging, Metres }
import ./helpers { day }
import ./rating { Rating }
import ./screen_helpers {
  ctrl_d, ctrl_t, down, enter, escape, page_down, page_up, render, rows_of, squeezed, up,
}

const row_count = 60

// Each row has a year of its own, from 1950. Every third is at the Ford, which "for" matches better
// than it does Okafor.
fn year_of(index: Int) -> Int { 1950 + index }

fn long_app() -> App {
  App.new(Rating.new(List.filled_by(row_count, index => Gauging {
    site: if index % 3 == 2 { "Ford" } else { "Weir" },
    party: "Okafor",
    date: day("{year_of(index)}-06-01"),
    stage: Metres.units(500 + 10 * index),
    discharge: F64(30 + index).powi(2) / 1000.0,
  })))
}

fn year_in(row: Str) -> Int {
  row["[x] ".size..].first_bytes(4).to_int() else panic("there's no date in {row}")
}

fn highlighted_year(frame: Frame) -> Int { year_in(squeezed(ui.highlighted_text(frame))) }

fn selected_years(app: App) -> List<Int> {
  List.filled_by(row_count, year_of).filter(year => app.rating.selected[year - year_of(0)])
}

// A screen of 25 lines has 18 rows, and a page is one row less.
test "Enter toggles the highlighted gauging, wherever the table has scrolled to" {
  (keys, year) = each(
    (down.repeat(17), 1967),
    (down.repeat(18), 1968),
    (down.repeat(25) + up, 1974),
    (page_down, 1967),
    (page_down.repeat(2), 1984),
    (page_down.repeat(3) + page_up, 1984),
    (page_down.repeat(9) + down, 2009),
    (page_down.repeat(9) + page_up, 1992),
    (page_down + page_up.repeat(2) + up, 1950),
    ("ford" + page_down.repeat(2), 2009),
    ("for" + down.repeat(20), 1950),
    ("for" + page_down.repeat(2), 1971),
  )
  var app = long_app(), session = ui.Session.new((80, 25))
  session.send_keys(keys)
  expect highlighted_year(render(edit session, edit app)) == year

  session.send_keys(enter)
  frame = render(edit session, edit app)
  expect selected_years(app) == [year] and highlighted_year(frame) == year
  expect rows_of(frame).filter(row => row.starts_with("[x]")).map(row => year_in(row)) == [year]
}

test "Enter waits for the keys before it, even if they arrive together" {
  var app = long_app(), session = ui.Session.new((80, 25))
  session.send_keys("{page_down}{page_down}{enter}{down}{enter}{page_up}{enter}2005{enter}")
  _ = render(edit session, edit app)
  expect selected_years(app) == [1968, 1984, 1985, 2005]
}

test "the keys do nothing to the table while the dialog is open" {
  var app = long_app(), session = ui.Session.new((80, 25))
  session.send_keys(page_down.repeat(2))
  before = render(edit session, edit app).text()
  session.send_keys("{ctrl_d}{each(up, down, page_up, page_down, ctrl_t)}{enter}{escape}")
  expect render(edit session, edit app).text() == before
}

type Step =
  | move_up
  | move_down
  | turn_back
  | turn_on
  | toggle
  | toggle_found
  | search(Digit)
  | resize(Lines)

type RowIndex = Int where 0 <= it < row_count
type Digit = Int where 0 <= it <= 9
type Lines = Int where 9 <= it <= 30

// What the screen should show, with each gauging known by its year.
type Model { found: List<Int>, cursor: Int, selected: Set<Int> = Set() }

fn Model.move(edit self, rows: Int) { @cursor = (@cursor + rows).clamp(0, @found.size - 1) }

fn Model.toggle(edit self, year: Int) {
  if @selected.has(year) { _ = @selected.swap_remove(year) } else { @selected.add(year) }
}

test "after any keys, the highlight is in view and the marks are on the toggled rows" (
  start: RowIndex,
  steps: [Step; 16],
) {
  years = List.filled_by(row_count, year_of)
  var app = long_app(), model = Model { found: years, cursor: start }
  app.cursor = start
  var session = ui.Session.new((80, 16))
  var frame = render(edit session, edit app)
  for step in steps {
    page = rows_of(frame).size - 1
    match step {
      :move_up => {
        session.send_keys(up)
        model.move(-1)
      }
      :move_down => {
        session.send_keys(down)
        model.move(1)
      }
      :turn_back => {
        session.send_keys(page_up)
        model.move(-page)
      }
      :turn_on => {
        session.send_keys(page_down)
        model.move(page)
      }
      :toggle => {
        session.send_keys(enter)
        model.toggle(model.found[model.cursor])
      }
      :toggle_found => {
        session.send_keys(ctrl_t)
        for year in copy model.found { model.toggle(year) }
      }
      :search(digit) => {
        session.send_keys(escape)
        session.send_keys("{digit}")
        model.found = years.filter(year => "{year}-06-01".contains("{digit}"))
        model.cursor = 0
      }
      :resize(lines) => session.resize((80, lines))
    }

    frame = render(edit session, edit app)
    expect Set.of(selected_years(app)) == model.selected
    expect frame.text().contains(" {model.selected.size} of {row_count} selected")
    expect highlighted_year(frame) == model.found[model.cursor]

    rows = rows_of(frame)
    top = model.found.find(year_in(rows[0])) else panic("the top row wasn't found")
    for at, row in rows {
      expect year_in(row) == model.found[top + at]
      expect row.starts_with("[x]") == model.selected.has(year_in(row))
    }
  }
}
