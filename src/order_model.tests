// This test types generated keys beside a plain model of the orders, on a table that scrolls.
import extra/term_ui as ui
import ./app { App }
import ./datum { Shift }
import ./gauging { Gauging, Metres, RecordedStage }
import ./helpers { day }
import ./rating { Rating }
import ./screen_helpers {
  break_keys, ctrl_d, ctrl_g, ctrl_o, ctrl_t, delete, down, enter, escape, render, rows_of,
  shift_keys, tab,
}
import ./search { Query }
import ./segments { Breaks }

const row_count = 16

// There are few days, stages and errors to choose from, so ties are common.
type Day = Int where 10 <= it <= 15
type Decimetres = Int where 0 <= it <= 12
type ErrorSteps = Int where -2 <= it <= 2
type SmallShift = Int where -3 <= it <= 3
type Presses = Int where 1 <= it <= 8
type Reading { day: Day, stage: Decimetres, error: ErrorSteps, is_at_ford: Bool }

table Search | typed: Str {
  nothing    | ""
  ranked     | "for"
  weir       | "weir"
  one_day    | "03-12"
  no_match   | "xyz"
}

type Step =
  | next_order
  | move_down(Presses)
  | toggle
  | toggle_found
  | search(Search)
  | shift(Day, SmallShift)
  | remove_first_shift
  | add_break(Decimetres)
  | remove_first_break

// Each has its index in its party's name.
fn gaugings_from(readings: [Reading]) -> List<Gauging> {
  by_date = readings.sorted_by(reading => reading.day)
  List.filled_by(by_date.size, index => {
    reading = by_date[index]
    Gauging {
      site: if reading.is_at_ford { "Ford" } else { "Weir" },
      party: "Okafor#{index}",
      date: day("2025-03-{reading.day}"),
      stage: Metres.units(100 * reading.stage),
      discharge: F64(max(2 * reading.stage - 3, 1)).pow(1.7) * F64(20 + reading.error),
    }
  })
}

fn index_in(row: Str) -> Int {
  row.cut('#').1?.words().first()?.to_int() else panic("there's no index in {row}")
}

type Model {
  gaugings: List<Gauging>,
  selected: List<Bool>,
  shifts: List<Shift> = [],
  breaks: List<RecordedStage> = [],
  typed: Text = "",
  // How many times Ctrl-O has been pressed.
  presses: Int,
}

fn Model.rating(self) -> Rating {
  Rating.with_choices(@gaugings, @selected, @shifts, Breaks(@breaks))
}

fn is_lower(rating: Rating, a: Size, b: Size) -> Bool { rating.stage(a) < rating.stage(b) }

fn is_worse(rating: Rating, a: Size, b: Size) -> Bool {
  if rating.segments[rating.segment_of(a)].fit is :no_curve(_) { return false }
  if rating.segments[rating.segment_of(b)].fit is :no_curve(_) { return true }
  :percent(theirs) = rating.deviation(b) else return false
  :percent(ours) = rating.deviation(a) else return true
  ours.abs() > theirs.abs()
}

// Takes the matches in date order, and puts each ahead of just those that it beats.
fn Model.rows(self) -> List<Size> {
  matches = Query.new(@typed, @gaugings).find(@gaugings)
  if @presses % 3 == 0 { return matches }

  rating = @rating()
  var rows = List<Size>()
  for index in matches.sorted() {
    place = rows.find_where(other => if @presses % 3 == 1 {
      is_lower(rating, index, other)
    } else {
      is_worse(rating, index, other)
    })

    rows.insert(place else rows.size, index)
  }

  rows
}

// Takes the step, and returns the keys that take it in the picker.
fn Model.take_step(edit self, step: Step, edit highlighted: Size?) -> Text {
  rows = @rows()
  match step {
    :next_order => {
      @presses += 1
      highlighted = @rows().first()
      ctrl_o
    }
    :move_down(count) => {
      if highlighted is some(index) and rows.find(index) is some(at) {
        highlighted = rows[min(at + count, rows.size - 1)]
      }

      down.repeat(count)
    }
    :toggle => {
      if highlighted is some(index) { @selected[index] = not @selected[index] }
      enter
    }
    :toggle_found => {
      for index in rows { @selected[index] = not @selected[index] }
      ctrl_t
    }
    :search(choice) => {
      @typed = choice.typed
      highlighted = @rows().first()
      choice.typed
    }
    :shift(from, decimetres) => {
      @shifts.push(Shift { from: day("2025-03-{from}"), millimetres: 100 * decimetres })
      shift_keys("2025-03-{from}", "{100 * decimetres}")
    }
    :remove_first_shift => {
      if @shifts.is_empty() { return "" }
      _ = @shifts.remove(0)
      "{ctrl_d}{tab}{tab}{delete}"
    }
    :add_break(decimetres) => {
      stage = RecordedStage(Metres.units(100 * decimetres))
      if @breaks.has(stage) or @breaks.size == 3 { return break_keys("{stage}") + escape }
      @breaks = (@breaks + [stage]).sorted()
      break_keys("{stage}")
    }
    :remove_first_break => {
      if @breaks.is_empty() { return "" }
      _ = @breaks.remove(0)
      "{ctrl_g}{tab}{delete}"
    }
  }
}

test "after any keys, the rows are those that were found, in order of their current values" (
  readings: [Reading; row_count],
  steps: [Step; 10],
) {
  gaugings = gaugings_from(readings)

  // The lowest are left out at first, so that they can be off the curve.
  selected = gaugings.map(gauging => gauging.stage > 0.1)
  var model = Model { gaugings, selected, presses: each(0..3) }
  var highlighted = model.rows().first()
  var app = App.new(model.rating()), session = ui.Session.new((80, 18))
  session.send_keys(ctrl_o.repeat(model.presses))
  for step in steps {
    if step is :search(_) { session.send_keys(escape) }
    before = copy model
    session.send_keys(model.take_step(step, edit highlighted))
    frame = render(edit session, edit app)
    rows = model.rows()

    // By deviation, the worst is shown after any change to the rating but that of Enter.
    if model.presses % 3 == 2 and step is not :toggle and model.rating() != before.rating() {
      highlighted = rows.first()
    }

    expect app.found == rows and app.rating == model.rating() and app.typed == model.typed

    note = ["", ", by stage", ", by deviation"][model.presses % 3]
    expect frame.text().lines().any(line => line.trim().ends_with(" {rows.size} found{note}"))
    drawn = rows_of(frame).map(row => index_in(row))
    expect drawn.is_empty() == rows.is_empty()
    if highlighted is some(index) {
      expect index_in(ui.highlighted_text(frame)) == index
      top = rows.find(Size(drawn[0])) else panic("the top row wasn't found")
      expect drawn == rows[top..][..drawn.size].map(row => Int(row))
    }
  }
}
