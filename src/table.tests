// These tests draw generated files, and read each row's numbers back from the screen.
import time
import extra/term_ui as ui
import ./app { App }
import ./curve { Fit, Point }
import ./datum { Shift }
import ./gauging { Gauging, Metres, RecordedStage }
import ./helpers { day, ford_gaugings, gaugings_in, sample_gaugings }
import ./wording
import ./rating { Rating }
import ./screen_helpers { box_of, page_down, render, rows_of }
import ./segments { Breaks }

type Row { gauging: Gauging, is_selected: Bool }

fn quoted(cell: Str) -> Text { "\"{cell.replace("\"", "\"\"")}\"" }

fn csv_of(rows: [Row]) -> Text {
  var text = "site,party,date,stage,discharge\n"
  for row in rows {
    Gauging { site, party, date, stage, discharge } = row.gauging
    text.add("{quoted(site)},{quoted(party)},{date},{stage},{discharge}\n")
  }

  text
}

// Pages through the whole table on a screen of 80 columns, and returns each row once.
fn drawn_rows(take rating: Rating) -> List<Text> {
  count = rating.gaugings.size
  lines = 14 + 3 * rating.breaks.size
  var app = App.new(rating), session = ui.Session.new((80, lines))
  var rows = rows_of(render(edit session, edit app))
  while rows.size < count {
    session.send_keys(page_down)

    // Once the table scrolls, the highlight is on its bottom row.
    page = rows_of(render(edit session, edit app))
    rows.extend(page.last_items(app.cursor + 1 - rows.size))
  }

  rows
}

fn shift_mm(recorded: Gauging, shifts: [Shift]) -> Int {
  shifts.filter(shift => not recorded.date.is_before(shift.from)).sum(shift => shift.millimetres)
}

fn point_of(recorded: Gauging, shifts: [Shift]) -> Point {
  stage = Metres.units(recorded.stage.units + shift_mm(recorded, shifts))
  Point { stage, discharge: recorded.discharge }
}

// A flow is right to three figures, and also to the litre unless it has an exponent.
fn is_flow(shown: Str, flow: F64) -> Bool {
  (digits, exponent) = shown.cut('e')
  number = digits.to_float() else return false
  if flow == 0.0 { return shown == "0.000" }
  if exponent is none and (number - flow).abs() > 0.000_500_1 { return false }
  power = (exponent else "0").to_float() else return false
  (number.log10() + power - flow.log10()).abs() <= F64(1.005_001).log10()
}

fn is_deviation(shown: Str, fit: Fit, point: Point) -> Bool {
  :fitted(fresh) = fit else return shown == "-"
  if point.stage <= fresh.offset { return shown == "off-curve" }
  ln_flow = fresh.ln_scale + fresh.exponent * F64(point.stage - fresh.offset).ln()
  percent = ((point.discharge.ln() - ln_flow).exp() - 1.0) * 100.0
  if percent > 9999.0 { return shown == ">+9999%" }
  shown.strip_suffix("%")?.to_float() is some(number) and (number - percent).abs() <= 0.050_001
}

// Returns the fit of each segment, lowest first.
fn plain_fits(chosen: [Point], breaks: [RecordedStage]) -> List<Fit> {
  lowest = chosen.filter(point => breaks.all(stage => point.stage <= stage))
  var fits: List<Fit> = [
    if lowest.size >= 3 { curve.fit(lowest) } else { :no_curve(:too_few_gaugings) },
  ]
  for at, stage in breaks {
    :fitted(below) = fits[at] else {
      fits.push(:no_curve(:none_below))
      continue
    }

    ln_flow = below.ln_scale + below.exponent * F64(stage - below.offset).ln()
    own = chosen.filter(
      point => point.stage > stage and breaks[at + 1..].all(top => point.stage <= top)
    )
    fits.push(
      if own.size >= 3 {
        curve.fit(own, curve.Join { stage, ln_flow })
      } else {
        :no_curve(:too_few_gaugings)
      }
    )
  }

  fits
}

fn breaks_from(stages: [RecordedStage]) -> Breaks {
  var rising = stages.first_items(3).sorted()
  rising.dedup()
  Breaks(rising)
}

fn expect_drawn(in_file: [Row], shifts: [Shift], breaks: Breaks = []) {
  rows = in_file.sorted_by(row => row.gauging.date)
  chosen = rows.filter(row => row.is_selected).map(row => point_of(row.gauging, shifts))
  fits = plain_fits(chosen, breaks)

  gaugings = gaugings_in(csv_of(in_file))
  drawn =
    drawn_rows(Rating.with_choices(gaugings, rows.map(row => row.is_selected), shifts, breaks))
  expect drawn.size == rows.size
  for at, row in rows {
    expect drawn[at].starts_with(
      "{if row.is_selected { "[x]" } else { "[ ]" }} {row.gauging.date} "
    )

    // The names may have any number of words, so the numbers are read from the right.
    line = drawn[at].replace("off curve", "off-curve")
    point = point_of(row.gauging, shifts)
    segment = breaks.count(stage => stage < point.stage)
    var words = line.words().list()
    if not breaks.is_empty() { expect words.remove(words.size - 2) == "{segment + 1}" }
    [.., before_shift, before_flow, flow, deviation] = words else {
      panic("a row is cut short: {line}")
    }

    millimetres = shift_mm(row.gauging, shifts)
    if millimetres == 0 {
      expect before_flow == "{point.stage}"
    } else {
      expect before_shift == "{point.stage}"
      expect before_flow == "{if millimetres > 0 { "+" } else { "" }}{millimetres}mm"
    }

    expect is_flow(flow, point.discharge)
    expect is_deviation(deviation, fits[segment], point)
  }
}

test "any file that's accepted is drawn with the right numbers" (
  first: Row,
  others: List<Row>,
  shifts: List<Shift>,
  stages: List<RecordedStage>,
) {
  expect_drawn([first] + others, shifts)
  expect_drawn([first] + others, shifts, breaks_from(stages))
}

type Reading { day: DayOfRecord, stage_mm: StageMm, error: ErrorPercent, is_selected: Bool }
type DayOfRecord = Int where 0 <= it <= 20
type StageMm = Int where 0 <= it <= 4000
type ErrorPercent = Int where -30 <= it <= 30
type SmallShift = Int where -300 <= it <= 300

fn date_of(number: DayOfRecord) -> time.Date { day("2025-03-{10 + number}") }

// Rows of any values seldom have a curve, so these are scattered about one.
test "every row of a long record has its own stage, flow and deviation" (
  readings: [Reading; 30],
  resets: [(DayOfRecord, SmallShift); 3],
) {
  rows = readings.map(reading => Row {
    gauging: Gauging {
      site: "Weir",
      party: "Reid",
      date: date_of(reading.day),
      stage: Metres.units(reading.stage_mm),
      discharge: F64(reading.stage_mm + 150).pow(1.7) * F64(100 + reading.error) / 1e6,
    },
    is_selected: reading.is_selected,
  })

  expect_drawn(rows, resets.map(((from, millimetres)) => Shift {
    from: date_of(from),
    millimetres,
  }))
}

type Nudge = Int where -1 <= it <= 1

// The gaugings are 10 cm apart and nearly all selected, so most segments have a curve. Each break
// is at a recorded stage, or a millimetre from one.
test "every row of a rating in segments has its own segment and deviation" (
  readings: [(DayOfRecord, ErrorPercent); 30],
  left_out: [DayOfRecord; 2],
  reset: (DayOfRecord, SmallShift),
  places: List<(DayOfRecord, Nudge)>,
) {
  rows = List.filled_by(30, at => Row {
    gauging: Gauging {
      site: "Weir",
      party: "Reid",
      date: date_of(readings[at].0),
      stage: Metres.units(100 * at),
      discharge: F64(100 * at + 150).pow(1.7) * F64(300 + readings[at].1) / 1e6,
    },
    is_selected: not left_out.has(readings[at].0),
  })

  stages = places.map(((step, nudge)) => RecordedStage(Metres.units(500 + 100 * step + nudge)))
  expect_drawn(rows, [Shift { from: date_of(reset.0), millimetres: reset.1 }], breaks_from(stages))
}

test "a flow of any size leaves room for the other numbers, even at their widest" {
  discharge = each(5e-324, 1e-300, 1e-40, 0.000_099_99, 999_999.999_9, 1e40, F64.max_value())
  var rows = sample_gaugings().map(gauging => Row { gauging, is_selected: true })
  extreme = Gauging { ..rows[0].gauging, site: "東京\n".repeat(50), stage: -1_000_000, discharge }
  rows.push(Row { gauging: extreme, is_selected: false })
  shifts = List.filled(10, Shift { from: day("0000-01-01"), millimetres: -1_000_000_000 })
  expect_drawn(rows, shifts)
  expect_drawn(rows, shifts, [-1_000_000, 0, 1_000_000])
}

test "a line of the box that's too long wraps, and nothing is cut" {
  var rating = Rating.with_choices(
    ford_gaugings(),
    List.filled(11, true),
    [],
    [-999_999.1, -999_997.8, 1_000_000],
  )
  rating.add_shift(Shift { from: day("2000-01-01"), millimetres: -1_000_000_000 })
  whole = List.filled_by(4, at => wording.segment(rating.segments[at], Size(at), rating.breaks))
  expect whole[..3].all(line => line.char_count() > 80)

  var app = App.new(rating), session = ui.Session.new((each(40, 60, 80), 24))
  expect box_of(render(edit session, edit app)).join(" ") == whole.join(" ")
}

// Returns the cells of each row, which are made to be one word each.
fn cells_at(columns: Int, breaks: Breaks = []) -> List<List<Text>> {
  gaugings = sample_gaugings().map(gauging => Gauging { ..gauging, site: "Cableway" })
  shifts = [Shift { from: day("2000-01-01"), millimetres: -1250 }]
  var app = App.new(Rating.with_choices(gaugings, [true, true, true, false, false], shifts, breaks))
  var session = ui.Session.new((columns, 24))
  screen = render(edit session, edit app).text().replace("[ ]", "[_]")

  // Even a row's bracket may be cut, so this counts past the panel, the search and the headings.
  lines = screen.lines()
  panel_end = lines.find_where(line => line.starts_with("╰")) else panic("there's no panel")
  lines[panel_end + 3..][..gaugings.size].map(row => row.words().map(word => Text(word)))
}

fn expect_whole_or_marked(narrow: [List<Text>], wide: [List<Text>]) {
  for row, cells in narrow {
    expect cells.size == wide[row].size
    for column, cell in cells {
      whole = wide[row][column]
      expect cell == whole or (cell.strip_suffix("…") is some(start) and whole.starts_with(start))
    }
  }
}

test "on a narrow screen, a value is either whole or ends in an ellipsis" {
  wide = cells_at(80)
  expect wide[0].join(" ") == "[x] 2024-01-15 Cableway Reid -0.550 -1250mm 2.500 0.0%"
  expect_whole_or_marked(cells_at(each(20..80)), wide)
}

test "on a narrow screen with a break, a value is either whole or ends in an ellipsis" {
  wide = cells_at(80, [5])
  expect wide[0].join(" ") == "[x] 2024-01-15 Cableway Reid -0.550 -1250mm 2.500 1 0.0%"
  expect_whole_or_marked(cells_at(each(20..80), [5]), wide)
}
