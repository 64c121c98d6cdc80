// A Session runs the view with no terminal.
import ./curve
import ./gauging { Metres }
import ./helpers { brook_csv, ford_csv, sample_gaugings }
import ./screen_helpers {
  break_keys, ctrl_d, ctrl_q, ctrl_t, delete, down, enter, escape, frame_after, highlighted_after,
  render, rows_of, screen_after, select_2024, shift_keys, squeezed, tab, up,
}

const select_first_three = "{enter}{down}{enter}{down}{enter}"

test "a row shows a gauging, and the arrows move through them" {
  expect highlighted_after([]) == "[ ] 2024-01-15 Mill Bridge Reid 0.700 2.500 -"
  expect highlighted_after([down]) == "[ ] 2024-05-20 Cableway Okafor 1.200 10.000 -"
}

test "the headings are in the order of a row's values" {
  expect screen_after([])
    .lines()
    .map(squeezed)
    .has("Fit Date Site Party Stage m Shift Flow m³/s Deviation")
}

test "the help names every key, on two lines" {
  with_breaks = frame_after([select_2024, break_keys("2.2"), break_keys("0.9")], ford_csv)
  expect each(frame_after([]), with_breaks).text().lines()[22..] == [
    "enter toggle  ctrl+t all  escape clear  ctrl+o order",
    "ctrl+d datum  ctrl+g breaks  ctrl+q quit",
  ]
}

test "three gaugings bring the curve, and every gauging's deviation" {
  frame = frame_after([select_first_three])
  expect frame.text().contains("3 of 5 selected")
  expect frame.text().contains("Q = 10.0000 × (h - 0.200)^2.0000")
  expect rows_of(frame) == [
    "[x] 2024-01-15 Mill Bridge Reid 0.700 2.500 0.0%",
    "[x] 2024-05-20 Cableway Okafor 1.200 10.000 0.0%",
    "[x] 2024-11-03 Mill Bridge Okafor 2.200 40.000 0.0%",
    "[ ] 2025-02-10 Cableway Müller 1.700 22.500 0.0%",
    "[ ] 2025-06-01 Ford Reid 0.400 0.440 +10.0%",
  ]
}

test "a small stream's flows have the figures to check its deviations by" {
  frame = frame_after([ctrl_t], brook_csv)
  expect frame.text().contains("Q = 0.94298 × (h - 0.033)^2.4175")
  expect rows_of(frame) == [
    "[x] 2024-01-02 Site 1 Team 2 0.100 0.00140 +2.2%",
    "[x] 2024-02-12 Site 2 Team 1 0.120 0.00250 -2.9%",
    "[x] 2024-03-22 Site 12 O’Neil 0.200 0.0123 -1.3%",
    "[x] 2025-04-01 Site 2 O'Neil 0.400 0.0874 +4.6%",
    "[x] 2025-05-02 Site 3 Team 1 0.700 0.346 -2.4%",
  ]
}

test "just the selected rows are green, even where a search has marked them" {
  frame = frame_after([enter, down, down, enter, each("", "i 2024")])
  for runs in frame.runs() {
    is_selected = runs.map(run => run.text).join("").starts_with("[x]")
    expect runs.all(run => run.text.is_blank() or (run.style.color == :green) == is_selected)
  }

  expect rows_of(frame).count(row => row.starts_with("[x]")) == 2
}

test "going back to two gaugings removes the curve and its deviations" {
  screen = screen_after([select_first_three, up, enter])
  expect screen.contains("No curve: select at least three gaugings") and not screen.contains("%")
}

test "with no curve, the screen gives the reason and no deviations" {
  (readings, reason) = each(
    (["0.1,1", "0.1,2", "0.3,4"], "select gaugings at three different stages"),
    (["0.1,0", "0.2,1", "0.3,4"], "take out the gaugings that have no flow"),
    (["0.1,9", "0.2,4", "0.3,1"], "the selected flows don't rise with the stage"),
    (["0.1,1", "0.2,2", "0.3,5"], "these gaugings don't settle the offset"),
  )
  rows = readings.map(reading => "Weir,Reid,2025-01-01,{reading}").join("\n")
  screen = screen_after([ctrl_t], "site,party,date,stage,discharge\n{rows}")
  expect screen.contains("No curve: {reason}") and not screen.contains("%")
}

test "Enter twice leaves the screen as it was" {
  expect screen_after([select_first_three, down, down, enter, enter])
    == screen_after([select_first_three])
}

test "a gauging at or below the offset is off the curve" {
  var gaugings = sample_gaugings()
  gaugings[4].stage = 0.2
  var rating = Rating.new(gaugings)
  for index in 0..3 { rating.toggle(index) }
  expect deviation_text(rating.deviation(4)) == "off curve"
}

test "a datum shift moves the later stages, and their deviations with them" {
  rows = rows_of(frame_after([select_first_three, shift_keys("2025-02-10", "+10")]))
  expect rows[2..] == [
    "[x] 2024-11-03 Mill Bridge Okafor 2.200 40.000 0.0%",
    "[ ] 2025-02-10 Cableway Müller 1.710 +10mm 22.500 -1.3%",
    "[ ] 2025-06-01 Ford Reid 0.410 +10mm 0.440 -0.2%",
  ]
}

test "a datum shift runs the fit again" {
  screen = screen_after([select_first_three, shift_keys("2024-01-01", "-250")])
  expect screen.contains("Q = 10.0000 × (h + 0.050)^2.0000")
}

fn quits_at_ctrl_q(edit session: ui.Session, edit app: App) -> Bool {
  session.send_keys(ctrl_q)
  _ = render(edit session, edit app)
  session.has_quit()
}

test "Ctrl-Q quits from the datum dialog, without the shift that was being typed" {
  var app = App.new(Rating.new(sample_gaugings())), session = ui.Session.new((80, 24))
  session.send_keys("{ctrl_d}2025-01-01{enter}30")
  expect quits_at_ctrl_q(edit session, edit app) and app.rating.shifts.is_empty()
}

// This takes its keys from the view, so it also reaches any screen that's added later.
test "Ctrl-Q quits from wherever any two other keys or clicks lead" {
  var app = App.new(Rating.new(sample_gaugings())), session = ui.Session.new((80, 24))
  session.send_keys(shift_keys("2025-01-01", "30"))
  for _ in 0..2 {
    _ = render(edit session, edit app)
    events = session.active_events()
    session.send_event(events[each(0..events.size)])
  }

  _ = render(edit session, edit app)
  expect not session.has_quit() and quits_at_ctrl_q(edit session, edit app)
}

test "typing narrows the table, and Enter toggles the gauging that was found" {
  expect rows_of(frame_after(["cable 2025{enter}"]))
    == ["[x] 2025-02-10 Cableway Müller 1.700 22.500 -"]
  expect screen_after(["cable 2025{enter}", escape]) == screen_after([down, down, down, enter])
}

test "a search leaves the curve alone, even if it hides the selected gaugings" {
  frame = frame_after([select_first_three, "ford"])
  expect frame.text().contains("(h - 0.200)^2.0000") and frame.text().contains("1 found")
  expect rows_of(frame) == ["[ ] 2025-06-01 Ford Reid 0.400 0.440 +10.0%"]
}

test "Enter does nothing if nothing was found" {
  expect screen_after(["xyz", enter, escape]) == screen_after([])
}

test "a new search highlights its best match" {
  expect highlighted_after([down, down, "for"]).contains("Ford")
}

test "the characters that matched are underlined" {
  runs = frame_after(["mül 02-1"]).runs().flat_map(row => row)
  expect runs.filter(run => run.style.underline).map(run => run.text).join(" ") == "02-1 Mül"
  site_runs = frame_after(["cbw 2025"]).runs().flat_map(row => row)
  expect site_runs.filter(run => run.style.underline).map(run => run.text).join(" ") == "2025 C b w"
}

test "a name is shown and underlined with its own apostrophe" {
  runs = frame_after([each("o'nl", "o’nl")], brook_csv).runs().flat_map(row => row)
  expect runs.filter(run => run.style.underline).map(run => run.text).join(" ") == "O’N l O'N l"
}

test "Ctrl-T toggles just the gaugings that were found, and a second one takes that back" {
  expect screen_after(["2024", ctrl_t, escape]) == screen_after([select_first_three])
  expect screen_after([enter, "2024", ctrl_t, ctrl_t, escape]) == screen_after([enter])
}

test "Ctrl-T toggles just the gaugings of a numbered site" {
  frame = frame_after(["site 2", ctrl_t], brook_csv)
  expect frame.text().contains("2 of 5 selected")
  expect rows_of(frame).map(row => Text(row.first_bytes(14)))
    == ["[x] 2024-02-12", "[x] 2025-04-01"]
}

type Step = toggle(SampleIndex) | shift(SampleIndex, SmallShift) | remove_first_shift | search(Text)
type SampleIndex = Int where 0 <= it < 5
type SmallShift = Int where -150 <= it <= 150

// The model is a fresh fit to the selected gaugings, whose stages it shifts by itself. It returns
// each row's stage and deviation.
fn expected_rows(selected: [Bool], shifts: [(SampleIndex, SmallShift)]) -> List<(Metres, Text)> {
  var points = List<curve.Point>(), chosen = List<curve.Point>()
  for index, recorded in sample_gaugings() {
    millimetres = shifts.sum(((from, amount)) => if index >= from { amount } else { 0 })
    point = curve.Point {
      stage: recorded.stage + Metres.units(millimetres),
      discharge: recorded.discharge,
    }

    points.push(point)
    if selected[index] { chosen.push(point) }
  }

  fit: curve.Fit = if chosen.size >= 3 { curve.fit(chosen) } else { :no_curve(:too_few_gaugings) }
  points.map(point => {
    :fitted(fresh) = fit else return (point.stage, Text("-"))
    depth = F64(point.stage - fresh.offset)
    if depth <= 0.0 { return (point.stage, Text("off curve")) }
    flow = (fresh.ln_scale + fresh.exponent * depth.ln()).exp()
    (point.stage, wording.deviation((point.discharge - flow) / flow * 100.0))
  })
}

test "after any steps, each row has its current stage and a fresh deviation" (steps: [Step; 10]) {
  var app = App.new(Rating.new(sample_gaugings())), session = ui.Session.new((80, 12))
  var selected = [true; 5], shifts = List<(SampleIndex, SmallShift)>()
  dates = sample_gaugings().map(recorded => "{recorded.date}")
  session.send_keys(ctrl_t)
  for step in steps {
    match step {
      :toggle(index) => {
        session.send_keys("{dates[index]}{enter}")
        selected[index] = not selected[index]
      }
      :shift(from, millimetres) => {
        session.send_keys(shift_keys(dates[from], "{millimetres}"))
        shifts.push((from, millimetres))
      }
      :remove_first_shift => if not shifts.is_empty() {
        session.send_keys("{ctrl_d}{tab}{tab}{delete}")
        _ = shifts.remove(0)
      }
      :search(text) => session.send_event(:paste(text))
    }

    session.send_keys(escape)
    rows = rows_of(render(edit session, edit app))
    for index, (stage, deviation) in expected_rows(selected, shifts) {
      expect rows[index].starts_with(if selected[index] { "[x]" } else { "[ ]" })
      expect rows[index].contains(" {stage} ") and rows[index].ends_with(" {deviation}")
    }
  }
}
