// These tests add and delete breaks through the view, on a screen of 80 by 24.
import extra/term_ui as ui
import extra/tui { Frame }
import ./app { App }
import ./helpers { ford_csv, ford_gaugings }
import ./rating { Rating }
import ./screen_helpers {
  box_of, break_keys, ctrl_g, ctrl_q, ctrl_u, delete, down, enter, escape, frame_after, render,
  rows_of, select_2024, shift_keys, squeezed, tab,
}

const low_line = "1: up to 0.900 m, 4 selected, Q = 13.9021 × (h - 0.115)^2.4318, rms 1.8%"
const middle_line = "2: 0.900 to 2.200 m, 3 selected, Q = 26.8472 × (h - 0.454)^1.5441, rms 1.9%"
const high_line = "3: above 2.200 m, 3 selected, Q = 95.8401 × (h - 1.465)^1.3379, rms 1.4%"

fn with_2024_selected(groups: [Str]) -> Frame { frame_after([select_2024] + groups, ford_csv) }

const two_breaks = break_keys("2.2") + break_keys("0.9")

fn toggle_keys(date: Str) -> Text { "{date}{enter}{escape}" }

// Returns the cells of the column that's this far from the right.
fn column_of(frame: Frame, from_right: Size) -> Text {
  rows_of(frame).map(row => Text(row.words().list().reversed()[from_right])).join(" ")
}

fn deviations_of(frame: Frame) -> Text { column_of(frame, 0) }

test "two breaks give three curves, and every gauging's segment and deviation" {
  expect box_of(with_2024_selected([])) == ["Q = 13.5196 × (h - 0.123)^2.3460"]
  expect rows_of(with_2024_selected([]))[6] == "[x] 2024-07-10 Ford Reid 2.100 58.600 -12.4%"

  frame = with_2024_selected([two_breaks])
  expect frame.text().contains("10 of 11 selected")
  expect box_of(frame) == [low_line, middle_line, high_line]
  expect frame.text()
    .lines()
    .map(squeezed)
    .has("Fit Date Site Party Stage m Shift Flow m³/s Seg Deviation")
  expect column_of(frame, 1) == "1 1 1 1 2 2 2 3 3 3 1"
  expect deviations_of(frame)
    == "+0.3% -1.8% +2.8% -1.3% +1.9% -2.5% +1.1% -1.3% +1.7% -0.8% +22.8%"
}

test "the table is laid out the same, whether its breaks were just added or were there already" {
  selected = List.filled_by(11, at => at < 10)
  var app = App.new(Rating.with_choices(ford_gaugings(), selected, [], [0.9, 2.2]))
  var session = ui.Session.new((80, 24))
  expect with_2024_selected([two_breaks]).text() == render(edit session, edit app).text()
}

test "the segments below one with no curve keep theirs" {
  frame = with_2024_selected([two_breaks, toggle_keys("2024-10-10")])
  expect box_of(frame) == [
    low_line,
    middle_line,
    "3: above 2.200 m, 2 selected, No curve: select at least three gaugings",
  ]
  expect deviations_of(frame) == "+0.3% -1.8% +2.8% -1.3% +1.9% -2.5% +1.1% - - - +22.8%"
  expect with_2024_selected([two_breaks, toggle_keys("2024-10-10"), toggle_keys("2024-10-10")])
      .text()
    == with_2024_selected([two_breaks]).text()
}

test "the segments above one with no curve have none" {
  frame = with_2024_selected([two_breaks, toggle_keys("2024-06-10")])
  expect box_of(frame) == [
    low_line,
    "2: 0.900 to 2.200 m, 2 selected, No curve: select at least three gaugings",
    "3: above 2.200 m, 3 selected, No curve: the segment below has none",
  ]
  expect deviations_of(frame) == "+0.3% -1.8% +2.8% -1.3% - - - - - - +22.8%"
}

test "a segment follows the one below, and a shift can carry a gauging into it" {
  lines = box_of(with_2024_selected([two_breaks, toggle_keys("2025-01-10")]))
  expect lines[0] == "1: up to 0.900 m, 5 selected, Q = 15.1317 × (h - 0.096)^2.6473, rms 7.1%"
  expect lines[1].contains("Q = 19.8837 × (h - 0.278)^1.7915")

  frame =
    with_2024_selected([two_breaks, toggle_keys("2025-01-10"), shift_keys("2025-01-01", "60")])
  expect rows_of(frame)[10] == "[x] 2025-01-10 Ford Reid 0.940 +60mm 8.900 2 +0.9%"
  expect box_of(frame) == [
    low_line,
    "2: 0.900 to 2.200 m, 4 selected, Q = 27.1860 × (h - 0.461)^1.5297, rms 1.7%",
    "3: above 2.200 m, 3 selected, Q = 96.7151 × (h - 1.472)^1.3314, rms 1.3%",
  ]
}

test "a gauging below the lowest segment's offset is off the curve" {
  frame = with_2024_selected([two_breaks, shift_keys("2025-01-01", "-765")])
  expect rows_of(frame)[10] == "[ ] 2025-01-10 Ford Reid 0.115 -765mm 8.900 1 off curve"
}

test "deleting a break merges its segments, and deleting the last leaves no trace" {
  delete_second = "{ctrl_g}{tab}{down}{delete}"
  expect box_of(with_2024_selected([two_breaks, delete_second]))
    == [low_line, "2: above 0.900 m, 6 selected, Q = 7.3700 × (h + 0.117)^2.7258, rms 6.5%"]
  expect with_2024_selected([two_breaks, delete_second, "{ctrl_g}{tab}{delete}"]).runs()
    == with_2024_selected([]).runs()
}

test "Delete removes a break only from their list, and only one at a time" {
  expect with_2024_selected([two_breaks, ctrl_g, delete, escape]).text()
    == with_2024_selected([two_breaks]).text()
  expect with_2024_selected([two_breaks, ctrl_g, tab, delete.repeat(2)]).text()
    == with_2024_selected([break_keys("2.2")]).text()
}

test "a break that's refused is explained, and changes nothing" {
  (typed, message) = each(
    ("high", "Write a number"),
    ("", "Write a number"),
    ("nan", "Write a number"),
    ("1,5", "Write a number"),
    ("1.2345", "three decimal places"),
    ("1000000.001", "beyond ±1,000 km"),
    ("-1000000.001", "beyond ±1,000 km"),
    ("99999999999999999999", "beyond ±1,000 km"),
    ("1000000.0001", "beyond ±1,000 km"),
    ("0.900", "already there"),
    ("+.9000", "already there"),
  )
  expect with_2024_selected([two_breaks, break_keys(typed)]).text().contains(message)
  expect with_2024_selected([two_breaks, break_keys(typed), escape]).text()
    == with_2024_selected([two_breaks]).text()
}

test "a break may be zero or negative, and can be corrected after it's refused" {
  (typed, shown) = each(
    ("0", "0.000"),
    ("-0", "0.000"),
    (" -1.25 ", "-1.250"),
    ("-1000000", "-1000000.000"),
    ("1000000", "1000000.000"),
  )
  lines = box_of(with_2024_selected([break_keys("high"), ctrl_u, typed, enter]))
  expect lines[0].starts_with("1: up to {shown} m, ")
}

test "a fourth break is refused, in a dialog that still lists the three, lowest first" {
  three_breaks = two_breaks + break_keys("0.5")
  expect box_of(with_2024_selected([three_breaks])) == [
    "1: up to 0.500 m, 2 selected, No curve: select at least three gaugings",
    "2: 0.500 to 0.900 m, 2 selected, No curve: the segment below has none",
    "3: 0.900 to 2.200 m, 3 selected, No curve: the segment below has none",
    "4: above 2.200 m, 3 selected, No curve: the segment below has none",
  ]

  screen = with_2024_selected([three_breaks, break_keys("3"), tab]).text()
  parts = [
    "Stage m",
    "three breaks at most",
    "│ 0.500 m",
    "│ 0.900 m",
    "│ 2.200 m",
    "remove",
    "cancel",
  ]
  expect parts
    .map(part => screen.find_bytes(part) else panic("{part} isn't shown"))[..6]
    .is_sorted()
  expect with_2024_selected([three_breaks, break_keys("3"), escape]).text()
    == with_2024_selected([three_breaks]).text()
  expect with_2024_selected([three_breaks, break_keys("3"), tab, down, down, delete]).text()
    == with_2024_selected([break_keys("0.5"), break_keys("0.9")]).text()
}

test "breaks leave the search, its highlight and the selection alone" {
  search = "2024-0{down}{down}"
  frame = with_2024_selected([search, two_breaks])
  expect frame.text().contains("10 of 11 selected") and frame.text().contains("9 found")
  expect ui.highlighted_text(frame).contains("2024-03-10")
  expect with_2024_selected([search, ctrl_g, escape]).runs() == with_2024_selected([search]).runs()
  expect with_2024_selected([search, break_keys("1"), ctrl_g, tab, delete]).runs()
    == with_2024_selected([search]).runs()
}

test "Ctrl-Q quits from the dialog, without the break that was being typed" {
  var app = App.new(Rating.new(ford_gaugings())), session = ui.Session.new((80, 24))
  session.send_keys("{ctrl_g}0.9{ctrl_q}")
  _ = render(edit session, edit app)
  expect session.has_quit() and app.rating.breaks.is_empty()
}
