// These tests put the rows in order through the view, on a screen of 80 by 24.
import extra/term_ui as ui
import extra/tui { Frame }
import ./helpers { ford_and_weir_csv, ford_csv, river_csv }
import ./screen_helpers {
  box_of, break_keys, ctrl_d, ctrl_g, ctrl_o, ctrl_t, delete, down, enter, escape, frame_after,
  rows_of, select_2024, shift_keys, tab,
}

fn weir_frame_after(groups: [Str]) -> Frame { frame_after(groups, ford_and_weir_csv) }

// A row is named by its year and month, as in 24-01.
fn month_in(row: Str) -> Text { row["[x] 20".size..].first_bytes(5) }

fn months_of(frame: Frame) -> Text { rows_of(frame).map(row => month_in(row)).join(" ") }

fn highlighted_month(frame: Frame) -> Text { month_in(ui.highlighted_text(frame)) }

// Returns what's beside the search.
fn count_of(frame: Frame) -> Text {
  lines = frame.text().lines().map(line => Text(line))
  line = lines.first_where(line => line.starts_with("Find:")) else panic("there's no search line")
  line.trim().split_text("  ").last().map(count => Text(count.trim())) else panic("it's empty")
}

const by_date = "24-01 24-02 24-03 24-04 24-05 24-06 24-07 24-08 24-09 24-10 25-01 25-02 25-03"
const by_stage = "25-02 24-01 24-02 24-03 25-03 25-01 24-04 24-05 24-06 24-07 24-08 24-09 24-10"
const by_deviation = "25-02 25-01 25-03 24-07 24-05 24-09 24-10 24-06 24-08 24-03 24-02 24-04 24-01"

test "Ctrl-O puts the lowest stage first, and highlights it" {
  frame = weir_frame_after([select_2024, down.repeat(3), ctrl_o])
  expect count_of(frame) == "13 found, by stage" and months_of(frame) == by_stage
  expect highlighted_month(frame) == "25-02"
  expect box_of(frame) == ["Q = 13.5196 × (h - 0.123)^2.3460"]
}

test "a second Ctrl-O puts the worst first, whatever its sign, and selected or not" {
  frame = weir_frame_after([select_2024, ctrl_o, down, ctrl_o])
  expect count_of(frame) == "13 found, by deviation" and months_of(frame) == by_deviation
  expect highlighted_month(frame) == "25-02"
  rows = rows_of(frame)
  expect rows[..4] == [
    "[ ] 2025-02-10 Weir Tane 0.100 0.0100 off curve",
    "[ ] 2025-01-10 Ford Reid 0.880 8.900 +26.5%",
    "[ ] 2025-03-10 Weir Tane 0.600 2.000 -16.0%",
    "[x] 2024-07-10 Ford Reid 2.100 58.600 -12.4%",
  ]
  expect rows[12].ends_with(" +0.2%")
}

test "the last order leads back to date order" {
  frame = weir_frame_after([select_2024, ctrl_o.repeat(2), down, ctrl_o])
  expect count_of(frame) == "13 found" and months_of(frame) == by_date
  expect frame.runs() == weir_frame_after([select_2024]).runs()
}

test "typing or clearing a search keeps the order" {
  frame = weir_frame_after([select_2024, ctrl_o, "2025"])
  expect count_of(frame) == "3 found, by stage" and months_of(frame) == "25-02 25-03 25-01"
  expect months_of(weir_frame_after([select_2024, ctrl_o, "2025", escape])) == by_stage
}

test "Ctrl-O works when nothing is found" {
  keys = "{ctrl_o}20259{ctrl_o}"
  expect count_of(weir_frame_after([select_2024, keys])) == "0 found, by deviation"
  expect months_of(weir_frame_after([select_2024, keys, escape])) == by_deviation
  expect months_of(weir_frame_after([select_2024, keys, enter, ctrl_t, escape])) == by_deviation
}

// "for" matches the Ford better than it does Okafor.
const tied_csv = """
  site,party,date,stage,discharge
  Ford,Reid,2024-03-10,0.500,1
  Weir,Okafor,2024-02-10,0.500,2
  Ford,Reid,2024-02-10,0.500,3
  Weir,Okafor,2024-01-10,0.500,4
  """

test "ties are in date order and then the file's, however well they match" {
  plain = rows_of(frame_after([], tied_csv))
  best_first = rows_of(frame_after(["for"], tied_csv))
  expect best_first == [plain[2], plain[3], plain[0], plain[1]]
  order_keys = ctrl_o.repeat(each(1, 2))
  expect rows_of(frame_after(["for", order_keys], tied_csv)) == plain
  expect rows_of(frame_after([order_keys, "for"], tied_csv)) == plain
  expect rows_of(frame_after(["for", ctrl_o.repeat(3)], tied_csv)) == best_first
}

test "a shift puts the rows in order afresh, as does taking it back" {
  shift = shift_keys("2025-01-01", "60")
  frame = weir_frame_after([select_2024, ctrl_o, shift])
  expect months_of(frame)
    == "25-02 24-01 24-02 24-03 25-03 24-04 25-01 24-05 24-06 24-07 24-08 24-09 24-10"
  expect rows_of(frame)[5].contains(" 0.900 ") and rows_of(frame)[6].contains(" 0.940 ")
  expect months_of(weir_frame_after([select_2024, ctrl_o, shift, ctrl_d, tab, tab, delete]))
    == by_stage
}

test "the highlight stays on a gauging that a shift has moved" {
  frame = weir_frame_after([ctrl_o, down.repeat(5), shift_keys("2025-01-01", "5000")])
  expect highlighted_month(frame) == "25-01" and months_of(frame).ends_with("25-01")
}

test "a break puts the rows in order afresh, by their deviations before rounding" {
  keys = ctrl_o.repeat(2) + break_keys("0.9") + break_keys("2.2")
  frame = weir_frame_after([select_2024, keys])
  expect months_of(frame)
    == "25-02 25-01 25-03 24-03 24-06 24-05 24-02 24-09 24-08 24-04 24-07 24-10 24-01"
  expect rows_of(frame)[8..10].all(row => row.ends_with(" -1.3%"))
  expect months_of(weir_frame_after([select_2024, keys, "{ctrl_g}{tab}{delete}".repeat(2)]))
    == by_deviation
}

test "the rows that have no curve come last" {
  frame = weir_frame_after([select_2024, break_keys("2.7"), ctrl_o.repeat(2)])
  expect months_of(frame)
    == "25-02 25-01 25-03 24-05 24-07 24-02 24-08 24-01 24-04 24-06 24-03 24-09 24-10"
  rows = rows_of(frame)
  expect rows[0].ends_with(" off curve") and rows[10].ends_with(" +1.0%")
  expect rows[11..].all(row => row.ends_with(" -"))
}

test "with nothing selected, the rows by deviation are in date order until there's a curve" {
  frame = weir_frame_after([ctrl_o.repeat(2)])
  expect count_of(frame) == "13 found, by deviation" and months_of(frame) == by_date
  expect rows_of(frame).all(row => row.ends_with(" -"))
  expect months_of(weir_frame_after([ctrl_o.repeat(2), "2024{ctrl_t}"]))
    == by_deviation["25-02 25-01 25-03 ".size..]
}

// The first is too far above the curve for a float, and the two dry ones are both -100%.
test "off curve comes before a deviation of any size, and equal deviations are in date order" {
  csv = """
    {ford_and_weir_csv}
    Weir,Tane,2023-01-10,0.124,1e308
    Weir,Tane,2023-02-10,2.000,0
    Weir,Tane,2023-03-10,1.000,0
    Weir,Tane,2025-04-10,0.050,0
    """
  expect months_of(frame_after([select_2024, ctrl_o.repeat(2)], csv))
    .starts_with("25-02 25-04 23-01 23-02 23-03 25-01")
}

test "the highlight follows a toggled gauging, so a second Enter takes back the first" {
  keys = ctrl_o.repeat(2) + down.repeat(each(0..13))
  before = weir_frame_after([select_2024, keys])
  expect highlighted_month(weir_frame_after([select_2024, keys, enter]))
    == highlighted_month(before)
  expect weir_frame_after([select_2024, keys, enter.repeat(2)]).runs() == before.runs()
}

test "a second Ctrl-T takes back the first, but for the highlight by deviation" {
  (presses, moves) = (each(1, 2), down.repeat(each(0..13)))
  keys = ctrl_o.repeat(presses)
  expect weir_frame_after([select_2024, keys, moves, ctrl_t.repeat(2)]).runs()
    == weir_frame_after([select_2024, keys, if presses == 2 { "" } else { moves }]).runs()
}

// Expects that the top row on the screen is the highlighted one, and has this date and deviation.
fn expect_highlight_on_top(frame: Frame, date: Str, deviation: Str) {
  top = rows_of(frame)[0]
  expect top.contains(date) and top.ends_with(" {deviation}")
  expect ui.highlighted_text(frame).contains(date)
}

test "by deviation, adding or deleting a shift shows and highlights the worst gauging" {
  shifted = ctrl_t + ctrl_o.repeat(2) + shift_keys("2025-03-01", "60")
  expect_highlight_on_top(frame_after([shifted], river_csv), "2024-01-18", "-16.7%")

  without_worst = frame_after([shifted, enter], river_csv)
  expect_highlight_on_top(without_worst, "[ ] 2024-01-18", "-18.1%")
  expect box_of(without_worst) == ["Q = 14.2583 × (h - 0.122)^1.8375"]
  expect frame_after([shifted, enter, enter], river_csv).text().contains("24 of 24 selected")

  unshifted = frame_after([shifted, enter, enter, ctrl_d, tab, tab, delete], river_csv)
  expect_highlight_on_top(unshifted, "2025-05-07", "+32.8%")
}

test "by deviation, Ctrl-T and a break highlight the first row, but a refused break doesn't" {
  selected = "{ctrl_o.repeat(2)}2024{ctrl_t}"
  expect_highlight_on_top(frame_after([selected], ford_csv), "2024-07-10", "-12.4%")

  refused = "{selected}{down.repeat(3)}{break_keys("x")}{escape}"
  expect highlighted_month(frame_after([refused], ford_csv)) == "24-10"
  expect_highlight_on_top(
    frame_after([refused, break_keys("0.9")], ford_csv),
    "2024-05-10",
    "+11.5%",
  )
}

test "a wrong lowest gauging can look like the best row, until it's taken out" {
  csv = ford_csv.replace("0.107", "0.0107")
  frame = frame_after([select_2024, ctrl_o.repeat(2)], csv)
  expect box_of(frame) == ["Q = 18.7936 × (h - 0.224)^2.0425"]
  expect_highlight_on_top(frame, "2024-02-10", "+19.3%")
  expect rows_of(frame)[10..] == ["[x] 2024-01-10 Ford Reid 0.250 0.0107 -1.7%"]

  taken_out = frame_after([select_2024, ctrl_o.repeat(2), "2024-01{enter}"], csv)
  expect rows_of(taken_out) == ["[ ] 2024-01-10 Ford Reid 0.250 0.0107 -89.4%"]
  expect box_of(taken_out) == ["Q = 13.7830 × (h - 0.129)^2.3297"]
}

test "by stage, the highlight stays on its gauging as a shift moves it to the next row" {
  frame = frame_after([ctrl_o, down.repeat(3), shift_keys("2025-01-01", "60")], ford_csv)
  expect highlighted_month(frame) == "25-01" and month_in(rows_of(frame)[4]) == "25-01"
}

test "Ctrl-O does nothing while a dialog is open" {
  opened = "{ctrl_o}{down}{each(ctrl_d, ctrl_g)}"
  expect weir_frame_after([select_2024, opened, ctrl_o]).runs()
    == weir_frame_after([select_2024, opened]).runs()
  expect weir_frame_after([select_2024, "{opened}{ctrl_o}{escape}"]).runs()
    == weir_frame_after([select_2024, ctrl_o, down]).runs()
}
