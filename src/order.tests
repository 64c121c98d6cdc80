// These tests put the rows in order through the view, on a screen of 80 by 24.
import extra/term_ui as ui
import extra/tui { Frame }
import ./app { App }
import ./gauging
import ./helpers { ford_and_weir_csv }
import ./screen_helpers {
  box_of, ctrl_d, ctrl_g, ctrl_o, ctrl_t, delete, down, escape, render, rows_of, shift_keys, tab,
}

const select_2024 = "2024{ctrl_t}{escape}"

// Returns the screen after each group of keys has been typed in turn.
fn frame_after(groups: [Str], csv: Str = ford_and_weir_csv) -> Frame {
  gaugings = gauging.from_csv(csv) catch e { panic("the file was refused: {e}") }
  var app = App.new(Rating.new(gaugings)), session = ui.Session.new((80, 24))
  for keys in groups {
    _ = render(edit session, edit app)
    session.send_keys(keys)
  }

  render(edit session, edit app)
}

// A row is named by its year and month, as in 24-01.
fn month_in(row: Str) -> Text { row["[x] 20".size..].first_bytes(5) }

fn months_of(frame: Frame) -> Text { rows_of(frame).map(row => month_in(row)).join(" ") }

fn highlighted_month(frame: Frame) -> Text { month_in(ui.highlighted_text(frame)) }

// Returns what's beside the search.
fn count_of(frame: Frame) -> Text {
  lines = frame.text().lines().map(line => Text(line))
  line = lines.first_where(line => line.starts_with("Find:")) else panic("there's no search line")
  line.trim().split_text("  ").last().map(count => Text(count.trim())) else panic("it's empty")
}

const by_date = "24-01 24-02 24-03 24-04 24-05 24-06 24-07 24-08 24-09 24-10 25-01 25-02 25-03"
const by_stage = "25-02 24-01 24-02 24-03 25-03 25-01 24-04 24-05 24-06 24-07 24-08 24-09 24-10"

test "Ctrl-O puts the lowest stage first, and highlights it" {
  frame = frame_after([select_2024, down.repeat(3), ctrl_o])
  expect count_of(frame) == "13 found, by stage" and months_of(frame) == by_stage
  expect highlighted_month(frame) == "25-02"
  expect box_of(frame) == ["Q = 13.5196 × (h - 0.123)^2.3460"]
}

test "the last order leads back to date order" {
  frame = frame_after([select_2024, ctrl_o, down, ctrl_o])
  expect count_of(frame) == "13 found" and months_of(frame) == by_date
  expect frame.runs() == frame_after([select_2024]).runs()
}

test "typing or clearing a search keeps the order" {
  frame = frame_after([select_2024, ctrl_o, "2025"])
  expect count_of(frame) == "3 found, by stage" and months_of(frame) == "25-02 25-03 25-01"
  expect months_of(frame_after([select_2024, ctrl_o, "2025", escape])) == by_stage
}

// "for" matches the Ford better than it does Okafor.
const tied_csv = """
  site,party,date,stage,discharge
  Ford,Reid,2024-03-10,0.500,1
  Weir,Okafor,2024-02-10,0.500,2
  Ford,Reid,2024-02-10,0.500,3
  Weir,Okafor,2024-01-10,0.500,4
  """

test "ties are in date order and then the file's, however well they match" {
  plain = rows_of(frame_after([], tied_csv))
  best_first = rows_of(frame_after(["for"], tied_csv))
  expect best_first == [plain[2], plain[3], plain[0], plain[1]]
  expect rows_of(frame_after(["for", ctrl_o], tied_csv)) == plain
  expect rows_of(frame_after([ctrl_o, "for"], tied_csv)) == plain
  expect rows_of(frame_after(["for", ctrl_o.repeat(2)], tied_csv)) == best_first
}

test "a shift puts the rows in order afresh, as does taking it back" {
  shift = shift_keys("2025-01-01", "60")
  frame = frame_after([select_2024, ctrl_o, shift])
  expect months_of(frame)
    == "25-02 24-01 24-02 24-03 25-03 24-04 25-01 24-05 24-06 24-07 24-08 24-09 24-10"
  expect rows_of(frame)[5].contains(" 0.900 ") and rows_of(frame)[6].contains(" 0.940 ")
  expect months_of(frame_after([select_2024, ctrl_o, shift, ctrl_d, tab, tab, delete])) == by_stage
}

test "the highlight stays on a gauging that a shift has moved" {
  frame = frame_after([ctrl_o, down.repeat(5), shift_keys("2025-01-01", "5000")])
  expect highlighted_month(frame) == "25-01" and months_of(frame).ends_with("25-01")
}

test "Ctrl-O does nothing while a dialog is open" {
  opened = "{ctrl_o}{down}{each(ctrl_d, ctrl_g)}"
  expect frame_after([select_2024, opened, ctrl_o]).runs()
    == frame_after([select_2024, opened]).runs()
  expect frame_after([select_2024, "{opened}{ctrl_o}{escape}"]).runs()
    == frame_after([select_2024, ctrl_o, down]).runs()
}
