// These tests fill in the dialogs through the view. Those of what a break does are in breaks.tests.
import ./helpers { ford_csv }
import ./screen_helpers {
  break_keys, ctrl_d, ctrl_g, ctrl_t, ctrl_u, delete, down, enter, escape, frame_after,
  highlighted_after, rows_of, screen_after, select_2024, shift_keys, squeezed, tab,
}

test "a mistake in the form is explained, and shifts nothing" {
  (date, millimetres, message) = each(
    ("2025-02-30", "10", "Write the date"),
    ("", "10", "Write the date"),
    ("2025-02-10", "1.5", "Write whole millimetres"),
    ("2025-02-10", "", "Write whole millimetres"),
    ("2025-02-10", "1000000001", "too large"),
  )
  expect screen_after([shift_keys(date, millimetres)]).contains(message)
  expect screen_after([shift_keys(date, millimetres), escape]) == screen_after([])
}

test "a wrong date gets the focus, to be typed again" {
  corrected = screen_after([shift_keys("soon", "10"), ctrl_u, "2025-02-10", enter, enter])
  expect corrected == screen_after([shift_keys("2025-02-10", "10")])
}

test "Delete takes back the highlighted shift, but only from their list" {
  (first, second) = (shift_keys("2024-05-01", "7"), shift_keys("2025-01-01", "-20"))
  expect screen_after([first, second, ctrl_d]).contains("-20 mm from 2025-01-01")
  expect screen_after([first, second, ctrl_d, tab, tab, down, delete]) == screen_after([first])
  expect screen_after([first, ctrl_d, delete, escape]) == screen_after([first])
}

test "Delete takes back the highlighted shift when their list has scrolled" {
  shifts = List.filled_by(8, at => shift_keys("2025-01-01", "{1 << at}")).join("")
  reach_seventh = "{ctrl_d}{tab}{tab}{down.repeat(6)}"
  expect highlighted_after([shifts, reach_seventh]).contains("+64 mm from 2025-01-01")
  expect rows_of(frame_after([shifts, reach_seventh, delete]))[4].contains(" 0.591 +191mm ")
}

fn ford_screen_after(groups: [Str]) -> Text { screen_after(groups, ford_csv) }

test "the datum dialog explains one mistake at a time, and opens again empty" {
  wrong = shift_keys("soon", "1.5")
  expect ford_screen_after([wrong]).contains("Write the date as YYYY-MM-DD.")

  corrected = "{wrong}{ctrl_u}2025-01-01{enter}{enter}"
  expect ford_screen_after([corrected]).contains("Write whole millimetres, such as 30 or -12.")

  // A field shows its hint only while it's empty.
  reopened = ford_screen_after([corrected, escape, ctrl_d])
  expect reopened.contains("YYYY-MM-DD") and reopened.contains("such as 30 or -12, then Enter")
  expect not reopened.contains("Write") and reopened == ford_screen_after([ctrl_d])
}

test "the datum dialog lists five shifts, in the order that they were entered" {
  shifts = List.filled_by(7, at => shift_keys("2025-01-0{7 - at}", "{at + 1}")).join("")
  listed = ford_screen_after([shifts, ctrl_d])
    .lines()
    .filter(line => line.contains(" mm from "))
    .map(line => squeezed(line.split_text("│")[1].replace("┃", "")))
  expect listed == [
    "+1 mm from 2025-01-07",
    "+2 mm from 2025-01-06",
    "+3 mm from 2025-01-05",
    "+4 mm from 2025-01-04",
    "+5 mm from 2025-01-03",
  ]
}

test "a fourth break is first refused for any fault of its own, and the dialog opens again empty" {
  (typed, message) = each(
    ("9E-01", "That break is already there."),
    ("1e-4", "Write three decimal places at most."),
    ("1E+07", "That stage is beyond ±1,000 km."),
    ("inf", "Write a number of metres, such as 0.9."),
  )
  three_breaks = break_keys("0.5") + break_keys("0.9") + break_keys("2.2")
  expect ford_screen_after([three_breaks, break_keys(typed)]).contains(message)

  reopened = ford_screen_after([three_breaks, break_keys(typed), escape, ctrl_g])
  expect reopened.contains("such as 0.9, then Enter") and not reopened.contains(message)
  expect reopened == ford_screen_after([three_breaks, ctrl_g])
}

test "the key help is hidden while a dialog is open" {
  (opening, help) = (each(ctrl_d, ctrl_g), each("enter toggle", "ctrl+d datum"))
  expect not ford_screen_after([opening]).contains(help)
  expect ford_screen_after([opening, escape]).contains(help)
}

test "while one dialog is open, the other's key and the table's do nothing" {
  (opening, other) = each((ctrl_g, ctrl_d), (ctrl_d, ctrl_g))
  expect frame_after([select_2024, opening, each(other, ctrl_t, down, enter), escape], ford_csv)
      .runs()
    == frame_after([select_2024], ford_csv).runs()
}
