// These tests run the real main on a fake terminal. Time is simulated, so waiting takes no time.
import sockets { FakeSignals }
import system { FakeDisk, FakeEnv, FakeLog, FakeStdin, FakeStdout }
import unix { FakeStderr, FakeTerminal }
import extra/tui
import ./helpers { brook_csv, brook_gaugings, ford_and_weir_csv, ford_csv, river_csv, sample_csv }
import ./rating
import ./screen_helpers {
  break_keys, ctrl_c, ctrl_g, ctrl_o, ctrl_q, ctrl_t, delete, enter, screen_after, shift_keys, tab,
  toggle_2024,
}

const shift_all = shift_keys("2000-01-01", "50")

fn disk_with_gaugings() -> FakeDisk {
  var disk = FakeDisk.new()
  disk.files["river.csv"] = copy sample_csv.bytes
  disk
}

with Env = FakeEnv { vars: Map(), arguments: ["river.csv", "choices.json"] },
  Fs, Disk = disk_with_gaugings(),
  Log = FakeLog.new(),
  Signals = FakeSignals.new(),
  Stderr = FakeStderr.new(),
  Stdin = FakeStdin { input: [], stays_open: true },
  Stdout, Console = FakeStdout.new(),
  Terminal = FakeTerminal.new()

pub data Outcome {
  exit_code: u8,
  // The last screen that was drawn.
  screen: Text,
  // What was printed once the terminal had been put back.
  stdout: Text,
  stderr: List<Text>,
}

// Runs main at 80 by 24, and types a group of keys each second. The last group has to end the
// session.
pub fn session(groups: [Str]) -> Outcome {
  run_as_written()  // If a key were lost, the program would rightly keep running.
  Stdout.out.clear()
  Stderr.bytes.clear()
  for at, keys in groups { Stdin.after(1s * (at + 1), keys) }
  exit_code = main()

  output = Stdout.out.utf8_lossy()
  (drawn, printed) = output.cut_text("\x1b[?1049l")
  var pane = tui.Pane.new(80, 24, 0)
  _ = pane.push(drawn.bytes)
  Outcome {
    exit_code,
    screen: pane.frame(0).text(),
    stdout: printed else "",
    stderr: lines_of(Stderr.bytes.utf8_lossy()),
  }
}

pub fn lines_of(text: Str) -> List<Text> { text.lines().map(line => Text(line)) }

test "Ctrl-Q quits, and the terminal is put back" {
  // If the key were lost, the program would rightly keep running.
  run_as_written()
  Stdin.after(1s, ctrl_q)
  expect main() == 0 and Terminal.mode is :normal
  expect Stdout.out.contains("Mill Bridge")
}

test "Ctrl-C isn't a success" {
  run_as_written()
  Stdin.after(1s, ctrl_c)
  expect main() == 130
}

test "Ctrl-C prints no curve, but saves a change that was made just before it" {
  Fs.files["river.csv"] = copy ford_csv.bytes
  outcome = session(["{toggle_2024}{ctrl_c}"])
  expect outcome.exit_code == 130 and outcome.stdout == ""
  expect session([ctrl_q]).screen.contains("10 of 11 selected")
}

test "the terminal is put back after SIGTERM" {
  run_as_written()  // If the signal were lost, the program would rightly keep running.
  Signals.after(1s, :term)
  _ = main()
  expect Terminal.mode is :normal and Signals.exit_signal == :term
}

test "it says so if there's no terminal" {
  Terminal.attached = false
  expect main() == 1 and Log.lines.any(line => line.contains("can't use the terminal"))
}

test "with no choices file named, or no such CSV file, it says so and writes nothing else" {
  run_as_written()
  (arguments, exit_code, reason): (List<Text>, u8, Str) = each(
    (["river.csv"], 2, "too few arguments"),
    (["nowhere.csv", "choices.json"], 1, "can't read the gaugings"),
  )
  Env.arguments = arguments
  expect main() == exit_code and Log.lines.any(line => line.contains(reason))
  expect Stdout.out.is_empty() and Fs.files.keys() == ["river.csv"]
}

test "a file that can't be used is refused with the reason" {
  run_as_written()
  (contents, reason) = each(
    ("", "no gaugings"),
    ("site,party,date,stage\nFord,Reid,2025-06-01,0.4\n", "discharge"),
    ("{sample_csv}\nFord,Reid,2025-06-02,high,1\n", "line 7"),
  )
  Fs.files["river.csv"] = copy contents.bytes
  expect main() == 1 and Log.lines.any(line => line.contains(reason))
}

fn untidy_csv() -> Text {
  ",,,,\n{brook_csv.replace("0.0025\n", "0.0025\n   \n")}\n, ,\n"
}

test "a spreadsheet's empty rows change neither the gaugings nor the curve" {
  run_as_written()
  Fs.files["river.csv"] = untidy_csv().into_bytes()
  Stdin.after(1s, "{ctrl_t}{ctrl_q}")
  expect main() == 0 and Stdout.out.ends_with("Q = 0.94298 × (h - 0.033)^2.4175\n")
  expect load_sheet("river.csv").gaugings == brook_gaugings()
}

test "an untidy file with a real fault is refused, and the message says where" {
  run_as_written()
  with_units = "site,party,date,stage,unit,discharge,unit\nFord,Reid,2024-01-02,0.100,m,0.25,m3/s"
  (contents, reason): (Text, Str) = each(
    (untidy_csv().replace("2025-05-02", "2025-05-32"), "line 8"),
    ("{with_units}\n,,,,m,,\n", "line 3"),
    ("site,party,date,stage,discharge,Stage\nFord,Reid,2024-01-02,0.100,0.25,0.200\n", "stage"),
    ("site,party,date,stage,discharge\n,,,,\n", "no gaugings"),
    (",,,,\n", "no gaugings"),
  )
  Fs.files["river.csv"] = copy contents.bytes
  expect main() == 1 and Log.lines.any(line => line.contains(reason))
}

fn saved_rating() -> rating.Rating {
  choices_file.open("choices.json", load_sheet("river.csv").gaugings).1
}

test "the next session carries on from the choices, and applies each shift once" {
  run_as_written()
  Stdin.after(1s, "{toggle_2024}{shift_all}{ctrl_q}")
  expect main() == 0
  Stdin.after(1s, ctrl_q)
  expect main() == 0 and Stdout.out.ends_with("Q = 10.0000 × (h - 0.250)^2.0000\n")
  expect Fs.files["river.csv"] == sample_csv
}

test "the river demo gives the curves that README.md shows" {
  Fs.files["river.csv"] = copy river_csv.bytes
  steps: [Str; 3] = [ctrl_t, shift_keys("2025-03-01", "60"), "2024-01{enter}"]
  expect screen_after(steps[..1], river_csv).contains("Q = 12.5552 × (h - 0.051)^2.0037")
  expect screen_after(steps[..2], river_csv).contains("Q = 14.0720 × (h - 0.118)^1.8605")

  outcome = session(steps + [ctrl_q])
  expect outcome.screen.contains("23 of 24 selected") and outcome.screen.contains(" 1 found")
  expect outcome.screen.lines().any(line => line.starts_with("[ ]") and line.ends_with(" -18.1%"))
  expect outcome.stdout == "Q = 14.2583 × (h - 0.122)^1.8375\n"
  expect outcome.stderr.is_empty() and Log.lines.is_empty() and outcome.exit_code == 0
}

const ford_lines = """
  1: up to 0.900 m, 4 selected, Q = 13.9021 × (h - 0.115)^2.4318, rms 1.8%
  2: 0.900 to 2.200 m, 3 selected, Q = 26.8472 × (h - 0.454)^1.5441, rms 1.9%
  3: above 2.200 m, 3 selected, Q = 95.8401 × (h - 1.465)^1.3379, rms 1.4%
  """

// Types the keys and quits at once, which has to succeed.
fn printed_after(keys: Str) -> Text {
  outcome = session(["{keys}{ctrl_q}"])
  expect outcome.exit_code == 0
  outcome.stdout
}

test "quitting prints each segment's line, and the next session has the same breaks" {
  run_as_written()
  Fs.files["river.csv"] = copy ford_csv.bytes
  expect printed_after(toggle_2024) == "Q = 13.5196 × (h - 0.123)^2.3460\n"
  without_breaks = copy Fs.files["choices.json"]

  expect printed_after(break_keys("2.2") + break_keys("0.9")) == "{ford_lines}\n"
  expect printed_after("") == "{ford_lines}\n"
  expect saved_rating() == rating.Rating.with_choices(
    load_sheet("river.csv").gaugings,
    List.filled_by(11, at => at < 10),
    [],
    [0.9, 2.2],
  )

  expect printed_after("{ctrl_g}{tab}{delete}".repeat(2)) == "Q = 13.5196 × (h - 0.123)^2.3460\n"
  expect Fs.files["choices.json"] == without_breaks
}

test "the order is neither printed nor saved, and the next session opens in date order" {
  run_as_written()
  Fs.files["river.csv"] = copy ford_and_weir_csv.bytes
  equation = "Q = 13.5196 × (h - 0.123)^2.3460\n"
  expect printed_after(ctrl_o) == "No curve: select at least three gaugings\n"
  expect not Fs.files.has("choices.json")

  expect printed_after(toggle_2024) == equation
  saved = copy Fs.files["choices.json"]
  _ = Fs.files.swap_remove("choices.json")
  expect printed_after("{ctrl_o.repeat(each(1, 2))}{toggle_2024}") == equation
  expect Fs.files["choices.json"] == saved

  expect printed_after("") == equation
  screen = Stdout.out.utf8_lossy()
  expect screen.contains("10 of 13 selected") and not screen.contains("found, by")
  expect load_sheet("river.csv").gaugings
    .map(row => screen.find_bytes("{row.date}") else panic("{row.date} isn't shown"))
    .is_sorted()
}

test "a line that's too long for the screen is printed unwrapped" {
  run_as_written()
  Fs.files["river.csv"] = copy ford_csv.bytes
  printed =
    printed_after(toggle_2024 + shift_keys("2000-01-01", "100000000") + break_keys("100000.9"))
  expect printed.lines()[0]
    == "1: up to 100000.900 m, 4 selected, Q = 13.9021 × (h - 100000.115)^2.4318, rms 1.8%"
}

// Returns a file with these flows at 1.0, 1.1 and 1.2 m, after the ford's first few gaugings.
fn csv_with_flows(ford_count: Size, flows: [Int; 3]) -> List<u8> {
  ford = ford_csv.lines()[..ford_count + 1].join("\n")
  rows = List.filled_by(3, at => "\nFord,Reid,2024-1{at}-10,1.{at},{flows[at]}")
  (ford + rows.join("")).into_bytes()
}

test "flows that rise, but not from the flow at the break, are given that reason" {
  run_as_written()
  Fs.files["river.csv"] = csv_with_flows(4, [5, 6, 7])
  reason = "the selected flows don't rise from the 7.716 m³/s at the break"
  expect printed_after(ctrl_t + break_keys("0.9"))
    .ends_with("\n2: above 0.900 m, 3 selected, No curve: {reason}\n")
}

test "flows that fall in the lowest segment don't rise with the stage" {
  run_as_written()
  Fs.files["river.csv"] = csv_with_flows(0, [7, 6, 5])
  reason = "No curve: the selected flows don't rise with the stage"
  expect printed_after(ctrl_t) == "{reason}\n"
  expect printed_after(break_keys("2")).starts_with("1: up to 2.000 m, 3 selected, {reason}\n")
}

test "a name is saved with the apostrophe that the file has, whichever found it" {
  run_as_written()
  Fs.files["river.csv"] = copy brook_csv.bytes
  Stdin.after(1s, "o'neil{ctrl_t}{ctrl_q}")
  expect main() == 0 and saved_rating().selected == [false, false, true, true, false]
  expect Fs.files["choices.json"].contains(each("O’Neil", "O'Neil"))
}

test "a change just before SIGTERM is saved" {
  run_as_written()
  Stdin.after(1s, toggle_2024)
  Signals.after(1010ms, :term)
  _ = main()
  expect saved_rating().selected_count() == 3
}

test "choices that can't be saved are reported at once, and printed at the end" {
  run_as_written()
  Fs.free_bytes = 0
  Stdin.after(1s, toggle_2024)
  Stdin.after(2s, ctrl_q)
  expect main() == 1
  expect Stdout.out.contains("Not saved") and Stdout.out.contains(`"date": "2024-11-03"`)
}

test "a save that failed is tried again without being asked" {
  run_as_written()
  Fs.failing_syncs = 1
  Stdin.after(1s, toggle_2024)
  Stdin.after(3s, ctrl_q)
  expect main() == 0 and Stdout.out.contains("Not saved")
  expect saved_rating().selected_count() == 3
}

test "a shift is saved, even if nothing else has changed" {
  run_as_written()
  Stdin.after(1s, "{shift_all}{ctrl_q}")
  expect main() == 0 and saved_rating().stage(0) == 0.75
}

test "the gaugings are left alone, even if they're named as the choices file too" {
  run_as_written()
  Env.arguments = ["river.csv", "river.csv"]
  Stdin.after(1s, "{toggle_2024}{ctrl_q}")
  expect main() == 1 and Fs.files["river.csv"] == sample_csv
}

test "a file that doesn't hold choices is refused and left alone" {
  run_as_written()
  Fs.files["choices.json"] = copy sample_csv.bytes
  expect main() == 1 and Log.lines.any(line => line.contains("can't read the choices"))
  expect Fs.files["choices.json"] == sample_csv
}

test "a gauging that's taken out stays out, after its duplicate was deleted from the CSV file" {
  run_as_written()
  Fs.files["river.csv"] = "{sample_csv}\nFord,Reid,2025-06-01,0.400,0.44".into_bytes()
  Stdin.after(1s, "{ctrl_t}{ctrl_q}")
  expect main() == 0
  Fs.files["river.csv"] = copy sample_csv.bytes
  Stdin.after(1s, "ford{enter}{ctrl_q}")
  expect main() == 0
  expect saved_rating().selected == [true, true, true, true, false]
}
