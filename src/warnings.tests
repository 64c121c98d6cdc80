// These tests run the real main on a fake terminal of 80 by 24, and read what it warns of.
import sockets { FakeSignals }
import system { FakeDisk, FakeEnv, FakeLog, FakeStdin, FakeStdout }
import unix { FakeStderr, FakeTerminal }
import extra/tui
import ./main
import ./screen_helpers { ctrl_q }

with Env = FakeEnv { vars: Map(), arguments: ["river.csv", "choices.json"] },
  Fs, Disk = FakeDisk.new(),
  Log = FakeLog.new(),
  Signals = FakeSignals.new(),
  Stderr = FakeStderr.new(),
  Stdin = FakeStdin { input: [], stays_open: true },
  Stdout, Console = FakeStdout.new(),
  Terminal = FakeTerminal.new()

// What a session left behind. `shown` has the lines between the table and the key help.
type Outcome { exit_code: u8, screen: Text, shown: List<Text>, stderr: List<Text>, stdout: Text }

// Opens this CSV file, types the keys, and quits.
fn session(csv: Str, keys: Str = "") -> Outcome {
  run_as_written()
  Fs.files["river.csv"] = copy csv.bytes
  Stdout.out.clear()
  Stderr.bytes.clear()
  Stdin.after(1s, keys)
  Stdin.after(2s, ctrl_q)
  exit_code = main.main()

  output = Stdout.out.utf8_lossy()
  (drawn, printed) = output.cut_text("\x1b[?1049l")
  var pane = tui.Pane.new(80, 24, 0)
  _ = pane.push(drawn.bytes)
  screen = pane.frame(0).text()
  lines = lines_of(screen)
  last_row = lines.find_last_where(line => line.starts_with("["))
  shown = if last_row is some(at) { lines[at + 1..22].filter(line => line != "") } else { [] }
  stderr = lines_of(Stderr.bytes.utf8_lossy())
  Outcome { exit_code, screen, shown, stderr, stdout: printed else "" }
}

fn lines_of(text: Str) -> List<Text> { text.lines().map(line => Text(line)) }

fn joined(first: Int, last: Int) -> Text {
  "Lines {first} to {last} are read as one row, which may hide a gauging."
}

const ditto_notes_csv = """
  site,party,date,stage,discharge,notes
  Ford,Reid,2024-01-10,0.250,0.107,ice
  Ford,Reid,2024-02-10,0.400,0.645,"
  Ford,Reid,2024-03-10,0.600,2.46,"
  Ford,Reid,2024-04-10,0.900,7.62,clear
  """

const ditto_parties_csv = """
  site,party,date,stage,discharge

  Ford,Reid,2024-01-10,0.250,0.107
  Ford,",2024-02-10,0.400,0.645
  Ford,Tane,2024-02-20,0.500,1.40
  Ford,",2024-03-10,0.600,2.46
  Ford,Reid,2024-04-10,0.900,7.62
  """

test "ditto marks that hide a gauging are warned of, on the screen and at the end" {
  (csv, warning) = each((ditto_notes_csv, joined(3, 4)), (ditto_parties_csv, joined(4, 6)))
  outcome = session(csv)
  expect outcome.screen.contains("0 of 3 selected")
  expect outcome.shown == [warning] and outcome.stderr == [warning]
  expect outcome.stdout == "No curve: select at least three gaugings\n" and outcome.exit_code == 0
}

test "a note of two lines with few commas, or of one line with many, brings no warning" {
  outcome = session("""
    site,party,date,stage,discharge,notes
    Ford,Reid,2024-01-10,0.250,0.107,"ice, weed, wind, rain, mud
    see book"
    Ford,Reid,2024-02-10,0.400,0.645,"a, b, c, d, e, f"
    """)
  expect outcome.screen.contains("0 of 2 selected")
  expect outcome.shown.is_empty() and outcome.stderr.is_empty()
}
