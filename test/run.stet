// Types into the built program, PROGRAM, on a terminal of its own, and checks what it draws.
import exec
import io
import net
import settings
import tasks
import extra/tui

// This is far more than a gauge gathers in a century.
const gauging_count = 100_000

// Returns gaugings that lie on Q = 10 (h - 0.2)^2.
fn gaugings_csv() -> Text {
  var text = "site,party,date,stage,discharge\n"
  for row in 0..gauging_count {
    depth = F64(100 + row % 3001) / 1000.0
    date = "{1950 + row % 75}-06-{10 + row % 19}"
    text.add(
      "Site {row % 7},Party {row % 11},{date},{(depth + 0.2).to_fixed(3)},{10.0 * depth * depth}\n"
    )
  }

  text
}

// Plays the program's output on `screen`, which is a terminal emulator, until that shows `text`.
fn wait_for(terminal: net.Conn, edit screen: tui.Pane, text: Str) {
  while not screen.frame(0).text().contains(text) {
    output = tasks.limit_waits(30s, () => terminal.next()) catch _ { none }
    _ = screen.push(output else panic("it didn't show {text}, but {screen.frame(0).text()}"))
  }
}

// Runs one session. Each step has some keys, and what the screen has to show after them.
// Returns the lines that are printed, on either stream, once the terminal has been put back.
fn play(steps: [(Str, Str)]) -> List<Text> {
  program = settings.program("PROGRAM") else panic("PROGRAM isn't set")
  options = exec.Start {
    input: :terminal,
    output: :terminal,
    error: :terminal,
    rows: 24,
    columns: 80,
    input_permit: exec.any_input(),
  }

  :started(child) =
    exec.start("{program} river.csv choices.json", options) else panic("it didn't start")
  terminal = Exec.stream(child, :input) else panic("it has no terminal")
  var screen = tui.Pane.new(80, 24, 0)
  wait_for(terminal, edit screen, "Rating curve")
  for (keys, expected) in steps {
    terminal.add(keys.bytes)
    wait_for(terminal, edit screen, expected)
  }

  // Quit, and read to the end, since it can't end while the terminal's buffer is full.
  terminal.add("\x11".bytes)
  var output = List<u8>()
  while tasks.limit_waits(30s, () => terminal.next()) is some(chunk) { output.extend(chunk) }
  if not exec.wait_for_end(child) is :exited(0) { panic("it didn't end cleanly") }

  text = output.utf8_lossy()
  (_, some(printed)) = text.cut_text("\x1b[?1049l") else panic("the terminal wasn't put back")
  printed.lines().map(line => Text(line))
}

// Puts a ditto under every party, which joins the rows in pairs and loses the whole selection.
fn check_warnings(gaugings: Str) {
  var dittoed = Text(gaugings)
  for party in 0..11 { dittoed = dittoed.replace(",Party {party},", ",\",") }
  io.save("river.csv", dittoed)

  lines = play([("", "and 49997 more"), ("", "and 99996 more"), ("\x0f", "50000 found, by stage")])

  // A test build may first print a notice of its own, about a slow turn.
  printed = lines.last_items(150_003)
  is_complete = printed[..50_000].all(line => line.starts_with("Lines "))
    and printed[50_000].starts_with("Left out of the fit")
    and printed[50_001..150_000].all(line => line.ends_with(" m³/s"))
    and printed[150_000].starts_with("1: up to 1.750 m")
  if not is_complete {
    panic("the warnings weren't all printed, in order, before the curve")
  }
}

fn main() {
  gaugings = gaugings_csv()
  io.save("river.csv", gaugings)
  _ = play([
    ("\x14", "Q = 10.0000 × (h - 0.200)^2.0000"),
    ("site 2024", "1333 found"),
    ("\r", "99999 of 100000 selected"),
    ("\x15site 2", "14286 found"),
    ("\x041950-01-01\r35\r", "(h - 0.235)"),
  ])
  _ = play([("", "99999 of 100000 selected"), ("", "(h - 0.235)")])
  _ = play([
    (
      "\x072.5\r\x071\r\x071.75\r",
      "4: above 2.500 m, 27555 selected, Q = 10.0000 × (h - 0.235)^2.0000, rms 0.0%",
    ),
  ])
  _ = play([("", "2: 1.000 to 1.750 m"), ("\x07\t\x1b[3~", "1: up to 1.750 m")])
  _ = play([
    ("\x0f", "100000 found, by stage"),
    ("\x041950-01-01\r1\r", " 0.336 "),
    ("\x0f", "100000 found, by deviation"),
    ("\r\r\x14", " 1 of 100000 selected"),
    ("\x14site 2", "14286 found, by deviation"),
    ("", "99999 of 100000 selected"),
  ])
  if io.read_text("river.csv") != gaugings { panic("the gaugings were changed") }
  check_warnings(gaugings)
}
