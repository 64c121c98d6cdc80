// These tests run the real main on a fake terminal of 80 by 24, and read what it warns of.
import sockets { FakeSignals }
import system { FakeDisk, FakeEnv, FakeLog, FakeStdin, FakeStdout }
import unix { FakeStderr, FakeTerminal }
import ./choices { Choices }
import ./datum { Shift }
import ./gauging { Gauging, Metres }
import ./helpers { day, ford_csv, sample_csv }
import ./main { Outcome, lines_of, session }
import ./screen_helpers { ctrl_c, ctrl_q, ctrl_t, enter, toggle_2024 }

with Env = FakeEnv { vars: Map(), arguments: ["river.csv", "choices.json"] },
  Fs, Disk = FakeDisk.new(),
  Log = FakeLog.new(),
  Signals = FakeSignals.new(),
  Stderr = FakeStderr.new(),
  Stdin = FakeStdin { input: [], stays_open: true },
  Stdout, Console = FakeStdout.new(),
  Terminal = FakeTerminal.new()

// Opens this CSV file, types the keys, and quits once the screen has been drawn.
fn opened(csv: Str, keys: Str = "") -> Outcome {
  Fs.files["river.csv"] = copy csv.bytes
  session([keys, ctrl_q])
}

// Returns the lines between the table and the key help.
fn shown(outcome: Outcome) -> List<Text> {
  lines = lines_of(outcome.screen)
  last_row = lines.find_last_where(line => line.starts_with("[")) else panic("there's no table")
  lines[last_row + 1..22].filter(line => line != "")
}

fn joined(first: Int, last: Int) -> Text {
  "Lines {first} to {last} are read as one row, which may hide a gauging."
}

const ditto_notes_csv = """
  site,party,date,stage,discharge,notes
  Ford,Reid,2024-01-10,0.250,0.107,ice
  Ford,Reid,2024-02-10,0.400,0.645,"
  Ford,Reid,2024-03-10,0.600,2.46,"
  Ford,Reid,2024-04-10,0.900,7.62,clear
  """

const ditto_parties_csv = """
  site,party,date,stage,discharge

  Ford,Reid,2024-01-10,0.250,0.107
  Ford,",2024-02-10,0.400,0.645
  Ford,Tane,2024-02-20,0.500,1.40
  Ford,",2024-03-10,0.600,2.46
  Ford,Reid,2024-04-10,0.900,7.62
  """

test "ditto marks that hide a gauging are warned of, on the screen and at the end" {
  (csv, warning) = each((ditto_notes_csv, joined(3, 4)), (ditto_parties_csv, joined(4, 6)))
  outcome = opened(csv)
  expect outcome.screen.contains("0 of 3 selected")
  expect shown(outcome) == [warning] and outcome.stderr == [warning]
  expect outcome.stdout == "No curve: select at least three gaugings\n" and outcome.exit_code == 0
}

test "a gauging isn't hidden by neighbouring dittos, the headings, or a line that ends in a CR" {
  headings = "date,stage,discharge,site,party,notes"
  (csv, warning) = each(
    ("{headings}\n2024-01-10,1,1,\",\",\"\n2024-02-10,2,2,\",\",\"\n", joined(2, 3)),
    ("{headings},\"\n2024-01-10,1,1,a,b,c,\"\n2024-02-10,2,2,a,b,c,\n", joined(1, 2)),
    ("{headings}\n2024-01-10,1,1,a,b,\"\r2024-02-10,2,2,a,b,\"\n", joined(2, 2)),
  )
  outcome = opened(csv)
  expect outcome.screen.contains("0 of 1 selected") and outcome.stderr == [warning]
}

test "warnings are written on quitting even if the save fails, but not after Ctrl-C" {
  interrupted = each(false, true)
  Fs.free_bytes = 0
  outcome = opened(ditto_notes_csv, if interrupted { ctrl_c } else { ctrl_t })
  if interrupted {
    expect outcome.exit_code == 130 and outcome.stderr.is_empty()
  } else {
    expect outcome.exit_code == 1 and outcome.stderr == [joined(3, 4)]
  }
}

test "a note of two lines with few commas, or of one line with many, brings no warning" {
  outcome = opened("""
    site,party,date,stage,discharge,notes
    Ford,Reid,2024-01-10,0.250,0.107,"ice, weed, wind, rain, mud
    see book"
    Ford,Reid,2024-02-10,0.400,0.645,"a, b, c, d, e, f"
    """)
  expect outcome.screen.contains("0 of 2 selected")
  expect shown(outcome).is_empty() and outcome.stderr.is_empty()
}

// What the screen has room for of a list of warnings.
fn shortened(lines: [Text]) -> List<Text> {
  if lines.size <= 3 { copy lines } else { lines[..3] + ["and {lines.size - 3} more"] }
}

// Where a row's three cells of text stand among its numbers.
table Layout | cells: Str {
  text_first | "SITE,PARTY,NOTES,NUMBERS"
  text_last  | "NUMBERS,SITE,PARTY,NOTES"
  notes_last | "SITE,PARTY,NUMBERS,NOTES"
}

fn Layout.line(self, texts: [Str], numbers: Str) -> Text {
  @cells
    .replace("SITE", texts[0])
    .replace("PARTY", texts[1])
    .replace("NOTES", texts[2])
    .replace("NUMBERS", numbers)
}

// Writes a full row on each line from the second, with a ditto mark for each true. Unless the file
// is refused, each line's gauging has to be in the table, or among the lines that a warning names.
fn expect_none_hidden(layout: Layout, dittos: [[Bool; 3]]) {
  var lines: List<Text> = [layout.line(["site", "party", "notes"], "date,stage,discharge")]
  for marks in dittos {
    texts: List<Str> = marks.map(is_ditto => if is_ditto { "\"" } else { "x" })
    lines.push(layout.line(texts, "{2001 + lines.size}-01-10,0.5,1"))
  }

  outcome = opened(lines.join("\n"))
  if outcome.exit_code == 1 {
    expect Log.lines.any(message => message.contains("can't read the gaugings"))
    return
  }

  spans = outcome.stderr.map(warning => warning.words().filter_map(word => word.to_int()))
  for line in 2..=lines.size {
    expect outcome.screen.contains("[ ] {2000 + line}-01-10")
      or spans.any(span => span[0] <= line <= span[1])
  }
}

test "no ditto marks in two neighbouring rows hide a gauging in silence" {
  dittos = List.filled_by(2, _ => [each(false, true), each(false, true), each(false, true)])
  expect_none_hidden(each(Layout.all), dittos)
}

test "no ditto marks anywhere hide a gauging in silence" (layout: Layout, dittos: [[Bool; 3]; 4]) {
  expect_none_hidden(layout, dittos)
}

type UpToTwo = Int where 0 <= it <= 2
type Commas = Int where 3 <= it <= 7
type Note { empty_rows_above: UpToTwo, line_breaks: UpToTwo, commas: Commas }

test "a row is warned of, by its lines, if one cell has a line break and the headings' commas" (
  notes: [Note; 8],
  has_seventh_column: Bool,
) {
  ending = each("\n", "\r\n")
  (extra, separators) = if has_seventh_column { (",", 6) } else { ("", 5) }
  var csv = "{ending}site,party,date,stage,discharge,\"notes,{ending}if any\"{extra}{ending}"
  var expected = List<Text>()
  for note in notes {
    csv.add(",,{ending}".repeat(note.empty_rows_above))
    first = csv.count("\n") + 1
    cell = "a,".repeat(note.commas) + "{ending}b".repeat(note.line_breaks)
    csv.add("Ford,\"Reid, Oba\",2024-01-10,0.5,1,\"{cell}\"{extra}{ending}")
    if note.line_breaks > 0 and note.commas >= separators {
      expected.push(joined(first, first + note.line_breaks))
    }
  }

  outcome = opened(csv)
  expect outcome.screen.contains("0 of 8 selected")
  expect outcome.stderr == expected and shown(outcome) == shortened(expected)
}

fn left_out(count: Str) -> Text {
  "Left out of the fit: {count} selected earlier, but no longer in the CSV file."
}

test "the screen says if a selected gauging has gone from the CSV file" {
  expect opened(sample_csv, toggle_2024).exit_code == 0
  outcome = opened(sample_csv.replace("2.200", "2.210"))
  expect outcome.exit_code == 0 and outcome.screen.contains("1 gauging selected earlier")
}

test "a corrected gauging is named as it was saved, until the correction is taken back" {
  expect opened(ford_csv, toggle_2024).stderr.is_empty()
  saved = copy Fs.files["choices.json"]

  corrected = opened(ford_csv.replace("Reid,2024-10-10", "Reed,2024-10-10"))
  lines: List<Text> = [left_out("1 gauging"), "2024-10-10, Ford, Reid, 3.500 m, 246.000 m³/s"]
  expect shown(corrected) == lines and corrected.stderr == lines
  expect corrected.stdout == "Q = 13.5955 × (h - 0.126)^2.3239\n" and corrected.exit_code == 0
  expect Fs.files["choices.json"] == saved

  restored = opened(ford_csv)
  expect restored.screen.contains("10 of 11 selected")
  expect shown(restored).is_empty() and restored.stderr.is_empty()
}

test "selecting a corrected gauging leaves the warning, and deleting its old entry clears it" {
  _ = opened(ford_csv, toggle_2024)
  csv = ford_csv.replace("Reid,2024-10-10", "Reed,2024-10-10")
  selected = opened(csv, "reed{enter}")
  expect selected.screen.contains("10 of 11 selected")
  expect shown(selected) == [left_out("1 gauging"), "2024-10-10, Ford, Reid, 3.500 m, 246.000 m³/s"]

  var saved = Choices.from_json(Fs.files["choices.json"])
  saved.selected.retain(entry => entry.party != "Reid" or entry.date != day("2024-10-10"))
  Fs.files["choices.json"] = saved.to_json().into_bytes()
  cleared = opened(csv)
  expect cleared.screen.contains("10 of 11 selected")
  expect cleared.stdout == "Q = 13.5196 × (h - 0.123)^2.3460\n"
  expect shown(cleared).is_empty() and cleared.stderr.is_empty()
}

test "a removed duplicate is named until the end of the session that takes out its twin" {
  _ = opened("{ford_csv}Ford,Reid,2025-01-10,0.880,8.90\n", ctrl_t)
  lines: List<Text> = [left_out("1 gauging"), "2025-01-10, Ford, Reid, 0.880 m, 8.900 m³/s"]
  reopened = opened(ford_csv)
  expect reopened.screen.contains("11 of 11 selected") and shown(reopened) == lines
  expect opened(ford_csv, "2025{enter}").stderr == lines

  later = opened(ford_csv)
  expect later.screen.contains("10 of 11 selected")
  expect shown(later).is_empty() and later.stderr.is_empty()
}

test "the screen names three removed gaugings, and standard error names them all" {
  _ = opened(ford_csv, toggle_2024)
  rows = lines_of(ford_csv)
  outcome = opened((rows[..6] + rows[11..]).join("\n"))
  lines: List<Text> = [
    left_out("5 gaugings"),
    "2024-06-10, Ford, Reid, 1.600 m, 32.300 m³/s",
    "2024-07-10, Ford, Reid, 2.100 m, 58.600 m³/s",
    "2024-08-10, Ford, Reid, 2.500 m, 99.000 m³/s",
    "2024-09-10, Ford, Reid, 3.000 m, 173.000 m³/s",
    "2024-10-10, Ford, Reid, 3.500 m, 246.000 m³/s",
  ]
  expect shown(outcome) == lines[..4] + ["and 2 more"] and outcome.stderr == lines
  expect outcome.stdout == "Q = 14.0222 × (h - 0.112)^2.4628\n"
}

test "a row that may hide a gauging is listed before the gaugings that it took out of the fit" {
  _ = opened(ford_csv, toggle_2024)
  outcome =
    opened(ford_csv.replace("Reid,2024-02", "\",2024-02").replace("Reid,2024-03", "\",2024-03"))
  lines: List<Text> = [
    joined(3, 4),
    left_out("2 gaugings"),
    "2024-02-10, Ford, Reid, 0.400 m, 0.645 m³/s",
    "2024-03-10, Ford, Reid, 0.600 m, 2.460 m³/s",
  ]
  expect shown(outcome) == lines and outcome.stderr == lines
}

// Each is a name as it's saved, and as a warning writes it.
table Name    | saved: Str        | written: Str {
  plain       | "Müller, O’Neil"  | "Müller, O’Neil"
  empty       | ""                | ""
  line_breaks | "a\r\nb\u{2028}c" | "a\u{fffd}\u{fffd}b\u{fffd}c"
  controls    | "\x1b[31ma\tb"    | "\u{fffd}[31ma\u{fffd}b"
}

type Day = Int where 10 <= it <= 12
type Fate = kept | corrected | removed

// There are few values to choose from, so there are ties and duplicates.
type Selected { day: Day, site: Name, party: Name, metres: UpToTwo, fate: Fate }

fn Selected.gauging(self) -> Gauging {
  Gauging {
    site: @site.saved,
    party: @party.saved,
    date: day("2024-01-{@day}"),
    stage: Metres.units(1000 * @metres),
    discharge: 0.01234,
  }
}

fn Selected.row(self) -> Text {
  flow = if @fate is :corrected { "0.01235" } else { "0.01234" }
  "\"{@site.saved}\",\"{@party.saved}\",2024-01-{@day},{@metres},{flow}\n"
}

fn Selected.line(self) -> Text {
  "2024-01-{@day}, {@site.written}, {@party.written}, {@metres}.000 m, 0.0123 m³/s"
}

test "each gauging that was selected is either in the fit or named, oldest first" (
  selection: [Selected; 8],
) {
  Fs.files["choices.json"] = Choices {
    selected: selection.map(selected => selected.gauging()),
    datum_shifts: [Shift { from: day("2024-01-11"), millimetres: 60 }],
  }.to_json().into_bytes()

  // Of several saved gaugings that are alike, the first are the ones that get the rows.
  var kept = selection.filter(selected => selected.fate is :kept).map(selected => selected.line())
  kept_count = kept.size
  var lost = List<Text>()
  for selected in selection {
    if kept.find(selected.line()) is some(at) {
      _ = kept.remove(at)
    } else {
      lost.push(selected.line())
    }
  }

  rows = selection.filter(selected => selected.fate is not :removed).map(selected => selected.row())
  outcome = opened("site,party,date,stage,discharge\nWeir,Tane,2025-01-01,1,1\n{rows.join("")}")
  expect outcome.screen.contains(" {kept_count} of {rows.size + 1} selected")

  named = [10, 11, 12].flat_map(number => lost.filter(line => line.starts_with("2024-01-{number}")))
  heading: List<Text> = if lost.is_empty() {
    []
  } else {
    [left_out(lost.size.with_noun("gauging", "gaugings"))]
  }

  expect outcome.stderr == heading + named and shown(outcome) == heading + shortened(named)
}

test "a gauging with long names takes one line, which is only cut short on the screen" {
  site = "Long reach ".repeat(1000).trim_suffix(" ")
  _ = opened(ford_csv.replace("Ford,Reid,2025", "{site},Reid,2025"), "2025{ctrl_t}")
  outcome = opened(ford_csv)
  line = "2025-01-10, {site}, Reid, 0.880 m, 8.900 m³/s"
  expect outcome.stderr == [left_out("1 gauging"), line]
  expect shown(outcome) == [left_out("1 gauging"), "{line.first_bytes(79)}…"]
}
