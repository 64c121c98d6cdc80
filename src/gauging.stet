// A field gauging, and the CSV file that lists them.
import csv
import time

// A height that's exact to the millimetre. Its `units` are millimetres.
pub type Metres = Decimal(3)

// The range is far beyond any gauge's. It only keeps the arithmetic on stages exact.
pub type RecordedStage = Metres where -1_000_000 <= it <= 1_000_000

// In cubic metres a second. Zero records a stream that wasn't flowing.
pub type Discharge = F64 where 0.0 <= it <= F64.max_value(), "must be a number from 0 up"

pub data Gauging {
  site: Text,
  party: Text,
  date: time.Date,
  stage: RecordedStage,
  discharge: Discharge,
}

// Reads a stage as the user writes it, whether in the CSV file or as a break.
pub fn read_stage(written: Str) -> RecordedStage? {
  RecordedStage.of(try Metres.read(written.trim()))
}

// The csv package would refuse 1.25E+00 as a Decimal, so a stage's cell is decoded as text.
type StageCell = Text
  where not it.is_empty(), "is empty, but must be a number with at most 3 decimal places",
    Metres.read(it.trim()) is not none, "must be a number with at most 3 decimal places",
    read_stage(it) is not none, "must be -1000000 to 1000000"

data CsvRow { site: Text, party: Text, date: time.Date, stage: StageCell, discharge: Discharge }

CsvRow is csv.Csv

fn CsvRow.into_gauging(take self) -> Gauging {
  CsvRow { site, party, date, stage: cell, discharge } = take self
  stage = read_stage(cell) else panic("a StageCell holds a stage")
  Gauging { site, party, date, stage, discharge }
}

// Returns the gaugings in date order. Those of one day keep the file's order.
pub fn from_csv(text: Str) -> List<Gauging> {
  var rows = csv.named_reader(tidied(text), ','), gaugings = List<Gauging>()
  while rows.next() {
    gaugings.push(rows.decode<CsvRow>(csv.RecordOptions { trim_cells: true }).into_gauging())
  }

  gaugings.sort_by(gauging => gauging.date)
  gaugings
}

// Rewrites the headings, and turns each blank row into empty lines, which a reader skips. Every row
// stays on its line, so that a message can point to it.
fn tidied(text: Str) -> Text {
  var lines = text.split_inclusive('\n').map(line => Text(line))
  var rows = csv.reader(text, ','), has_headings = false

  // Invalid CSV is left for from_csv to refuse, so that the first fault is the one it reports.
  while rows.next() catch _ { false } {
    if has_headings and not is_blank(rows.row) { continue }
    first = rows.line - 1
    for at in first..last_line(rows) { lines[at] = "\n" }
    if not is_blank(rows.row) {
      lines[first] = heading_line(rows.row, rows.line)
      has_headings = true
    }
  }

  lines.join("")
}

// Returns the headings on one line, in lower case. A reader only lets an empty one be repeated, so
// the repeats of one that isn't used are emptied.
fn heading_line(headings: [Text], line: Size) -> Text {
  var names = List<Text>(), seen = Set<Text>()
  used = csv.column_names<CsvRow>()
  for heading in headings {
    name = heading.trim().lower_ascii().replace("\n", " ")
    if seen.has(name) and used.has(name) {
      fail csv.RecordError { column: name, line, message: "two columns have this name" }
    }

    names.push(if seen.has(name) { "" } else { name })
    seen.add(name)
  }

  var written = ""
  csv.add_exact_row(edit written, names, ',')
  written
}

// A row in which quote marks, such as two dittos, may have swallowed another.
pub data JoinedRow { first_line: Size, last_line: Size }

// The headings are looked at too, since they can swallow the first gauging.
pub fn joined_rows(text: Str) -> List<JoinedRow> {
  var rows = csv.reader(text, ','), joined = List<JoinedRow>(), heading_commas: Int? = none
  while rows.next() {
    if is_blank(rows.row) { continue }
    commas = heading_commas else rows.row.size - 1
    heading_commas = commas
    if may_hide_row(rows.row, commas) {
      joined.push(JoinedRow { first_line: rows.line, last_line: last_line(rows) })
    }
  }

  joined
}

const line_break = ascii_set("\r\n")

// A full row has this many commas between its cells.
fn may_hide_row(cells: [Text], commas: Int) -> Bool {
  broken = cells.filter(cell => cell.find_in(line_break) is not none)
  if broken.is_empty() { return false }
  if broken.any(cell => cell.count(",") >= commas) { return true }

  // Dittos in neighbouring columns quote the comma between them, which leaves the cell that joins
  // two full rows with too few.
  cells.join(",").split_in(line_break).count(line => line.count(",") >= commas) >= 2
}

fn is_blank(cells: [Text]) -> Bool { cells.all(cell => cell.is_blank()) }

// The line on which the reader's current row ends.
fn last_line(rows: csv.Reader) -> Size { rows.line + rows.row.sum(cell => cell.count("\n")) }
