// A field gauging, and the CSV file that lists them.
import csv
import time

// A height that's exact to the millimetre. Its `units` are millimetres.
pub type Metres = Decimal(3)

// The range is far beyond any gauge's. It only keeps the arithmetic on stages exact.
pub type RecordedStage = Metres where -1_000_000 <= it <= 1_000_000

// In cubic metres a second. Zero records a stream that wasn't flowing.
pub type Discharge = F64 where 0.0 <= it <= F64.max_value(), "must be a number from 0 up"

pub data Gauging {
  site: Text,
  party: Text,
  date: time.Date,
  stage: RecordedStage,
  discharge: Discharge,
}

pub Gauging is csv.Csv

// Returns the gaugings in date order. Those of one day keep the file's order.
pub fn from_csv(text: Str) -> List<Gauging> {
  var rows = csv.named_reader(tidied(text), ','), gaugings = List<Gauging>()
  while rows.next() {
    gaugings.push(rows.decode<Gauging>(csv.RecordOptions { trim_cells: true }))
  }

  gaugings.sort_by(gauging => gauging.date)
  gaugings
}

// Rewrites the headings, and turns each blank row into empty lines, which a reader skips. Every row
// stays on its line, so that a message can point to it.
fn tidied(text: Str) -> Text {
  var lines = text.split_inclusive('\n').map(line => Text(line))
  var rows = csv.reader(text, ','), has_headings = false

  // Invalid CSV is left for from_csv to refuse, so that the first fault is the one it reports.
  while rows.next() catch _ { false } {
    is_blank = rows.row.all(cell => cell.is_blank())
    if has_headings and not is_blank { continue }
    first = rows.line - 1
    for at in first..=first + rows.row.sum(cell => cell.count("\n")) { lines[at] = "\n" }
    if not is_blank {
      lines[first] = heading_line(rows.row, rows.line)
      has_headings = true
    }
  }

  lines.join("")
}

// Returns the headings on one line, in lower case. A reader only lets an empty one be repeated, so
// the repeats of one that isn't used are emptied.
fn heading_line(headings: [Text], line: Size) -> Text {
  var names = List<Text>(), seen = Set<Text>()
  used = csv.column_names<Gauging>()
  for heading in headings {
    name = heading.trim().lower_ascii().replace("\n", " ")
    if seen.has(name) and used.has(name) {
      fail csv.RecordError { column: name, line, message: "two columns have this name" }
    }

    names.push(if seen.has(name) { "" } else { name })
    seen.add(name)
  }

  var written = ""
  csv.add_exact_row(edit written, names, ',')
  written
}
