// Reads the CSV file that lists the gaugings.
import csv
import time
import ./gauging { Discharge, Gauging, read_stage }

pub data Sheet {
  // These are in date order. Those of one day keep the file's order.
  gaugings: List<Gauging>,
  joined_rows: List<JoinedRow>,
}

// A row in which quote marks, such as two dittos, may have swallowed another.
pub data JoinedRow { first_line: Size, last_line: Size }

// The csv package would refuse 1.25E+00 as a Decimal, so a stage's cell is decoded as text.
type StageCell = Text
  where not it.is_empty(), "is empty, but must be a number with at most 3 decimal places",
    read_stage(it) is :valid(_) | :out_of_range, "must be a number with at most 3 decimal places",
    read_stage(it) is :valid(_), "must be -1000000 to 1000000"

data CsvRow { site: Text, party: Text, date: time.Date, stage: StageCell, discharge: Discharge }

CsvRow is csv.Csv

fn CsvRow.into_gauging(take self) -> Gauging {
  CsvRow { site, party, date, stage: cell, discharge } = take self
  :valid(stage) = read_stage(cell) else panic("a StageCell holds a stage")
  Gauging { site, party, date, stage, discharge }
}

pub fn read(text: Str) -> Sheet {
  Survey { tidied, joined_rows } = survey(text)
  var rows = csv.named_reader(tidied, ','), gaugings = List<Gauging>()
  while rows.next() {
    gaugings.push(rows.decode<CsvRow>(csv.RecordOptions { trim_cells: true }).into_gauging())
  }

  gaugings.sort_by(gauging => gauging.date)
  Sheet { gaugings, joined_rows }
}

// In `tidied`, the headings are rewritten, and each blank row is turned into empty lines, which a
// reader skips. Every row stays on its line, so that a message can point to it.
type Survey { tidied: Text, joined_rows: List<JoinedRow> }

// The headings are the first row that isn't blank. They can swallow a gauging like any other.
fn survey(text: Str) -> Survey {
  var lines = text.split_inclusive('\n').map(line => Text(line)), joined_rows = List<JoinedRow>()
  var rows = csv.reader(text, ','), heading_commas: Int? = none

  // Invalid CSV is left for `read` to refuse, so that the first fault is the one it reports.
  while rows.next() catch _ { false } {
    if is_blank(rows.row) {
      empty_row(edit lines, rows)
      continue
    }

    commas = heading_commas else rows.row.size - 1
    if heading_commas is none {
      empty_row(edit lines, rows)
      lines[rows.line - 1] = heading_line(rows.row, rows.line)
      heading_commas = commas
    }

    if may_hide_row(rows.row, commas) {
      joined_rows.push(JoinedRow { first_line: rows.line, last_line: last_line(rows) })
    }
  }

  Survey { tidied: lines.join(""), joined_rows }
}

// Empties each line of the reader's current row.
fn empty_row(edit lines: [Text], rows: csv.Reader) {
  for at in rows.line - 1..last_line(rows) { lines[at] = "\n" }
}

// Returns the headings on one line, in lower case. A reader only lets an empty one be repeated, so
// the repeats of one that isn't used are emptied.
fn heading_line(headings: [Text], line: Size) -> Text {
  var names = List<Text>(), seen = Set<Text>()
  used = csv.column_names<CsvRow>()
  for heading in headings {
    name = heading.trim().lower_ascii().replace("\n", " ")
    if seen.has(name) and used.has(name) {
      fail csv.RecordError { column: name, line, message: "two columns have this name" }
    }

    names.push(if seen.has(name) { "" } else { name })
    seen.add(name)
  }

  var written = ""
  csv.add_exact_row(edit written, names, ',')
  written
}

const line_break = ascii_set("\r\n")

// A full row has this many commas between its cells.
fn may_hide_row(cells: [Text], commas: Int) -> Bool {
  broken = cells.filter(cell => cell.find_in(line_break) is not none)
  if broken.is_empty() { return false }
  if broken.any(cell => cell.count(",") >= commas) { return true }

  // Dittos in neighbouring columns quote the comma between them, which leaves the cell that joins
  // two full rows with too few.
  cells.join(",").split_in(line_break).count(line => line.count(",") >= commas) >= 2
}

fn is_blank(cells: [Text]) -> Bool { cells.all(cell => cell.is_blank()) }

// The line on which the reader's current row ends.
fn last_line(rows: csv.Reader) -> Size { rows.line + rows.row.sum(cell => cell.count("\n")) }
