import ./app { App }
import ./forms { BreakForm }
import ./gauging { Metres, RecordedStage }
import ./helpers { day }
import ./rating { Rating }

const header = "site,party,date,stage,discharge\n"

fn from_csv(text: Str) -> List<Gauging> { read(text).gaugings }

test "a row is read with its stage exact to the millimetre" {
  expect from_csv("{header}Weir,\"Reid, Oba\",2025-03-01,-0.105,2.5\n") == [
    Gauging {
      site: "Weir",
      party: "Reid, Oba",
      date: day("2025-03-01"),
      stage: -0.105,
      discharge: 2.5,
    },
  ]
}

test "columns are found by name, whatever their case, order and neighbours" {
  text =
    "\u{feff}Date, Remarks, Discharge, Stage, Party, Site\r\n2025-03-01, icy, 0, 1, Oba, Weir\r\n"
  expect from_csv(text) == from_csv("{header}Weir,Oba,2025-03-01,1.000,0\n")
}

test "gaugings come in date order, and those of one day in the file's order" {
  gaugings = from_csv("{header}c,,2025-03-02,1,1\nb,,2025-03-01,1,1\na,,2025-03-01,1,1\n")
  expect gaugings.map(gauging => gauging.site).join("") == "bac"
}

test "a bad cell is refused with its line and column" {
  (row, column) = each(
    ("2025-02-30,1,1", "date"),
    ("1/3/2025,1,1", "date"),
    ("2025-03-01,,1", "stage"),
    ("2025-03-01,1.0005,1", "stage"),
    ("2025-03-01,1000000.001,1", "stage"),
    ("2025-03-01,1,-1", "discharge"),
    ("2025-03-01,1,NaN", "discharge"),
    ("2025-03-01,1,1e999", "discharge"),
  )
  expect from_csv("{header}Weir,Oba,{row}\n") fails csv.RecordError { line: 2, column: found, .. }
    and found == column
}

test "a stage may have an exponent, as a spreadsheet writes it" {
  (written, stage) = each(
    ("1.25E+00", "1.250"),
    ("1.25e0", "1.250"),
    ("1.20E+01", "12.000"),
    ("1.2345E+01", "12.345"),
    ("-1.25E+00", "-1.250"),
    ("0.00E+00", "0.000"),
    ("2.50E-01", "0.250"),
  )
  expect "{from_csv("{header}Weir,Oba,2025-03-01,{written},1\n")[0].stage}" == stage
}

test "a stage that's refused gets the true reason, ahead of a later cell's" {
  (written, reason) = each(
    ("1.2345E+00", "must be a number with at most 3 decimal places"),
    ("1.25E", "must be a number with at most 3 decimal places"),
    ("1000000.0001", "must be a number with at most 3 decimal places"),
    ("1E+30", "must be a number with at most 3 decimal places"),
    (" ", "is empty, but must be a number with at most 3 decimal places"),
    ("1000000.001", "must be -1000000 to 1000000"),
    ("1E+07", "must be -1000000 to 1000000"),
  )
  text = "{header}Weir,Oba,2025-03-01,{written},{each("1", "")}\n"
  expect from_csv(text) fails csv.RecordError(error) and "{error}" == "stage: {reason}, on line 2"
}

fn as_first_break(written: Str) -> RecordedStage? {
  var app = App.new(Rating.new([]))
  app.form = :breaks(BreakForm { stage: written })
  app.submit_break()
  app.rating.breaks.first()
}

fn as_csv_stage(written: Str) -> RecordedStage? {
  cell = written.replace("\"", "\"\"")
  text = "site,party,date,stage,discharge\nFord,Reid,2024-01-10,\"{cell}\",1\n"
  gaugings = from_csv(text) catch _ { return none }
  gaugings[0].stage
}

test "a number is accepted in the CSV file just when it is as a first break, with the same value" {
  for sign in ["", "+", "-"] {
    for whole in ["", "0", "1", "012", "1000000", "99999999999999999999"] {
      for fraction in ["", ".", ".0", ".25", ".001", ".2345", ".250000", ",5"] {
        for exponent in ["", "e0", "E+00", "E+01", "e6", "E+10", "E-01", "e-4", "e0003", "E"] {
          for (before, after) in [("", ""), (" ", "\t"), ("\n", "\r\n"), ("", "\u{a0}")] {
            written = "{before}{sign}{whole}{fraction}{exponent}{after}"
            expect (written, as_csv_stage(written)) == (written, as_first_break(written))
          }
        }
      }
    }
  }
}

test "any other text is read alike as a stage and as a first break" (written: Text) {
  expect as_csv_stage(written) == as_first_break(written)
}

test "a heading that isn't used may be repeated" {
  extra = each("unit,discharge,unit", "Unit,discharge, unit ", ",discharge,")
  expect from_csv("site,party,date,stage,{extra}\nFord,Reid,2024-01-02,0.100,m,0.25,m3/s\n")
    == from_csv("{header}Ford,Reid,2024-01-02,0.100,0.250\n")
}

test "a blank line is skipped, and so is a row of empty cells" {
  expect from_csv("{header}\nWeir,Oba,2025-03-01,1,1\n\n").size == 1
  expect from_csv("{header}Weir,Oba,2025-03-01,1,1\n,,,,\n").size == 1
}

// Each is a way to write a cell that has nothing in it.
table Blank   | written: Str {
  empty       | ""
  spaces      | "  "
  wide_spaces | "\t\u{a0}\u{3000}"
  quoted      | "\"\""
  line_breaks | "\" \r\n\r\n\r\""
}

// Each is a way to write a cell that has something in it, though the last isn't valid CSV.
table Mark   | written: Str {
  letter     | " m "
  zero       | "0"
  hyphen     | "-"
  comma      | "\",\""
  quote      | "\"\"\"\""
  bare_quote | "6\""
}

type Row = gauging(unit: Blank) | blank(List<Blank>)
type Commas = Int where 0 <= it <= 7

fn blank_row(cells: [Blank]) -> Text { cells.map(cell => cell.written).join(",") }

// Each gauging's stage is its position in `rows`.
fn sheet_text(above: [List<Blank>], rows: [Row], ending: Str) -> Text {
  var text = "\u{feff}"
  for cells in above { text.add("{blank_row(cells)}{ending}") }
  text.add("\"unit\n(SI)\",Site,party,date,\"stage\n\",discharge,\"unit\n(SI)\"{ending}")
  for at, row in rows {
    match row {
      :gauging(unit) => text.add("{unit.written},\"Weir\n,,\n\",,2025-03-01,{at},1,{ending}")
      :blank(cells) => text.add("{blank_row(cells)}{ending}")
    }
  }

  text
}

test "every gauging is read whole, wherever the blank rows are" (
  above: List<List<Blank>>,
  rows: List<Row>,
  last: List<Blank>,
) {
  var expected = List<Gauging>()
  for at, row in rows {
    if row is :blank(_) { continue }
    stage = Metres.units(at * 1000)
    expected.push(Gauging {
      site: "Weir\n,,\n",
      party: "",
      date: day("2025-03-01"),
      stage,
      discharge: 1.0,
    })
  }

  expect from_csv(sheet_text(above, rows, each("\n", "\r\n")) + blank_row(last)) == expected
}

fn refused_line(text: Str) -> Int? {
  _ = from_csv(text) catch e {
    return match e {
      csv.ParseError(error) => error.line
      csv.RecordError(error) => error.line
    }
  }

  none
}

test "a row with a mark in any cell isn't skipped, and the message has its line" (
  above: List<List<Blank>>,
  rows: List<Row>,
  mark: Mark,
  position: Commas,
) {
  before = sheet_text(above, rows, each("\n", "\r\n"))

  // The row has as many cells as the headings, or fewer, or more.
  after = ",".repeat(each(max(6 - position, 0), 0, 7))
  text = "{before}{",".repeat(position)}{mark.written}{after}\n,,\nanother \"fault\n"
  expect refused_line(text) == before.count("\n") + 1
}

test "a heading that's used is refused by name if it's repeated, in any capitals" (
  above: List<List<Blank>>,
) {
  name = each("site", "party", "date", "stage", "discharge")
  again = each(Text(name), " {name.upper_ascii()} ")
  before = above.map(cells => "{blank_row(cells)}\n").join("")
  expect from_csv("{before}unit,unit,{again},{header}") fails csv.RecordError { column, line, .. }
    and column == name
    and line == before.count("\n") + 1
}
