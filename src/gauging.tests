import ./helpers { day }

const header = "site,party,date,stage,discharge\n"

test "a row is read with its stage exact to the millimetre" {
  expect from_csv("{header}Weir,\"Reid, Oba\",2025-03-01,-0.105,2.5\n") == [
    Gauging {
      site: "Weir",
      party: "Reid, Oba",
      date: day("2025-03-01"),
      stage: -0.105,
      discharge: 2.5,
    },
  ]
}

test "columns are found by name, whatever their case, order and neighbours" {
  text =
    "\u{feff}Date, Remarks, Discharge, Stage, Party, Site\r\n2025-03-01, icy, 0, 1, Oba, Weir\r\n"
  expect from_csv(text) == from_csv("{header}Weir,Oba,2025-03-01,1.000,0\n")
}

test "gaugings come in date order, and those of one day in the file's order" {
  gaugings = from_csv("{header}c,,2025-03-02,1,1\nb,,2025-03-01,1,1\na,,2025-03-01,1,1\n")
  expect gaugings.map(gauging => gauging.site).join("") == "bac"
}

test "a bad cell is refused with its line and column" {
  (row, column) = each(
    ("2025-02-30,1,1", "date"),
    ("1/3/2025,1,1", "date"),
    ("2025-03-01,,1", "stage"),
    ("2025-03-01,1.0005,1", "stage"),
    ("2025-03-01,1000000.001,1", "stage"),
    ("2025-03-01,1,-1", "discharge"),
    ("2025-03-01,1,NaN", "discharge"),
    ("2025-03-01,1,1e999", "discharge"),
  )
  expect from_csv("{header}Weir,Oba,{row}\n") fails csv.RecordError { line: 2, column: found, .. }
    and found == column
}

test "a heading that isn't used may be repeated" {
  extra = each("unit,discharge,unit", "Unit,discharge, unit ", ",discharge,")
  expect from_csv("site,party,date,stage,{extra}\nFord,Reid,2024-01-02,0.100,m,0.25,m3/s\n")
    == from_csv("{header}Ford,Reid,2024-01-02,0.100,0.250\n")
}

test "a blank line is skipped, and so is a row of empty cells" {
  expect from_csv("{header}\nWeir,Oba,2025-03-01,1,1\n\n").size == 1
  expect from_csv("{header}Weir,Oba,2025-03-01,1,1\n,,,,\n").size == 1
}
