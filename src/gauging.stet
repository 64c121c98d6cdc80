// A field gauging, and the CSV file that lists them.
import csv
import time

// A height that's exact to the millimetre. Its `units` are millimetres.
pub type Metres = Decimal(3)

// The range is far beyond any gauge's. It only keeps the arithmetic on stages exact.
pub type RecordedStage = Metres where -1_000_000 <= it <= 1_000_000

// In cubic metres a second. Zero records a stream that wasn't flowing.
pub type Discharge = F64 where 0.0 <= it <= F64.max_value(), "must be a number from 0 up"

pub data Gauging {
  site: Text,
  party: Text,
  date: time.Date,
  stage: RecordedStage,
  discharge: Discharge,
}

pub Gauging is csv.Csv

// Returns the gaugings in date order. Those of one day keep the file's order.
pub fn from_csv(text: Str) -> List<Gauging> {
  var rows = csv.named_reader(text, ','), gaugings = List<Gauging>()
  rows.rename_columns(name => name.trim().lower_ascii())
  while rows.next() {
    gaugings.push(rows.decode<Gauging>(csv.RecordOptions { trim_cells: true }))
  }

  gaugings.sort_by(gauging => gauging.date)
  gaugings
}
