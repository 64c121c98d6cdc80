// A field gauging, and the values that it records.
import time

// A height that's exact to the millimetre. Its `units` are millimetres.
pub type Metres = Decimal(3)

// The range is far beyond any gauge's. It only keeps the arithmetic on stages exact.
pub type RecordedStage = Metres where -1_000_000 <= it <= 1_000_000

// In cubic metres a second. Zero records a stream that wasn't flowing.
pub type Discharge = F64 where 0.0 <= it <= F64.max_value(), "must be a number from 0 up"

pub data Gauging {
  site: Text,
  party: Text,
  date: time.Date,
  stage: RecordedStage,
  discharge: Discharge,
}

// Reads a stage as the user writes it, whether in the CSV file or as a break.
pub fn read_stage(written: Str) -> RecordedStage? {
  RecordedStage.of(try Metres.read(written.trim()))
}
