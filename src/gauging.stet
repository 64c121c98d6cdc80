// A field gauging, and the values that it records.
import time

// A height that's exact to the millimetre. Its `units` are millimetres.
pub type Metres = Decimal(3)

// The range is far beyond any gauge's. It only keeps the arithmetic on stages exact.
pub type RecordedStage = Metres where -1_000_000 <= it <= 1_000_000

// In cubic metres a second. Zero records a stream that wasn't flowing.
pub type Discharge = F64 where 0.0 <= it <= F64.max_value(), "must be a number from 0 up"

pub data Gauging {
  site: Text,
  party: Text,
  date: time.Date,
  stage: RecordedStage,
  discharge: Discharge,
}

// What a text turned out to be, when it was read as a stage.
pub type StageReading =
  | valid(RecordedStage)
  | not_a_number
  | too_precise
  | out_of_range
  | out_of_range_and_inexact  // It has too many digits even for Metres, before or after its point.

// Reads a stage as the user writes it, whether in the CSV file or as a break.
pub fn read_stage(written: Str) -> StageReading {
  trimmed = written.trim()
  if Metres.read(trimmed) is some(metres) {
    return :valid(RecordedStage.of(metres) else return :out_of_range)
  }

  number = trimmed.to_float() else return :not_a_number
  if number.abs() > 1e6 { :out_of_range_and_inexact } else { :too_precise }
}
