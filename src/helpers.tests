// What several modules' tests share.
import time
import ./gauging { Gauging }
import ./sheet

pub fn day(text: Str) -> time.Date { time.Date.read(text) else panic("that isn't a date") }

pub fn gaugings_in(csv: Str) -> List<Gauging> {
  sheet.read(csv).gaugings catch e { panic("the file was refused: {e}") }
}

// These lie on Q = 10 (h - 0.2)^2, except for the last, which is 10% above it.
pub const sample_csv = """
  site,party,date,stage,discharge
  Mill Bridge,Reid,2024-01-15,0.700,2.5
  Cableway,Okafor,2024-05-20,1.200,10
  Mill Bridge,Okafor,2024-11-03,2.200,40
  Cableway,Müller,2025-02-10,1.700,22.5
  Ford,Reid,2025-06-01,0.400,0.44
  """

pub fn sample_gaugings() -> List<Gauging> { gaugings_in(sample_csv) }

// A small stream, whose sites and parties have numbers and apostrophes.
pub const brook_csv = """
  site,party,date,stage,discharge
  Site 1,Team 2,2024-01-02,0.100,0.0014
  Site 2,Team 1,2024-02-12,0.120,0.0025
  Site 12,O’Neil,2024-03-22,0.200,0.0123
  Site 2,O'Neil,2025-04-01,0.400,0.0874
  Site 3,Team 1,2025-05-02,0.700,0.3456
  """

pub fn brook_gaugings() -> List<Gauging> { gaugings_in(brook_csv) }

// A river that changes its control at about 0.9 m and 2.2 m.
pub const ford_csv: Str = embed "../demo/ford.csv"

pub fn ford_gaugings() -> List<Gauging> { gaugings_in(ford_csv) }

// The weir's first gauging is below the offset of the ford's curve, and its second is at the same
// stage as one of the ford's.
pub const ford_and_weir_csv = """
  {ford_csv.trim_end()}
  Weir,Tane,2025-02-10,0.100,0.010
  Weir,Tane,2025-03-10,0.600,2.00
  """

// A river whose staff was reset in March 2025, and which has one bad gauging.
pub const river_csv: Str = embed "../demo/river.csv"
