// What several modules' tests share.
import time
import ./gauging { Gauging }

pub fn day(text: Str) -> time.Date { time.Date.read(text) else panic("that isn't a date") }

// These lie on Q = 10 (h - 0.2)^2, except for the last, which is 10% above it.
pub const sample_csv = """
  site,party,date,stage,discharge
  Mill Bridge,Reid,2024-01-15,0.700,2.5
  Cableway,Okafor,2024-05-20,1.200,10
  Mill Bridge,Okafor,2024-11-03,2.200,40
  Cableway,Müller,2025-02-10,1.700,22.5
  Ford,Reid,2025-06-01,0.400,0.44
  """

pub fn sample_gaugings() -> List<Gauging> {
  gauging.from_csv(sample_csv) catch _ { panic("the sample is valid") }
}
