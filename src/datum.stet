// Changes to the gauge's datum, and what they do to a recorded stage.
import time
import ./gauging { Gauging, Metres }

// This has the range of a recorded stage, and for the same reason.
pub type ShiftMillimetres = Int where -1_000_000_000 <= it <= 1_000_000_000

// The millimetres are added to every stage that was recorded on the date `from` or later.
pub data Shift { from: time.Date, millimetres: ShiftMillimetres }

pub fn Shift.millimetres_on(self, date: time.Date) -> ShiftMillimetres {
  if date >= @from { @millimetres } else { 0 }
}

pub fn shifted_stage(gauging: Gauging, shifts: [Shift]) -> Metres {
  gauging.stage + Metres.units(shifts.sum(shift => shift.millimetres_on(gauging.date)))
}
