// What has been typed into a dialog, and how it's read or refused.
import time
import ./datum { Shift, ShiftMillimetres }
import ./gauging { Metres, RecordedStage }
import ./segments { Breaks }

pub type Form = datum(DatumForm) | breaks(BreakForm)

pub data DatumForm {
  date: Text = "",
  millimetres: Text = "",
  mistake: DatumMistake? = none,
  // The highlighted one of the shifts that were entered earlier.
  cursor: Size = 0,
}

pub table DatumMistake | message: Str {
  bad_date             | "Write the date as YYYY-MM-DD."
  bad_millimetres      | "Write whole millimetres, such as 30 or -12."
  huge_shift           | "That shift is too large."
}

pub fn DatumForm.shift(self) -> Shift {
  claim succeeds
    == (time.Date.read(@date.trim()) is not none
      and @millimetres.trim().to_int() is some(typed)
      and -1_000_000_000 <= typed <= 1_000_000_000)
  claim if succeeds {
    time.Date.read(@date.trim()) == result.from
      and @millimetres.trim().to_int() == result.millimetres
  }

  from = time.Date.read(@date.trim()) else fail DatumMistake.bad_date
  number = @millimetres.trim().to_int() else fail DatumMistake.bad_millimetres
  Shift { from, millimetres: ShiftMillimetres.of(number) else fail DatumMistake.huge_shift }
}

pub data BreakForm {
  stage: Text = "",
  mistake: BreakMistake? = none,
  // The highlighted one of the existing breaks.
  cursor: Size = 0,
}

pub table BreakMistake | message: Str {
  not_a_number         | "Write a number of metres, such as 0.9."
  too_precise          | "Write three decimal places at most."
  huge_stage           | "That stage is beyond ±1,000 km."
  repeated             | "That break is already there."
  too_many             | "There may be three breaks at most."
}

pub fn BreakForm.new_break(self, breaks: Breaks) -> RecordedStage {
  claim succeeds
    == (Metres.read(@stage.trim()) is some(typed)
      and -1_000_000 <= typed <= 1_000_000
      and not breaks.has(RecordedStage(typed))
      and breaks.size < 3)
  claim if succeeds {
    Metres.read(@stage.trim()) is some(typed) and typed == result
  }

  stage = match gauging.read_stage(@stage) {
    :valid(stage) => stage
    :not_a_number => fail BreakMistake.not_a_number
    :too_precise => fail BreakMistake.too_precise
    :out_of_range | :out_of_range_and_inexact => fail BreakMistake.huge_stage
  }

  if breaks.has(stage) { fail BreakMistake.repeated }
  if breaks.size == segments.max_breaks { fail BreakMistake.too_many }
  stage
}
