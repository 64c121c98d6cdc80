// How curves and numbers are written for the user.
import ./curve { Curve, Fit, Join, Obstacle }
import ./segments { Breaks, Segment }

fn advice(obstacle: Obstacle) -> Text {
  match obstacle {
    :too_few_gaugings => "select at least three gaugings"
    :too_few_stages => "select gaugings at three different stages"
    :zero_flow => "take out the gaugings that have no flow"
    :not_rising => "the selected flows don't rise with the stage"
    :not_rising_from(join) => {
      "the selected flows don't rise from the {flow_at(join)} m³/s at the break"
    }
    :unsettled_offset => "these gaugings don't settle the offset, so try a wider range"
    :none_below => "the segment below has none"
  }
}

// A steep curve's flow at a distant break can be beyond a float's range, which ends near e^709.
fn flow_at(join: Join) -> Text {
  if join.ln_flow.abs() < 700.0 { return discharge(join.ln_flow.exp()) }
  with_exponent(join.ln_flow / F64(10).ln(), places: 2)
}

// Returns a segment's line. If there are no breaks, that's just the equation or the reason for
// none.
pub fn segment(own: Segment, index: Size, breaks: Breaks) -> Text {
  require index <= breaks.size

  if breaks.is_empty() { return fit(own.fit) }
  line = "{index + 1}: {range(index, breaks)}, {own.selected_count} selected, {fit(own.fit)}"
  if own.rms is some(percent) { "{line}, rms {rms(percent)}" } else { line }
}

fn range(index: Size, breaks: Breaks) -> Text {
  if index == 0 { return "up to {breaks[0]} m" }
  if index == breaks.size { return "above {breaks[index - 1]} m" }
  "{breaks[index - 1]} to {breaks[index]} m"
}

fn rms(percent: F64) -> Text {
  if percent > 9999.0 { ">9999%" } else { "{percent.to_fixed(1)}%" }
}

fn fit(outcome: Fit) -> Text {
  match outcome {
    :fitted(current) => equation(current)
    :no_curve(obstacle) => "No curve: {advice(obstacle)}"
  }
}

fn equation(current: Curve) -> Text {
  sign = if current.offset < 0 { "+" } else { "-" }
  "Q = {scale(current.ln_scale)} × (h {sign} {current.offset.abs()})^{current.exponent.to_fixed(4)}"
}

// Keeps five significant figures, however small the scale is.
fn scale(ln_scale: F64) -> Text {
  log10 = ln_scale / F64(10).ln()
  if -1.0 <= log10 < 6.0 {
    return ln_scale.exp().to_fixed(if log10 < 0.0 { 5 } else { 4 })
  }

  with_exponent(log10, places: 4)
}

// Writes the number that has this logarithm, as in 1.23e-7.
fn with_exponent(log10: F64, places: Int) -> Text {
  require 0 <= places <= 100

  exponent = log10.floor()
  digits = F64(10).pow(log10 - exponent).to_fixed(places)
  if digits.starts_with("10") {
    return "{F64(1).to_fixed(places)}e{(exponent + 1.0).to_fixed(0)}"
  }

  "{digits}e{exponent.to_fixed(0)}"
}

pub fn deviation(percent: F64) -> Text {
  claim never panics

  // Just above the offset, the curve's flow is so small that the percentage may be of any length.
  if percent > 9999.0 { return ">+9999%" }
  digits = percent.abs().to_fixed(1)
  sign = if digits == "0.0" { "" } else if percent < 0.0 { "-" } else { "+" }
  "{sign}{digits}%"
}

// Shows litres a second or three significant figures, whichever is more. A flow that's far from any
// river's gets an exponent, or it would squeeze every row's other columns.
pub fn discharge(flow: F64) -> Text {
  claim never panics

  if not (flow == 0.0 or 0.0001 <= flow < 1e6) { return with_exponent(flow.log10(), places: 2) }

  // The figures are counted after rounding, which can add one, as it takes 0.09996 to 0.1000.
  for places in reverse 4..=6 {
    digits = flow.to_fixed(places)
    if digits.trim_start_chars(ascii_set("0.")).size == 3 { return digits }
  }

  flow.to_fixed(3)
}

pub fn millimetres(shift: Int) -> Text {
  if shift > 0 { "+{shift}" } else { "{shift}" }
}
