// The rating curve Q = scale × (h − offset)^exponent, and how it's fitted.
//
// The fit is least squares on the logarithm of the flow, so a miss of 5% counts the same in a
// drought as in a flood. Given the offset, that's a straight line with an exact answer, so only the
// offset is searched for.
import extra/dual { Elementary }
import ./gauging { Discharge, Metres }

pub const min_gaugings = 3

// Some gaugings fit better the deeper the offset goes, without end. The search gives up at this
// depth below the lowest stage or the join, which is deeper than the control of any gauge.
const max_depth_mm = 100_000

pub data Point { stage: Metres, discharge: Discharge }

// The offset is the stage at which the flow stops. The scale is kept as its logarithm, since that
// of a steep curve is too small for a float.
pub data Curve { ln_scale: F64, offset: Metres, exponent: F64 }

// A place that a curve has to start from, since the curve below it ends there.
pub data Join { stage: Metres, ln_flow: F64 }

pub type Fit = fitted(Curve) | no_curve(Obstacle)

pub type Obstacle =
  | too_few_gaugings
  | too_few_stages
  | zero_flow
  | not_rising
  | not_rising_from(Join)  // The flows may rise, but not from where the curve has to start.
  | unsettled_offset
  | none_below  // There's no curve below to start from.

// Returns the percentage by which the measured flow is above the curve's, or none if the curve has
// no flow at that stage.
pub fn Curve.deviation(self, point: Point) -> F64? {
  claim (result is none) == (point.stage <= @offset)

  if point.stage <= @offset { return none }
  100.0 * (point.discharge.ln() - @ln_flow(point.stage)).expm1()
}

pub fn Curve.ln_flow(self, stage: Metres) -> F64 {
  require stage > @offset

  @ln_scale + @exponent * F64(stage - @offset).ln()
}

// With a join, this finds the best of the curves that pass through it.
pub fn fit(points: [Point], join: Join? = none) -> Fit {
  proved require points.size >= min_gaugings
  proved require if join is some(start) {
    every point in points { point.stage > start.stage }
  }

  claim result is not :no_curve(:too_few_gaugings | :none_below)
  claim (result is :no_curve(:zero_flow)) == points.any(point => point.discharge == 0.0)
  claim if result is :no_curve(:too_few_stages) { not has_three_stages(points) }
  claim if result is :fitted(_) { has_three_stages(points) }
  claim if result is :no_curve(:not_rising) { join is none }
  claim if result is :no_curve(:not_rising_from(start)) { identical(join, some(start)) }

  // A curve rises, and none of the gaugings that it was fitted to is off it.
  claim if result is :fitted(curve) {
    curve.exponent > 0.0 and every point in points { curve.offset < point.stage }
  }

  claim if result is :fitted(curve) and join is some(start) {
    1 <= start.stage.units - curve.offset.units < 100_000
  }

  if points.any(point => point.discharge == 0.0) { return :no_curve(:zero_flow) }
  stages = Set.of(points.map(point => point.stage.units))
  if stages.size < min_gaugings { return :no_curve(:too_few_stages) }

  // The set's first three stages are the ones that `has_three_stages` asks for.
  spec keys = stages.keys()
  prove keys[0] != keys[1] and keys[0] != keys[2] and keys[1] != keys[2]

  lowest = points.min_by(point => point.stage) else panic("there are points")
  origin = join else Join { stage: lowest.stage, ln_flow: lowest.discharge.ln() }
  samples = points.map(point => Sample {
    rise: F64(point.stage - origin.stage),
    ln_ratio: point.discharge.ln() - origin.ln_flow,
  })

  plot = Plot { samples, is_joined: join is not none }
  depth_mm = best_depth_mm(plot)
  depth = in_metres(depth_mm)
  line = best_line(plot, depth)
  if not is_rising(plot, line) {
    return :no_curve(if join is some(start) { :not_rising_from(start) } else { :not_rising })
  }

  if depth_mm == max_depth_mm { return :no_curve(:unsettled_offset) }

  :fitted(Curve {
    ln_scale: origin.ln_flow + line.intercept - line.slope * depth.ln(),
    offset: origin.stage - Metres.units(depth_mm),
    exponent: line.slope,
  })
}

spec fn has_three_stages(points: [Point]) -> Bool {
  any a in points {
    any b in points {
      any c in points { a.stage < b.stage < c.stage }
    }
  }
}

// A point measured from an origin, which is the join or else the lowest point, so that the datum's
// height can't affect the rounding.
type Sample { rise: F64, ln_ratio: F64 }

// The line of a joined plot has to pass through the origin.
type Plot { samples: List<Sample>, is_joined: Bool }

// `misfit` is the sum of the squares of the line's misses, and `explained` is how much greater
// that would be for a level line.
type Line<T> { intercept: T, slope: T, misfit: T, explained: T }

// Rounding can tilt a level line either way, so the slope has to explain more than rounding could.
// This asks for a correlation of 1e-9, and n flows that only rise have at least 1 / n.
// A join's flow is itself rounded, so the line also has to rise from it by more than a billionth.
fn is_rising(plot: Plot, line: Line<F64>) -> Bool {
  noise = if plot.is_joined { line.misfit + F64(plot.samples.size) } else { line.misfit }
  line.slope > 0.0 and line.explained > 1e-18 * noise
}

fn in_metres(millimetres: Int) -> F64 { F64(millimetres) / 1000.0 }

// Fits ln_ratio against ln(1 + rise / depth), for an offset that's `depth` below the origin.
// If `depth` is a dual number, the line comes with its derivatives.
fn best_line<T: Elementary>(plot: Plot, depth: T) -> Line<T> {
  samples = plot.samples
  xs = samples.map(sample => (T(sample.rise) / depth).log1p())

  // The line turns about the origin if it's joined there, and otherwise about the samples' mean.
  var pivot_x: T = 0.0, pivot_y = 0.0
  if not plot.is_joined {
    count = F64(samples.size)
    var total_x: T = 0.0
    for x in xs { total_x += x }
    pivot_x = total_x / T(count)
    pivot_y = samples.sum(sample => sample.ln_ratio) / count
  }

  var variance: T = 0.0, covariance: T = 0.0
  for at, sample in samples {
    variance += (xs[at] - pivot_x).powi(2)
    covariance += (xs[at] - pivot_x) * T(sample.ln_ratio - pivot_y)
  }

  slope = covariance / variance
  intercept = T(pivot_y) - slope * pivot_x
  var misfit: T = 0.0
  for at, sample in samples {
    misfit += (intercept + slope * xs[at] - T(sample.ln_ratio)).powi(2)
  }

  Line { intercept, slope, misfit, explained: slope * covariance }
}

fn improves_with_depth(plot: Plot, depth_mm: Int) -> Bool {
  dual.derivative(depth => best_line(plot, depth).misfit, in_metres(depth_mm)) < 0.0
}

// The misfit can have several valleys, so this walks the whole range in growing steps, finds the
// floor of each valley that it crosses, and picks the lowest. It needs no first guess, so a curve
// never depends on the one before it.
fn best_depth_mm(plot: Plot) -> Int {
  claim 1 <= result <= max_depth_mm

  var candidates: List<Int> = [1, max_depth_mm]
  var shallow = 1, was_improving = improves_with_depth(plot, 1)
  while shallow < max_depth_mm {
    invariant shallow >= 1 and every depth_mm in candidates { 1 <= depth_mm <= max_depth_mm }

    deep = min(shallow + shallow / 4 + 1, max_depth_mm)
    is_improving = improves_with_depth(plot, deep)
    if was_improving and not is_improving { candidates.extend(valley_floor(plot, shallow, deep)) }

    (shallow, was_improving) = (deep, is_improving)
  }

  candidates.min_by(depth_mm => best_line(plot, in_metres(depth_mm)).misfit)
    else panic("both ends are candidates")
}

// Returns the two whole millimetres between which the misfit stops falling.
fn valley_floor(plot: Plot, from_mm: Int, to_mm: Int) -> [Int; 2] {
  claim if from_mm <= to_mm { from_mm <= result[0] <= result[1] <= to_mm }

  var shallow = from_mm, deep = to_mm
  while deep - shallow > 1 {
    middle = (shallow + deep) / 2
    if improves_with_depth(plot, middle) { shallow = middle } else { deep = middle }
  }

  [shallow, deep]
}
