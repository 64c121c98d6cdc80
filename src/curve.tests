// Each pair is a stage in millimetres and a flow.
fn points_of(pairs: [(Int, F64)]) -> List<Point> {
  pairs.map(((stage_mm, discharge)) => Point { stage: Metres.units(stage_mm), discharge })
}

fn fit_of(points: [Point], join: Join? = none) -> Fit {
  require points.size >= min_gaugings
  require if join is some(start) { points.all(point => point.stage > start.stage) }

  fit(points, join)
}

type OffsetMm = Int where -500_000 <= it <= 5_000_000
type DepthMm = Int where 1 <= it <= 10_000
type StepMm = Int where 10 <= it <= 3000
type Tenths = Int where 5 <= it <= 50

test "gaugings on a power curve give back that curve" (
  offset_mm: OffsetMm,
  depth_mm: DepthMm,
  steps: (StepMm, StepMm),
  tenths: Tenths,
) {
  exponent = F64(tenths) / 10.0
  depths = [depth_mm, depth_mm + steps.0, depth_mm + steps.0 + steps.1]
  points = points_of(depths.map(mm => (offset_mm + mm, 7.0 * (F64(mm) / 1000.0).pow(exponent))))
  :fitted(curve) = fit_of(points) else panic("there's no curve")
  expect curve.offset.units == offset_mm
  expect (curve.exponent - exponent).abs() < 1e-6 and (curve.ln_scale.exp() - 7.0).abs() < 1e-6
}

test "the offset may be anywhere short of 100 m below the lowest stage" {
  depth_mm = each(1, 60_000, 99_999, 100_000, 150_000)
  answer = fit_of(points_of([0, 20_000, 50_000].map(mm => (mm, F64(mm + depth_mm).powi(2)))))
  if depth_mm < 100_000 {
    expect answer is :fitted(curve) and curve.offset.units == -depth_mm
  } else {
    expect answer == :no_curve(:unsettled_offset)
  }
}

// The best curve for one offset. Its correlation is positive if it rises.
type Trial { misfit: F64, correlation: F64 }

// This uses the textbook's formulas.
fn plain_trial(points: [Point], offset_mm: Int, join: Join?) -> Trial {
  if join is some(start) { return joined_trial(points, offset_mm, start) }
  pairs = points.map(point => {
    (F64(point.stage.units - offset_mm).ln(), point.discharge.ln() - points[0].discharge.ln())
  })

  mean_x = pairs.sum(pair => pair.0) / F64(pairs.size)
  mean_y = pairs.sum(pair => pair.1) / F64(pairs.size)
  xx = pairs.sum(((x, _)) => (x - mean_x) * (x - mean_x))
  xy = pairs.sum(((x, y)) => (x - mean_x) * (y - mean_y))
  yy = pairs.sum(((_, y)) => (y - mean_y) * (y - mean_y))
  Trial {
    misfit: yy - xy * xy / xx,
    correlation: if yy == 0.0 { 0.0 } else { xy / (xx * yy).sqrt() },
  }
}

// The join settles the scale, which leaves Q / Q₀ = ((h - offset) / (h₀ - offset))^n.
fn joined_trial(points: [Point], offset_mm: Int, join: Join) -> Trial {
  pairs = points.map(point => {
    depths = F64(point.stage.units - offset_mm) / F64(join.stage.units - offset_mm)
    (depths.ln(), point.discharge.ln() - join.ln_flow)
  })

  xx = pairs.sum(((x, _)) => x * x)
  xy = pairs.sum(((x, y)) => x * y)
  yy = pairs.sum(((_, y)) => y * y)
  Trial {
    misfit: yy - xy * xy / xx,
    correlation: if yy == 0.0 { 0.0 } else { xy / (xx * yy).sqrt() },
  }
}

// Tries offsets from 1 mm to 100 m below the join or the lowest stage, in that order, at most 0.2%
// apart.
fn plain_trials(points: [Point], join: Join?) -> List<Trial> {
  lowest = points.map(point => point.stage).min() else panic("there are points")
  lowest_mm = (join?.stage else lowest).units
  var trials = List<Trial>(), depth_mm = 1
  while depth_mm < 100_000 {
    trials.push(plain_trial(points, lowest_mm - depth_mm, join))
    depth_mm += depth_mm / 500 + 1
  }

  trials + [plain_trial(points, lowest_mm - 100_000, join)]
}

// Whether the fit gives a curve or a reason, this checks it against the trials.
fn expect_true_answer(points: [Point], join: Join? = none) {
  answer = fit_of(points, join)
  if points.any(point => point.discharge == 0.0) {
    expect answer == :no_curve(:zero_flow)
    return
  }

  var stages = points.map(point => point.stage).sorted()
  stages.dedup()
  if stages.size < 3 {
    expect answer == :no_curve(:too_few_stages)
    return
  }

  trials = plain_trials(points, join)
  least = trials.map(trial => trial.misfit).min() else panic("there are trials")
  match answer {
    :fitted(curve) => {
      expect misfit_of(curve, points) <= least + 1e-6
      expect plain_trial(points, curve.offset.units, join).correlation > 1e-10
      if join is some(start) {
        expect (
          F64(start.stage - curve.offset).ln() * curve.exponent + curve.ln_scale - start.ln_flow
        ).abs() < 1e-9
      }
    }
    :no_curve(:not_rising | :not_rising_from(_)) => {
      expect (answer is :no_curve(:not_rising)) == (join is none)
      expect trials.any(trial => trial.correlation < 1e-8 and trial.misfit <= least + 1e-6)
    }
    :no_curve(:unsettled_offset) => {
      deepest = trials[trials.size - 1]
      expect deepest.correlation > 1e-10 and deepest.misfit <= least + 1e-6
    }
    :no_curve(other) => panic("{other} isn't true of these gaugings")
  }
}

fn misfit_of(curve: Curve, points: [Point]) -> F64 {
  points.sum(point => {
    percent = curve.deviation(point) else panic("a fitted gauging is above the offset")
    (percent / 100.0).log1p().powi(2)
  })
}

type StageMm = Int where 0 <= it <= 4000
type ErrorPercent = Int where -30 <= it <= 30
type GaugingCount = Int where 6 <= it <= 40

fn scattered(readings: [(StageMm, ErrorPercent)]) -> List<Point> {
  points_of(readings.map(((mm, error)) => (mm, F64(mm + 150).pow(1.7) * F64(100 + error))))
}

test "no other offset fits scattered gaugings better" (readings: [(StageMm, ErrorPercent); 5]) {
  expect_true_answer(scattered(readings))
}

test "no other offset fits better when the stages are a millimetre apart" {
  expect_true_answer(scattered([(151, 1), (151, 1), (149, -30), (150, -16), (150, -15)]))
}

test "the best offset is found when a worse one is best in its own neighbourhood" {
  expect_true_answer(scattered([(1879, 0), (1903, 4), (2, 2), (0, 0), (0, 0)]))
}

test "many scattered gaugings get the best curve, or a true reason" (
  readings: [(StageMm, ErrorPercent); 40],
  count: GaugingCount,
) {
  expect_true_answer(scattered(readings[..count]))
}

// With so few values, there are ties, dry gaugings and level flows.
type FewStages = Int where 0 <= it <= 5
type FewFlows = Int where 0 <= it <= 9
type FewCount = Int where 3 <= it <= 10

test "gaugings that follow no curve get the best one, or a true reason" (
  readings: [(FewStages, FewFlows); 10],
  count: FewCount,
  step_mm: StepMm,
  may_be_dry: Bool,
) {
  least_flow = if may_be_dry { 0 } else { 1 }
  pairs = readings[..count].map(((steps, flow)) => (steps * step_mm, F64(least_flow + flow)))
  expect_true_answer(points_of(pairs))
}

test "a record that covers the river's range always gets a curve" (errors: [ErrorPercent; 21]) {
  readings = List.filled_by(21, at => (StageMm(200 * at), errors[at]))
  expect fit_of(scattered(readings)) is :fitted(_)
}

type GrowthPpm = Int where 1 <= it <= 2_000_000

test "flows that only rise are never said not to, and those that only fall always are" (
  steps: [(StepMm, GrowthPpm); 10],
  count: FewCount,
) {
  var pairs = List<(Int, F64)>(), stage_mm = 0, flow = 1.0
  for (step_mm, growth) in steps[..count] {
    stage_mm += step_mm
    flow *= 1.0 + F64(growth) / 1e6
    pairs.push((stage_mm, flow))
  }

  expect fit_of(points_of(pairs)) is :fitted(_) | :no_curve(:unsettled_offset)
  expect fit_of(points_of(pairs.map(((mm, rising)) => (-mm, rising)))) == :no_curve(:not_rising)
}

test "the same flows at every stage don't rise, however the sums are rounded" {
  top_mm = each(300..330)
  points = points_of([
    (100, 1.1),
    (100, 2.3),
    (100, 0.7),
    (200, 0.7),
    (200, 1.1),
    (200, 2.3),
    (top_mm, 2.3),
    (top_mm, 1.1),
    (top_mm, 0.7),
  ])
  expect fit_of(points) == :no_curve(:not_rising)
}

test "gaugings that no rating curve suits get the reason, and no curve" {
  (pairs, obstacle) = each(
    ([(100, 1.0), (100, 1.1), (300, 4.0)], Obstacle.too_few_stages),
    ([(100, 0.0), (200, 1.0), (300, 4.0)], Obstacle.zero_flow),
    ([(100, 9.0), (200, 4.0), (300, 1.0)], Obstacle.not_rising),
    ([(100, 0.1), (200, 0.1), (300, 0.1)], Obstacle.not_rising),
    ([(100, 1.0), (200, 2.0), (300, 5.0)], Obstacle.unsettled_offset),
  )
  expect fit_of(points_of(pairs)) == :no_curve(obstacle)
}

test "any curve is finite and rising, and flows at each of its gaugings" (
  readings: [(gauging.RecordedStage, Discharge); 4],
) {
  points = readings.map(((stage, discharge)) => Point { stage, discharge })
  :fitted(curve) = fit_of(points) else return
  expect curve.ln_scale.is_finite() and curve.exponent.is_finite() and curve.exponent > 0.0
  expect points.all(point => curve.deviation(point) is some(percent) and not percent.is_nan())
}

test "a deviation is the measured flow less the curve's, as a percentage of the curve's" {
  curve = Curve { ln_scale: F64(10).ln(), offset: 0.2, exponent: 2.0 }
  deviations = points_of([(2200, 50.0), (1200, 8.0), (1200, 0.0), (200, 1.0), (100, 1.0)])
    .map(point => curve.deviation(point).map(percent => percent.to_fixed(3)) else "none")
  expect deviations.join(" ") == "25.000 -20.000 -100.000 none none"
}

test "gaugings on a power curve through the join give back that curve" (
  offset_mm: OffsetMm,
  depth_mm: DepthMm,
  steps: [StepMm; 3],
  tenths: Tenths,
) {
  exponent = F64(tenths) / 10.0
  depths = List.filled_by(4, at => depth_mm + steps[..at].sum())
  points = points_of(depths.map(mm => (offset_mm + mm, 7.0 * (F64(mm) / 1000.0).pow(exponent))))
  join = Join { stage: points[0].stage, ln_flow: points[0].discharge.ln() }
  :fitted(curve) = fit_of(points[1..], join) else panic("there's no curve")
  expect curve.offset.units == offset_mm
  expect (curve.exponent - exponent).abs() < 1e-6 and (curve.ln_scale.exp() - 7.0).abs() < 1e-6
}

test "a joined curve's offset may be anywhere short of 100 m below the join" {
  depth_mm = each(1, 60_000, 99_999, 100_000, 150_000)
  points = points_of([5_000, 20_000, 50_000].map(mm => (mm, F64(mm + depth_mm).powi(2))))
  answer = fit_of(points, Join { stage: 0, ln_flow: 2.0 * F64(depth_mm).ln() })
  if depth_mm < 100_000 {
    expect answer is :fitted(curve) and curve.offset.units == -depth_mm
  } else {
    expect answer == :no_curve(:unsettled_offset)
  }
}

test "scattered gaugings above a join get the best curve through it, or a true reason" (
  readings: [(StageMm, ErrorPercent); 40],
  count: GaugingCount,
  join_error: ErrorPercent,
) {
  ln_flow = (F64(149).pow(1.7) * F64(100 + join_error)).ln()
  expect_true_answer(scattered(readings[..count]), Join { stage: -0.001, ln_flow })
}

test "gaugings that follow no curve from a join get the best one, or a true reason" (
  readings: [(FewStages, FewFlows); 10],
  count: FewCount,
  step_mm: StepMm,
  may_be_dry: Bool,
  join_flow: FewFlows,
) {
  least_flow = if may_be_dry { 0 } else { 1 }
  pairs = readings[..count].map(((steps, flow)) => ((steps + 1) * step_mm, F64(least_flow + flow)))
  expect_true_answer(points_of(pairs), Join { stage: 0, ln_flow: F64(1 + join_flow).ln() })
}

test "whether flows rise is judged from the join" {
  join = Join { stage: 0, ln_flow: F64(10).ln() }
  expect fit_of(points_of([(100, 1.0), (200, 4.0), (300, 9.0)]), join)
    == :no_curve(:not_rising_from(join))
  expect fit_of(points_of([(500, 20.2), (501, 20.1), (502, 20.0)]), join) is :fitted(_)
}

test "flows that stay at the join's don't rise, however that was rounded" {
  join = Join { stage: 0, ln_flow: F64(10).ln() + each(-1e-12, -1e-15, 0.0, 1e-15) }
  expect fit_of(points_of([(100, 10.0), (200, 10.0), (300, 10.0)]), join)
    == :no_curve(:not_rising_from(join))
}
