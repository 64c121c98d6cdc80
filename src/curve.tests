// Each pair is a stage in millimetres and a flow.
fn points_of(pairs: [(Int, F64)]) -> List<Point> {
  pairs.map(((stage_mm, discharge)) => Point { stage: Metres.units(stage_mm), discharge })
}

fn fit_of(points: [Point]) -> Fit {
  require points.size >= min_gaugings

  fit(points)
}

type OffsetMm = Int where -500_000 <= it <= 5_000_000
type DepthMm = Int where 1 <= it <= 10_000
type StepMm = Int where 10 <= it <= 3000
type Tenths = Int where 5 <= it <= 50

test "gaugings on a power curve give back that curve" (
  offset_mm: OffsetMm,
  depth_mm: DepthMm,
  steps: (StepMm, StepMm),
  tenths: Tenths,
) {
  exponent = F64(tenths) / 10.0
  depths = [depth_mm, depth_mm + steps.0, depth_mm + steps.0 + steps.1]
  points = points_of(depths.map(mm => (offset_mm + mm, 7.0 * (F64(mm) / 1000.0).pow(exponent))))
  :fitted(curve) = fit_of(points) else panic("there's no curve")
  expect curve.offset.units == offset_mm
  expect (curve.exponent - exponent).abs() < 1e-6 and (curve.ln_scale.exp() - 7.0).abs() < 1e-6
}

// The misfit of the best curve with this offset, by the textbook's formula.
fn plain_misfit(points: [Point], offset_mm: Int) -> F64 {
  pairs = points.map(point => (F64(point.stage.units - offset_mm).ln(), point.discharge.ln()))
  mean_x = pairs.sum(pair => pair.0) / F64(pairs.size)
  mean_y = pairs.sum(pair => pair.1) / F64(pairs.size)
  xx = pairs.sum(((x, _)) => (x - mean_x) * (x - mean_x))
  xy = pairs.sum(((x, y)) => (x - mean_x) * (y - mean_y))
  yy = pairs.sum(((_, y)) => (y - mean_y) * (y - mean_y))
  yy - xy * xy / xx
}

type StageMm = Int where 0 <= it <= 4000
type ErrorPercent = Int where -30 <= it <= 30

fn expect_best_offset(readings: [(StageMm, ErrorPercent)]) {
  points = points_of(readings.map(((mm, error)) => (mm, F64(mm + 150).pow(1.7) * F64(100 + error))))
  :fitted(curve) = fit_of(points) else return
  misfit = points.sum(point => {
    percent = curve.deviation(point) else panic("a fitted gauging is above the offset")
    (percent / 100.0).log1p().powi(2)
  })

  lowest_mm = readings.map(reading => reading.0).min() else panic("there are readings")
  var depth_mm = 1
  while depth_mm <= 100_000 {
    expect misfit <= plain_misfit(points, lowest_mm - depth_mm) + 1e-6
    depth_mm += depth_mm / 50 + 1
  }
}

test "no other offset fits scattered gaugings better" (readings: [(StageMm, ErrorPercent); 5]) {
  expect_best_offset(readings)
}

test "no other offset fits better when the stages are a millimetre apart" {
  expect_best_offset([(151, 1), (151, 1), (149, -30), (150, -16), (150, -15)])
}

test "gaugings that no rating curve suits get the reason, and no curve" {
  (pairs, obstacle) = each(
    ([(100, 1.0), (100, 1.1), (300, 4.0)], Obstacle.too_few_stages),
    ([(100, 0.0), (200, 1.0), (300, 4.0)], Obstacle.zero_flow),
    ([(100, 9.0), (200, 4.0), (300, 1.0)], Obstacle.not_rising),
    ([(100, 0.1), (200, 0.1), (300, 0.1)], Obstacle.not_rising),
    ([(100, 1.0), (200, 2.0), (300, 5.0)], Obstacle.unsettled_offset),
  )
  expect fit_of(points_of(pairs)) == :no_curve(obstacle)
}

test "any curve is finite and rising, and flows at each of its gaugings" (
  readings: [(gauging.RecordedStage, Discharge); 4],
) {
  points = readings.map(((stage, discharge)) => Point { stage, discharge })
  :fitted(curve) = fit_of(points) else return
  expect curve.ln_scale.is_finite() and curve.exponent.is_finite() and curve.exponent > 0.0
  expect points.all(point => curve.deviation(point) is some(percent) and not percent.is_nan())
}

test "a deviation is the measured flow less the curve's, as a percentage of the curve's" {
  curve = Curve { ln_scale: F64(10).ln(), offset: 0.2, exponent: 2.0 }
  deviations = points_of([(2200, 50.0), (1200, 8.0), (1200, 0.0), (200, 1.0), (100, 1.0)])
    .map(point => curve.deviation(point).map(percent => percent.to_fixed(3)) else "none")
  expect deviations.join(" ") == "25.000 -20.000 -100.000 none none"
}
