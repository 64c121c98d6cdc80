import ./gauging { Discharge }
import ./helpers { ford_gaugings }
import ./wording

fn ford_points() -> List<Point> {
  ford_gaugings()[..10].map(row => Point { stage: row.stage, discharge: row.discharge })
}

fn curve_of(segment: Segment) -> Curve {
  :fitted(own) = segment.fit else panic("there's no curve")
  own
}

// A steep curve's scale is too small for a float, and its power too large, so this adds logarithms.
fn flow_at(stage: Metres, own: Curve) -> F64 {
  (own.ln_scale + own.exponent * F64(stage - own.offset).ln()).exp()
}

test "a stage at a break is in the segment below" {
  stages: List<Metres> = [-0.501, -0.5, -0.499, 0, 0.001, 2.2, 2.201]
  expect stages.map(stage => index_of(stage, [-0.5, 0, 2.2])) == [0, 0, 1, 1, 2, 2, 3]
  expect stages.all(stage => index_of(stage, []) == 0)
}

test "the ford's segments meet at their breaks" {
  [low, middle, high] = fit(ford_points(), [0.9, 2.2]).map(curve_of) else panic("there are three")
  expect "{low.offset} {middle.offset} {high.offset}" == "0.115 0.454 1.465"
  expect [low, middle].all(own => flow_at(0.9, own).to_fixed(2) == "7.72")
  expect [middle, high].all(own => flow_at(2.2, own).to_fixed(1) == "63.5")
}

fn outcomes(points: [Point], breaks: Breaks) -> Text {
  fit(points, breaks)
    .map(segment => match segment.fit {
      :fitted(_) => "curve"
      :no_curve(:not_rising_from(join)) => "not_rising_from_{join.stage}"
      :no_curve(reason) => "{reason}"
    })
    .join(" ")
}

test "a segment with no curve gives its reason, and those above it have none" {
  (readings, reason): (List<(Metres, F64)>, Str) = each(
    ([], "too_few_gaugings"),
    ([(1.2, 17.4), (1.6, 32.3)], "too_few_gaugings"),
    ([(1.2, 17.4), (1.2, 17.5), (1.6, 32.3)], "too_few_stages"),
    ([(1.2, 0.0), (1.6, 32.3), (2.1, 58.6)], "zero_flow"),
    ([(1.2, 7.0), (1.6, 6.0), (2.1, 5.0)], "not_rising_from_0.900"),
    ([(1.2, 8.0), (1.6, 16.0), (2.1, 160.0)], "unsettled_offset"),
  )
  middle = readings.map(((stage, discharge)) => Point { stage, discharge })
  points = ford_points()[..4] + middle + ford_points()[7..]
  expect outcomes(points, [0.9, 2.2, 9]) == "curve {reason} none_below none_below"
}

type Step = Int where 0 <= it < 40
type ErrorPercent = Int where -10 <= it <= 10

// Stages are 10 cm apart, so that gaugings often lie at a break.
fn stage_at(step: Step) -> RecordedStage { RecordedStage(Metres.units(100 * step - 1000)) }

// These give most segments a curve, whatever the breaks.
fn scattered(errors: [ErrorPercent; 40]) -> List<Point> {
  List.filled_by(40, step => Point {
    stage: stage_at(Step(step)),
    discharge: F64(step + 2).pow(1.7) * F64(100 + errors[step]) / 1000.0,
  })
}

fn breaks_at(steps: [Step]) -> Breaks {
  var stages = steps.first_items(3).map(stage_at).sorted()
  stages.dedup()
  Breaks(stages)
}

test "the rating never jumps or falls as the stage rises" (
  errors: [ErrorPercent; 40],
  steps: List<Step>,
) {
  breaks = breaks_at(steps)
  rated = fit(scattered(errors), breaks)
  for at, stage in breaks {
    :fitted(upper) = rated[at + 1].fit else break
    lower = curve_of(rated[at])
    expect (flow_at(stage, upper) / flow_at(stage, lower) - 1.0).abs() < 1e-9
  }

  var previous = 0.0
  for millimetres in -1000..3000 {
    stage = Metres.units(millimetres)
    :fitted(own) = rated[index_of(stage, breaks)].fit else break
    expect flow_at(stage, own) > previous
    previous = flow_at(stage, own)
  }
}

test "a gauging has no pull on any segment below its own" (
  errors: [ErrorPercent; 40],
  steps: List<Step>,
  added: (Step, Discharge),
) {
  (points, breaks) = (scattered(errors), breaks_at(steps))
  other = Point { stage: stage_at(added.0), discharge: added.1 }
  lower_count = breaks.count(stage => stage < other.stage)
  expect fit([other] + points, breaks)[..lower_count] == fit(points, breaks)[..lower_count]
}

test "curves of any size are finite, and meet at their break" (
  stages: [RecordedStage; 6],
  flows: [Discharge; 6],
) {
  (rising_stages, rising_flows) = (stages.sorted(), flows.sorted_by(flow => flow))
  points = List.filled_by(6, at => Point { stage: rising_stages[at], discharge: rising_flows[at] })
  stage = rising_stages[2]
  rated = fit(points, [stage])
  :fitted(upper) = rated[1].fit else return
  expect upper.ln_scale.is_finite() and upper.exponent.is_finite()
  expect (upper.ln_flow(stage) - curve_of(rated[0]).ln_flow(stage)).abs() < 1e-6
  expect rated[1].rms is some(percent) and not percent.is_nan()
}

fn expect_true_rms(points: [Point], breaks: Breaks) {
  for index, segment in fit(points, breaks) {
    own = points.filter(point => breaks.count(stage => stage < point.stage) == index)
    expect segment.selected_count == own.size
    if segment.fit is :fitted(fresh) {
      squares = own.sum(point => (point.discharge / flow_at(point.stage, fresh) - 1.0).powi(2))
      expected = 100.0 * (squares / F64(own.size)).sqrt()
      expect segment.rms is some(percent) and (percent - expected).abs() < 1e-6
    } else {
      expect segment.rms is none
    }
  }
}

test "the rms is that of the segment's own deviations" (
  errors: [ErrorPercent; 40],
  steps: List<Step>,
) {
  expect_true_rms(scattered(errors), breaks_at(steps))
}

test "a very steep segment has an rms, and the next can start from it" {
  var errors: [ErrorPercent; 40] = [0; 40]
  (errors[0], errors[1], errors[2]) = (-4, -10, 3)
  [steep, next] = fit(scattered(errors), [-0.8]).map(curve_of) else panic("there are two")
  expect steep.exponent > 500.0 and (flow_at(-0.8, next) / flow_at(-0.8, steep) - 1.0).abs() < 1e-9
  expect_true_rms(scattered(errors), [-0.8])
}

// Wherever a segment's line says that its flows don't rise, this checks that against the flows.
fn expect_true_of_flows(points: [Point], breaks: Breaks) {
  rated = fit(points, breaks)
  for index, segment in rated {
    (_, some(reason)) =
      wording.segment(segment, index, breaks).cut_text("don't rise ") else continue
    own = points.filter(point => breaks.count(stage => stage < point.stage) == index)
    if index == 0 {
      expect reason == "with the stage"
      expect own.any(
        low => own.any(high => low.stage < high.stage and high.discharge <= low.discharge)
      )
    } else {
      flow = flow_at(breaks[index - 1], curve_of(rated[index - 1]))
      expect reason == "from the {wording.discharge(flow)} m³/s at the break"
      expect own.any(point => point.discharge < flow * 1.000_001)
    }
  }
}

type FlowPercent = Int where 10 <= it <= 150

test "what's said of flows that don't rise is true, in every segment" (
  percents: [FlowPercent; 4],
  flips: [Bool; 4],
) {
  // Each segment's ten flows are scaled, and either only rise or only fall.
  smooth = scattered([0; 40])
  points = List.filled_by(40, step => {
    source = if flips[step / 10] { step / 10 * 10 + 9 - step % 10 } else { step }
    Point { ..smooth[step], discharge: smooth[source].discharge * F64(percents[step / 10]) / 100.0 }
  })

  expect_true_of_flows(points, breaks_at([9, 19, 29]))
}

test "a flow at the break that's too large for a float is still written as a number" {
  low: List<(Metres, F64)> = [
    (1, 1e100),
    (2, 1e100 * F64(2).powi(100)),
    (3, 1e100 * F64(3).powi(100)),
  ]
  high: List<(Metres, F64)> = [(1001, 5.0), (1002, 6.0), (1003, 7.0)]
  points = (low + high).map(((stage, discharge)) => Point { stage, discharge })
  expect wording.segment(fit(points, [1000])[1], 1, [1000])
    .ends_with("don't rise from the 1.00e400 m³/s at the break")
}
