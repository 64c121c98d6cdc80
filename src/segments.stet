// The breaks that divide the stages into segments, and the curves that join up across them.
import ./curve { Curve, Fit, Join, Point }
import ./gauging { Metres, RecordedStage }

pub const max_breaks = 3

pub type Breaks = List<RecordedStage>
  where it.size <= max_breaks and every at in 1..it.size { it[at - 1] < it[at] },
    "must be up to three different stages, lowest first"

// `rms` is the root mean square of the selected gaugings' deviations, or none if there's no curve.
pub data Segment { selected_count: Size, fit: Fit, rms: F64? }

// Returns the index of the segment that has this stage. A break is in the segment below it.
pub fn index_of(stage: Metres, breaks: Breaks) -> Size {
  claim result <= breaks.size
  claim every at, stage_break in breaks { (stage <= stage_break) == (result <= at) }

  breaks.find_where(stage_break => stage <= stage_break) else breaks.size
}

// Returns the segments, lowest first. The points are the selected gaugings.
pub fn fit(points: [Point], breaks: Breaks) -> List<Segment> {
  claim result.size == breaks.size + 1

  var segments = List<Segment>()
  for index in 0..breaks.size + 1 {
    own = points_in(index, points, breaks)
    outcome = if index == 0 {
      fit_if_enough(own, none)
    } else {
      fit_above(segments[index - 1].fit, breaks[index - 1], own)
    }

    segments.push(Segment { selected_count: own.size, fit: outcome, rms: rms(outcome, own) })
  }

  segments
}

fn points_in(index: Int, points: [Point], breaks: Breaks) -> List<Point> {
  points.filter(point => index_of(point.stage, breaks) == index)
}

fn fit_above(below: Fit, stage: Metres, points: [Point]) -> Fit {
  proved require every point in points { point.stage > stage }

  :fitted(lower) = below else return :no_curve(:none_below)
  fit_if_enough(points, Join { stage, ln_flow: lower.ln_flow(stage) })
}

fn fit_if_enough(points: [Point], join: Join?) -> Fit {
  proved require if join is some(start) {
    every point in points { point.stage > start.stage }
  }

  if points.size < curve.min_gaugings { return :no_curve(:too_few_gaugings) }
  curve.fit(points, join)
}

fn rms(outcome: Fit, points: [Point]) -> F64? {
  :fitted(own) = outcome else return none
  squares = points.sum(point => {
    (own.deviation(point) else panic("a curve flows at each of its gaugings")).powi(2)
  })

  (squares / F64(points.size)).sqrt()
}
