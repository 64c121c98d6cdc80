// The breaks that divide the stages into segments, and the curves that join up across them.
import ./curve { Curve, Fit, Join, Point }
import ./gauging { Metres, RecordedStage }

pub const max_breaks = 3

pub type Breaks = List<RecordedStage>
  where it.size <= max_breaks and every at in 1..it.size { it[at - 1] < it[at] },
    "must be up to three different stages, lowest first"

// `rms` is the root mean square of the selected gaugings' deviations, or none if there's no curve.
pub data Segment { selected_count: Size, fit: Fit, rms: F64? }

// Returns the index of the segment that has this stage. A break is in the segment below it.
pub fn index_of(stage: Metres, breaks: Breaks) -> Size {
  claim result <= breaks.size
  claim every at, stage_break in breaks { (stage <= stage_break) == (result <= at) }

  breaks.find_where(stage_break => stage <= stage_break) else breaks.size
}

// Returns the segments, lowest first. The points are the selected gaugings.
pub fn fit(points: [Point], breaks: Breaks) -> List<Segment> {
  claim result.size == breaks.size + 1

  // Each is fitted to its own points, and starts from the curve below.
  claim identical(result[0], fit_lowest(points_in(0, points, breaks)))
  claim every at, stage in breaks {
    identical(result[at + 1], fit_above(result[at].fit, stage, points_in(at + 1, points, breaks)))
  }

  claim every index, segment in result {
    segment.selected_count == points_in(index, points, breaks).size
      and if segment.fit is :fitted(own) { segment.selected_count >= 3 and own.exponent > 0.0 }
  }

  // Curves on both sides of a break have some flow there.
  claim every at, stage in breaks {
    (if result[at].fit is :fitted(lower) { lower.offset < stage })
      and if result[at + 1].fit is :fitted(upper) {
        1 <= stage.units - upper.offset.units < 100_000
      }
  }

  var segments: List<Segment> = [fit_lowest(points_in(0, points, breaks))]
  for at, stage in breaks {
    segments.push(fit_above(segments[at].fit, stage, points_in(at + 1, points, breaks)))
  }

  segments
}

fn points_in(index: Int, points: [Point], breaks: Breaks) -> List<Point> {
  proved require 0 <= index <= breaks.size
  claim identical(result, points.filter(point => lies_in(index, point.stage, breaks)))

  points.filter(point => index_of(point.stage, breaks) == index)
}

// A segment runs from just above the break below it, up to and including the break above.
spec fn lies_in(index: Int, stage: Metres, breaks: Breaks) -> Bool {
  (if breaks.get(index - 1) is some(low) { stage > low })
    and (if breaks.get(index) is some(high) { stage <= high })
}

fn fit_lowest(points: [Point]) -> Segment {
  claim if points.size >= 3 {
    identical(result.fit, curve.fit(points))
  } else {
    result.fit is :no_curve(:too_few_gaugings)
  }

  Segment.new(fit_if_enough(points, none), points)
}

fn fit_above(below: Fit, stage: Metres, points: [Point]) -> Segment {
  proved require every point in points { point.stage > stage }
  proved require if below is :fitted(lower) { lower.offset < stage }
  claim match below {
    :no_curve(_) => result.fit is :no_curve(:none_below)
    :fitted(lower) => if points.size >= 3 {
      identical(result.fit, curve.fit(points, Join { stage, ln_flow: lower.ln_flow(stage) }))
    } else {
      result.fit is :no_curve(:too_few_gaugings)
    }
  }

  :fitted(lower) = below else return Segment.new(:no_curve(:none_below), points)
  Segment.new(fit_if_enough(points, Join { stage, ln_flow: lower.ln_flow(stage) }), points)
}

fn fit_if_enough(points: [Point], join: Join?) -> Fit {
  proved require if join is some(start) {
    every point in points { point.stage > start.stage }
  }

  if points.size < curve.min_gaugings { return :no_curve(:too_few_gaugings) }
  curve.fit(points, join)
}

fn Segment.new(outcome: Fit, points: [Point]) -> Segment {
  Segment { selected_count: points.size, fit: outcome, rms: rms(outcome, points) }
}

fn rms(outcome: Fit, points: [Point]) -> F64? {
  :fitted(own) = outcome else return none
  squares = points.sum(point => {
    (own.deviation(point) else panic("a curve flows at each of its gaugings")).powi(2)
  })

  (squares / F64(points.size)).sqrt()
}

// Two selections give the same segment if they agree in it and below it, whatever they have above.
pub proof fn higher_gaugings_have_no_pull(
  ours: [Point],
  theirs: [Point],
  breaks: Breaks,
  index: Size,
) {
  require index <= breaks.size
  require every lower in 0..=index {
    identical(points_in(lower, ours, breaks), points_in(lower, theirs, breaks))
  }

  claim if fit(ours, breaks) returns first and fit(theirs, breaks) returns second {
    identical(first[index], second[index])
  }

  if index > 0 {
    higher_gaugings_have_no_pull(ours, theirs, breaks, index - 1)
  }
}
