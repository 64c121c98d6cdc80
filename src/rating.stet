// A gauge's gaugings, which of them are selected, and the curve through those. A gauging is named
// by its index, which never changes.
import ./curve { Fit, Point }
import ./gauging { Gauging, Metres }

pub type Rating {
  pub readonly gaugings: Frozen<List<Gauging>>,
  pub readonly selected: List<Bool>,
  pub readonly fit: Fit,
}
  claim @selected.size == @gaugings.size
  // The curve is never out of date.
  claim identical(@fit, fit_selected(@gaugings, @selected))

pub fn Rating.new(take gaugings: List<Gauging>) -> Rating {
  selected = List.filled(gaugings.size, false)
  fit = fit_selected(gaugings, selected)
  Rating { gaugings: Frozen.of(gaugings), selected, fit }
}

pub fn Rating.selected_count(self) -> Size { @selected.count(is_selected => is_selected) }

pub fn Rating.stage(self, index: Size) -> Metres {
  require index < @gaugings.size

  @gaugings[index].stage
}

// This is worked out on each call, so there's nothing to go stale. It's none if there's no curve,
// or the curve has no flow at this gauging's stage.
pub fn Rating.deviation(self, index: Size) -> F64? {
  require index < @gaugings.size

  :fitted(current) = @fit else return none
  current.deviation(Point { stage: @stage(index), discharge: @gaugings[index].discharge })
}

pub fn Rating.toggle(edit self, index: Size) {
  require index < @gaugings.size
  claim identical(@gaugings, old @gaugings)
  claim every at in 0..@selected.size { (@selected[at] != (old @selected)[at]) == (at == index) }

  @selected[index] = not @selected[index]
  @fit = fit_selected(@gaugings, @selected)
}

fn fit_selected(gaugings: [Gauging], selected: [Bool]) -> Fit {
  require selected.size == gaugings.size

  points = selected_points(gaugings, selected)
  if points.size < curve.min_gaugings { return :no_curve(:too_few_gaugings) }
  curve.fit(points)
}

fn selected_points(gaugings: [Gauging], selected: [Bool]) -> List<Point> {
  require selected.size == gaugings.size
  claim result.size == selected.count(is_selected => is_selected)

  var points = List<Point>()
  for at, gauging in gaugings {
    if selected[at] {
      points.push(Point { stage: gauging.stage, discharge: gauging.discharge })
    }
  }

  points
}
