// A gauge's gaugings, which of them are selected, its datum shifts, and the curve that follows from
// those. A gauging is named by its index, which never changes.
import time
import ./curve { Fit, Point }
import ./datum { Shift }
import ./gauging { Gauging, Metres }

pub type Rating {
  pub readonly gaugings: Frozen<List<Gauging>>,
  pub readonly selected: List<Bool>,
  pub readonly shifts: List<Shift>,
  pub readonly fit: Fit,
}
  claim @selected.size == @gaugings.size
  // The curve is never out of date.
  claim identical(@fit, fit_selected(@gaugings, @selected, @shifts))
  // There's no curve with fewer than three selected gaugings.
  claim if @selected.count(is_selected => is_selected) < 3 { @fit is :no_curve(:too_few_gaugings) }

// Starts with nothing selected, and no shifts.
pub fn Rating.new(take gaugings: List<Gauging>) -> Rating {
  claim identical(result.gaugings.value, old gaugings)
  claim not result.selected.has(true) and result.shifts.is_empty()

  selected = List.filled(gaugings.size, false)
  Rating.with_choices(gaugings, selected, [])
}

pub fn Rating.with_choices(
  take gaugings: List<Gauging>,
  take selected: List<Bool>,
  take shifts: List<Shift>,
) -> Rating {
  require selected.size == gaugings.size
  claim identical(result.gaugings.value, old gaugings)
  claim result.selected == old selected and result.shifts == old shifts

  fit = fit_selected(gaugings, selected, shifts)
  Rating { gaugings: Frozen.of(gaugings), selected, shifts, fit }
}

pub fn Rating.selected_count(self) -> Size { @selected.count(is_selected => is_selected) }

// The recorded stage, with the datum shifts applied.
pub fn Rating.stage(self, index: Size) -> Metres {
  require index < @gaugings.size
  claim if @shifts.is_empty() { result == @gaugings[index].stage }
  claim result.units - @gaugings[index].stage.units == total_shift(@shifts, @gaugings[index].date)

  datum.shifted_stage(@gaugings[index], @shifts)
}

// The millimetres of all the shifts that had begun by this date.
spec fn total_shift(shifts: [Shift], date: time.Date) -> Int {
  shifts.sum(shift => if date < shift.from { 0 } else { shift.millimetres })
}

// This is worked out on each call, so there's nothing to go stale. It's none if there's no curve,
// or the curve has no flow at this gauging's stage.
pub fn Rating.deviation(self, index: Size) -> F64? {
  require index < @gaugings.size
  claim match fit_selected(@gaugings, @selected, @shifts) {
    :fitted(fresh) => identical(result, fresh.deviation(Point {
      stage: @stage(index),
      discharge: @gaugings[index].discharge,
    }))
    :no_curve(_) => result is none
  }

  :fitted(current) = @fit else return none
  current.deviation(Point { stage: @stage(index), discharge: @gaugings[index].discharge })
}

pub fn Rating.toggle(edit self, index: Size) {
  require index < @gaugings.size
  claim identical(@gaugings, old @gaugings) and @shifts == old @shifts
  claim every at in 0..@selected.size { (@selected[at] != (old @selected)[at]) == (at == index) }

  @toggle_each(Set.of([index]))
}

// Toggles several gaugings with one refit.
pub fn Rating.toggle_each(edit self, indexes: Set<Size>) {
  claim identical(@gaugings, old @gaugings) and @shifts == old @shifts
  claim every at in 0..@selected.size { (@selected[at] != (old @selected)[at]) == indexes.has(at) }

  for at in 0..@selected.size {
    if indexes.has(at) { @selected[at] = not @selected[at] }
  }

  @fit = fit_selected(@gaugings, @selected, @shifts)
}

pub fn Rating.add_shift(edit self, shift: Shift) {
  claim identical(@gaugings, old @gaugings) and @selected == old @selected
  claim @shifts == old @shifts + [shift]
  claim every at, gauging in @gaugings {
    @stage(at).units - (old self).stage(at).units
      == if gauging.date < shift.from { 0 } else { shift.millimetres }
  }

  @shifts.push(shift)
  @fit = fit_selected(@gaugings, @selected, @shifts)
}

// Takes back the shift at this position in `shifts`.
pub fn Rating.remove_shift(edit self, position: Size) {
  require position < @shifts.size
  claim identical(@gaugings, old @gaugings) and @selected == old @selected
  claim @shifts == (old @shifts)[..position] + (old @shifts)[position + 1..]
  claim every at, gauging in @gaugings {
    shift = (old @shifts)[position]
    (old self).stage(at).units - @stage(at).units
      == if gauging.date < shift.from { 0 } else { shift.millimetres }
  }

  _ = @shifts.remove(position)
  @fit = fit_selected(@gaugings, @selected, @shifts)
}

fn fit_selected(gaugings: [Gauging], selected: [Bool], shifts: [Shift]) -> Fit {
  require selected.size == gaugings.size
  claim if selected.count(is_selected => is_selected) >= 3 {
    identical(result, curve.fit(selected_points(gaugings, selected, shifts)))
  }

  points = selected_points(gaugings, selected, shifts)
  if points.size < curve.min_gaugings { return :no_curve(:too_few_gaugings) }
  curve.fit(points)
}

fn selected_points(gaugings: [Gauging], selected: [Bool], shifts: [Shift]) -> List<Point> {
  require selected.size == gaugings.size
  claim result.size == selected.count(is_selected => is_selected)

  // Each selected gauging is there once, at its shifted stage, which leaves room for no other.
  claim every at, gauging in gaugings {
    if selected[at] {
      point = result[selected[..at].count(is_selected => is_selected)]
      point.stage == datum.shifted_stage(gauging, shifts)
        and identical(point.discharge, gauging.discharge)
    }
  }

  var points = List<Point>()
  for at, gauging in gaugings {
    if selected[at] {
      points.push(Point {
        stage: datum.shifted_stage(gauging, shifts),
        discharge: gauging.discharge,
      })
    }
  }

  points
}

// Nothing calls this. It's here so that its claim is proved.
pub fn toggling_twice_restores(rating: Rating, index: Size) -> ProofOnly<Bool> {
  require index < rating.gaugings.size
  claim result

  var toggled = copy rating
  toggled.toggle(index)
  toggled.toggle(index)
  proof_only(toggled.selected == rating.selected and identical(toggled.fit, rating.fit))
}
