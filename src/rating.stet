// A gauge's gaugings, which of them are selected, its datum shifts and breaks, and the curves that
// follow from those. A gauging is named by its index, which never changes.
import time
import ./curve { Point }
import ./datum { Shift }
import ./gauging { Gauging, Metres, RecordedStage }
import ./segments { Breaks, Segment }

pub type Rating {
  pub readonly gaugings: Frozen<List<Gauging>>,
  pub readonly selected: List<Bool>,
  pub readonly shifts: List<Shift>,
  pub readonly breaks: Breaks,
  pub readonly segments: List<Segment>,
}
  claim @selected.size == @gaugings.size
  claim @segments.size == @breaks.size + 1
  // The curves are never out of date.
  claim identical(@segments, fit_selected(@gaugings, @selected, @shifts, @breaks))
  // There's no curve with fewer than three selected gaugings.
  claim if @selected.count(is_selected => is_selected) < 3 {
    @segments[0].fit is :no_curve(:too_few_gaugings)
      and every segment in @segments { segment.fit is :no_curve(_) }
  }

// How a gauging stands to its segment's curve.
pub type Deviation =
  | percent(F64)
  | off_curve  // The curve has no flow at the gauging's stage.
  | no_curve

// Starts with nothing selected, and no shifts or breaks.
pub fn Rating.new(take gaugings: List<Gauging>) -> Rating {
  claim identical(result.gaugings.value, old gaugings)
  claim not result.selected.has(true) and result.shifts.is_empty() and result.breaks.is_empty()

  selected = List.filled(gaugings.size, false)
  Rating.with_choices(gaugings, selected, [])
}

pub fn Rating.with_choices(
  take gaugings: List<Gauging>,
  take selected: List<Bool>,
  take shifts: List<Shift>,
  take breaks: Breaks = [],
) -> Rating {
  require selected.size == gaugings.size
  claim identical(result.gaugings.value, old gaugings)
  claim result.selected == old selected
    and result.shifts == old shifts
    and result.breaks == old breaks

  fitted = fit_selected(gaugings, selected, shifts, breaks)
  Rating { gaugings: Frozen.of(gaugings), selected, shifts, breaks, segments: fitted }
}

pub fn Rating.selected_count(self) -> Size { @selected.count(is_selected => is_selected) }

pub fn Rating.has_choices_of(self, other: Rating) -> Bool {
  // No choice is overlooked, so none can go unsaved.
  claim if identical(@gaugings, other.gaugings) { result == identical(self, other) }

  @selected == other.selected and @shifts == other.shifts and @breaks == other.breaks
}

// The recorded stage, with the datum shifts applied.
pub fn Rating.stage(self, index: Size) -> Metres {
  require index < @gaugings.size
  claim if @shifts.is_empty() { result == @gaugings[index].stage }
  claim result.units - @gaugings[index].stage.units == total_shift(@shifts, @gaugings[index].date)

  datum.shifted_stage(@gaugings[index], @shifts)
}

// The millimetres of all the shifts that had begun by this date.
spec fn total_shift(shifts: [Shift], date: time.Date) -> Int {
  shifts.sum(shift => if date < shift.from { 0 } else { shift.millimetres })
}

// Returns the position in `segments` of the one that has this gauging, whether or not it's
// selected.
pub fn Rating.segment_of(self, index: Size) -> Size {
  require index < @gaugings.size
  claim result < @segments.size
  claim every at, stage_break in @breaks { (@stage(index) <= stage_break) == (result <= at) }

  segments.index_of(@stage(index), @breaks)
}

// This is worked out on each call, so there's nothing to go stale.
pub fn Rating.deviation(self, index: Size) -> Deviation {
  require index < @gaugings.size
  claim match fit_selected(@gaugings, @selected, @shifts, @breaks)[@segment_of(index)].fit {
    :fitted(fresh) => match fresh.deviation(Point {
      stage: @stage(index),
      discharge: @gaugings[index].discharge,
    }) {
      some(percent) => identical(result, Deviation.percent(percent))
      none => result is :off_curve
    }
    :no_curve(_) => result is :no_curve
  }

  :fitted(current) = @segments[@segment_of(index)].fit else return :no_curve
  point = Point { stage: @stage(index), discharge: @gaugings[index].discharge }
  :percent(current.deviation(point) else return :off_curve)
}

pub fn Rating.toggle(edit self, index: Size) {
  require index < @gaugings.size
  claim identical(@gaugings, old @gaugings) and @shifts == old @shifts and @breaks == old @breaks
  claim every at in 0..@selected.size { (@selected[at] != (old @selected)[at]) == (at == index) }

  @toggle_each(Set.of([index]))
}

// Toggles several gaugings with one refit.
pub fn Rating.toggle_each(edit self, indexes: Set<Size>) {
  claim identical(@gaugings, old @gaugings) and @shifts == old @shifts and @breaks == old @breaks
  claim every at in 0..@selected.size { (@selected[at] != (old @selected)[at]) == indexes.has(at) }

  var selected = copy @selected
  for at in 0..selected.size {
    if indexes.has(at) { selected[at] = not selected[at] }
  }

  @choose(selected, @shifts, @breaks)
}

pub fn Rating.add_shift(edit self, shift: Shift) {
  claim identical(@gaugings, old @gaugings)
    and @selected == old @selected
    and @breaks == old @breaks
  claim @shifts == old @shifts + [shift]
  claim every at, gauging in @gaugings {
    @stage(at).units - (old self).stage(at).units
      == if gauging.date < shift.from { 0 } else { shift.millimetres }
  }

  @choose(@selected, @shifts + [shift], @breaks)
}

// Takes back the shift at this position in `shifts`.
pub fn Rating.remove_shift(edit self, position: Size) {
  require position < @shifts.size
  claim identical(@gaugings, old @gaugings)
    and @selected == old @selected
    and @breaks == old @breaks
  claim @shifts == (old @shifts)[..position] + (old @shifts)[position + 1..]
  claim every at, gauging in @gaugings {
    shift = (old @shifts)[position]
    (old self).stage(at).units - @stage(at).units
      == if gauging.date < shift.from { 0 } else { shift.millimetres }
  }

  @choose(@selected, @shifts[..position] + @shifts[position + 1..], @breaks)
}

pub fn Rating.add_break(edit self, stage: RecordedStage) {
  proved require @breaks.size < segments.max_breaks and not @breaks.has(stage)
  claim identical(self, Rating { ..old self, breaks: @breaks, segments: @segments })
  claim @breaks.size == old @breaks.size + 1 and @breaks.has(stage)
  claim every earlier in old @breaks { @breaks.has(earlier) }

  position = segments.index_of(stage, @breaks)

  // allow(slow-guard): Checking their order is quick, since there are three breaks at most.
  breaks = Breaks(@breaks[..position] + [stage] + @breaks[position..])
  @choose(@selected, @shifts, breaks)
}

// Takes away the break at this position in `breaks`.
pub fn Rating.remove_break(edit self, position: Size) {
  require position < @breaks.size
  claim identical(self, Rating { ..old self, breaks: @breaks, segments: @segments })
  claim @breaks == (old @breaks)[..position] + (old @breaks)[position + 1..]

  // allow(slow-guard): Checking their order is quick, since there are three breaks at most.
  breaks = Breaks(@breaks[..position] + @breaks[position + 1..])
  @choose(@selected, @shifts, breaks)
}

// Every change is made here, so that none has to remember the refit.
fn Rating.choose(
  edit self,
  take selected: List<Bool>,
  take shifts: List<Shift>,
  take breaks: Breaks,
) {
  require selected.size == @gaugings.size

  @segments = fit_selected(@gaugings, selected, shifts, breaks)
  (@selected, @shifts, @breaks) = (selected, shifts, breaks)
}

fn fit_selected(
  gaugings: [Gauging],
  selected: [Bool],
  shifts: [Shift],
  breaks: Breaks,
) -> List<Segment> {
  require selected.size == gaugings.size
  claim identical(result, segments.fit(selected_points(gaugings, selected, shifts), breaks))

  segments.fit(selected_points(gaugings, selected, shifts), breaks)
}

fn selected_points(gaugings: [Gauging], selected: [Bool], shifts: [Shift]) -> List<Point> {
  require selected.size == gaugings.size
  claim result.size == selected.count(is_selected => is_selected)

  // Each selected gauging is there once, at its shifted stage, which leaves room for no other.
  claim every at, gauging in gaugings {
    if selected[at] {
      point = result[selected[..at].count(is_selected => is_selected)]
      point.stage == datum.shifted_stage(gauging, shifts)
        and identical(point.discharge, gauging.discharge)
    }
  }

  var points = List<Point>()
  for at, gauging in gaugings {
    if selected[at] {
      points.push(Point {
        stage: datum.shifted_stage(gauging, shifts),
        discharge: gauging.discharge,
      })
    }
  }

  points
}

// Nothing calls this. It's here so that its claim is proved.
pub fn toggling_twice_restores(rating: Rating, index: Size) -> ProofOnly<Bool> {
  require index < rating.gaugings.size
  claim result

  var toggled = copy rating
  toggled.toggle(index)
  toggled.toggle(index)
  proof_only(toggled.selected == rating.selected and identical(toggled.segments, rating.segments))
}
