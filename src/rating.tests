import ./helpers { day, ford_gaugings, sample_gaugings }

type SampleIndex = Int where 0 <= it < 5

fn sample_with(toggled: [Size]) -> Rating {
  var rating = Rating.new(sample_gaugings())
  for index in toggled { rating.toggle(index) }
  rating
}

test "the third selected gauging brings a curve, and taking it out removes the curve" {
  expect sample_with([0, 1]).segments[0].fit == :no_curve(:too_few_gaugings)
  expect sample_with([0, 1, 2]).segments[0].fit is :fitted(_)
  expect sample_with([0, 1, 2, 1]).segments[0].fit == :no_curve(:too_few_gaugings)
  expect sample_with([0, 1, 2, 1]).deviation(0) is :no_curve
}

test "a gauging that's left out has a deviation too" {
  expect sample_with([0, 1, 2]).deviation(4) is :percent(percent) and (percent - 10.0).abs() < 1e-6
}

test "toggling a gauging twice restores the selection and the curve" (
  earlier: List<SampleIndex>,
  index: SampleIndex,
) {
  before = sample_with(earlier.map(at => Size(at)))
  var after = copy before
  after.toggle(index)
  expect after.selected != before.selected
  after.toggle(index)
  expect after == before
}

test "a gauging that's left out has no pull on the curve" (other: Gauging) {
  var gaugings = sample_gaugings()
  gaugings[3] = other
  var rating = Rating.new(gaugings)
  for index in [0, 1, 2, 4] { rating.toggle(index) }
  expect rating.segments == sample_with([0, 1, 2, 4]).segments
}

fn stages_of(rating: Rating) -> Text {
  List.filled_by(rating.gaugings.size, at => "{rating.stage(at)}").join(" ")
}

test "a shift moves the stages of its own day and later, and no earlier one" {
  (from, stages) = each(
    ("2024-11-02", "0.700 1.200 2.170 1.670 0.370"),
    ("2024-11-03", "0.700 1.200 2.170 1.670 0.370"),
    ("2024-11-04", "0.700 1.200 2.200 1.670 0.370"),
    ("0001-01-01", "0.670 1.170 2.170 1.670 0.370"),
    ("9999-12-31", "0.700 1.200 2.200 1.700 0.400"),
  )
  var rating = sample_with([])
  rating.add_shift(Shift { from: day(from), millimetres: -30 })
  expect stages_of(rating) == stages
}

test "shifts add up in any order of dates, and each can be taken back" {
  var rating = sample_with([])
  rating.add_shift(Shift { from: day("2025-01-01"), millimetres: -500 })
  rating.add_shift(Shift { from: day("2024-05-01"), millimetres: 7 })
  rating.add_shift(Shift { from: day("2025-01-01"), millimetres: 1 })
  expect stages_of(rating) == "0.700 1.207 2.207 1.208 -0.092"
  rating.remove_shift(0)
  expect stages_of(rating) == "0.700 1.207 2.207 1.708 0.408"
}

test "a shift that makes up for a reset staff brings back the true curve" {
  var gaugings = sample_gaugings()
  for edit gauging in gaugings[2..] { gauging.stage -= 0.045 }
  var rating = Rating.new(gaugings)
  for index in 0..4 { rating.toggle(index) }
  expect rating.segments != sample_with([0, 1, 2, 3]).segments
  rating.add_shift(Shift { from: day("2024-10-01"), millimetres: 45 })
  expect rating.segments == sample_with([0, 1, 2, 3]).segments
}

test "shifting every stage moves only the offset" (millimetres: datum.ShiftMillimetres) {
  before = sample_with([0, 1, 2, 4])
  var after = copy before
  after.add_shift(Shift { from: day("2000-01-01"), millimetres })
  (:fitted(old_curve), :fitted(new_curve)) =
    (before.segments[0].fit, after.segments[0].fit) else panic("there's no curve")
  expect new_curve
    == curve.Curve { ..old_curve, offset: old_curve.offset + Metres.units(millimetres) }
  for at in 0..5 { expect after.deviation(at) == before.deviation(at) }
}

fn ford_with(breaks: Breaks) -> Rating {
  Rating.with_choices(ford_gaugings(), List.filled_by(11, at => at < 10), [], breaks)
}

test "breaks are kept lowest first, and taking them all away brings back the one curve" {
  stages: List<RecordedStage> = each([-1, 0.9, 2.2], [2.2, 0.9, -1], [2.2, -1, 0.9])
  var rating = ford_with([])
  for stage in stages {
    if rating.breaks.size < 3 and not rating.breaks.has(stage) { rating.add_break(stage) }
  }

  expect rating == ford_with([-1, 0.9, 2.2])
  rating.remove_break(0)
  expect rating == ford_with([0.9, 2.2])
  rating.remove_break(1)
  rating.remove_break(0)
  expect rating == ford_with([])
}

test "a shift carries a gauging across a break, and leaves the break where it is" {
  (millimetres, segment, counts) =
    each((20, 0, [5, 3, 3]), (21, 1, [4, 4, 3]), (1321, 2, [4, 3, 4]))
  var rating = ford_with([0.9, 2.2])
  rating.toggle(10)
  rating.add_shift(Shift { from: day("2025-01-01"), millimetres })
  expect rating.segment_of(10) == segment and rating.breaks == [0.9, 2.2]
  expect rating.segments.map(own => Int(own.selected_count)) == counts
}
