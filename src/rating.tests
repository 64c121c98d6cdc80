import ./helpers { day, sample_gaugings }

type SampleIndex = Int where 0 <= it < 5

fn sample_with(toggled: [Size]) -> Rating {
  var rating = Rating.new(sample_gaugings())
  for index in toggled { rating.toggle(index) }
  rating
}

test "the third selected gauging brings a curve, and taking it out removes the curve" {
  expect sample_with([0, 1]).fit == :no_curve(:too_few_gaugings)
  expect sample_with([0, 1, 2]).fit is :fitted(_)
  expect sample_with([0, 1, 2, 1]).fit == :no_curve(:too_few_gaugings)
  expect sample_with([0, 1, 2, 1]).deviation(0) is none
}

test "a gauging that's left out has a deviation too" {
  expect sample_with([0, 1, 2]).deviation(4) is some(percent) and (percent - 10.0).abs() < 1e-6
}

test "toggling a gauging twice restores the selection and the curve" (
  earlier: List<SampleIndex>,
  index: SampleIndex,
) {
  before = sample_with(earlier.map(at => Size(at)))
  var after = copy before
  after.toggle(index)
  expect after.selected != before.selected
  after.toggle(index)
  expect after == before
}

test "a gauging that's left out has no pull on the curve" (other: Gauging) {
  var gaugings = sample_gaugings()
  gaugings[3] = other
  var rating = Rating.new(gaugings)
  for index in [0, 1, 2, 4] { rating.toggle(index) }
  expect rating.fit == sample_with([0, 1, 2, 4]).fit
}

fn stages_of(rating: Rating) -> Text {
  List.filled_by(rating.gaugings.size, at => "{rating.stage(at)}").join(" ")
}

test "a shift moves the stages of its own day and later, and no earlier one" {
  (from, stages) = each(
    ("2024-11-02", "0.700 1.200 2.170 1.670 0.370"),
    ("2024-11-03", "0.700 1.200 2.170 1.670 0.370"),
    ("2024-11-04", "0.700 1.200 2.200 1.670 0.370"),
    ("0001-01-01", "0.670 1.170 2.170 1.670 0.370"),
    ("9999-12-31", "0.700 1.200 2.200 1.700 0.400"),
  )
  var rating = sample_with([])
  rating.add_shift(Shift { from: day(from), millimetres: -30 })
  expect stages_of(rating) == stages
}

test "shifts add up in any order of dates, and each can be taken back" {
  var rating = sample_with([])
  rating.add_shift(Shift { from: day("2025-01-01"), millimetres: -500 })
  rating.add_shift(Shift { from: day("2024-05-01"), millimetres: 7 })
  rating.add_shift(Shift { from: day("2025-01-01"), millimetres: 1 })
  expect stages_of(rating) == "0.700 1.207 2.207 1.208 -0.092"
  rating.remove_shift(0)
  expect stages_of(rating) == "0.700 1.207 2.207 1.708 0.408"
}

test "a shift that makes up for a reset staff brings back the true curve" {
  var gaugings = sample_gaugings()
  for edit gauging in gaugings[2..] { gauging.stage -= 0.045 }
  var rating = Rating.new(gaugings)
  for index in 0..4 { rating.toggle(index) }
  expect rating.fit != sample_with([0, 1, 2, 3]).fit
  rating.add_shift(Shift { from: day("2024-10-01"), millimetres: 45 })
  expect rating.fit == sample_with([0, 1, 2, 3]).fit
}

test "shifting every stage moves only the offset" (millimetres: datum.ShiftMillimetres) {
  before = sample_with([0, 1, 2, 4])
  var after = copy before
  after.add_shift(Shift { from: day("2000-01-01"), millimetres })
  (:fitted(old_curve), :fitted(new_curve)) = (before.fit, after.fit) else panic("there's no curve")
  expect new_curve
    == curve.Curve { ..old_curve, offset: old_curve.offset + Metres.units(millimetres) }
  for at in 0..5 { expect after.deviation(at) == before.deviation(at) }
}
