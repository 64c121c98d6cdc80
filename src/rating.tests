import ./helpers { sample_gaugings }

type SampleIndex = Int where 0 <= it < 5

fn sample_with(toggled: [Size]) -> Rating {
  var rating = Rating.new(sample_gaugings())
  for index in toggled { rating.toggle(index) }
  rating
}

test "the third selected gauging brings a curve, and taking it out removes the curve" {
  expect sample_with([0, 1]).fit == :no_curve(:too_few_gaugings)
  expect sample_with([0, 1, 2]).fit is :fitted(_)
  expect sample_with([0, 1, 2, 1]).fit == :no_curve(:too_few_gaugings)
  expect sample_with([0, 1, 2, 1]).deviation(0) is none
}

test "a gauging that's left out has a deviation too" {
  expect sample_with([0, 1, 2]).deviation(4) is some(percent) and (percent - 10.0).abs() < 1e-6
}

test "toggling a gauging twice restores the selection and the curve" (
  earlier: List<SampleIndex>,
  index: SampleIndex,
) {
  before = sample_with(earlier.map(at => Size(at)))
  var after = copy before
  after.toggle(index)
  expect after.selected != before.selected
  after.toggle(index)
  expect after == before
}

test "a gauging that's left out has no pull on the curve" (other: Gauging) {
  var gaugings = sample_gaugings()
  gaugings[3] = other
  var rating = Rating.new(gaugings)
  for index in [0, 1, 2, 4] { rating.toggle(index) }
  expect rating.fit == sample_with([0, 1, 2, 4]).fit
}
