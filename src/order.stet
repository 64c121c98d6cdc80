// The orders that the table's rows can be in. A row is the index of its gauging.
import ./rating { Rating }

// `as_found` is the search's own order, which is by date, or best match first.
pub table Order | note: Str {
  as_found      | ""
  by_stage      | ", by stage"
  by_deviation  | ", by deviation"
}

pub fn Order.next(self) -> Order {
  match self {
    :as_found => :by_stage
    :by_stage => :by_deviation
    :by_deviation => :as_found
  }
}

// Ties go by index, as they do with no search, so it doesn't matter what order the rows were in.
pub fn Order.sorted(self, take rows: List<Size>, rating: Rating) -> List<Size> {
  match self {
    :as_found => rows
    :by_stage => rows.sorted_by(index => (rating.stage(index), index))
    :by_deviation => rows.sorted_by(index => (deviation_rank(rating, index), index))
  }
}

// The worst gauging has the lowest rank. One that's off its curve is worse than any deviation, even
// an infinite one, and one that has no curve is last.
fn deviation_rank(rating: Rating, index: Size) -> (Int, F64) {
  if rating.deviation(index) is some(percent) { return (1, -percent.abs()) }
  if rating.has_curve(index) { (0, 0.0) } else { (2, 0.0) }
}

// Sorts the rows again after the rating has changed. The cursor stays with its gauging, so that a
// second Enter takes back the first.
pub fn Order.restore(self, edit rows: List<Size>, edit cursor: Size, rating: Rating) {
  if self is :as_found { return }

  highlighted = rows.get(cursor)
  rows = @sorted(rows, rating)
  if highlighted is some(index) { cursor = rows.find(index) else panic("a sort loses no row") }
}
