// The orders that the table's rows can be in. A row is the index of its gauging.
import ./rating { Deviation, Rating }

// `as_found` is the search's own order, which is by date, or best match first.
pub table Order | note: Str {
  as_found      | ""
  by_stage      | ", by stage"
  by_deviation  | ", by deviation"
}

pub fn Order.next(self) -> Order {
  match self {
    :as_found => :by_stage
    :by_stage => :by_deviation
    :by_deviation => :as_found
  }
}

// Says nothing of the search's own order, which doesn't depend on the rating.
pub spec fn Order.is_kept_by(self, rows: [Size], rating: Rating) -> Bool {
  (every index in rows { index < rating.gaugings.size }) and every later in 0..rows.size {
    every earlier in 0..later { @allows(rows[earlier], rows[later], rating) }
  }
}

// Whether the gauging `above` may be listed above the gauging `below`.
spec fn Order.allows(self, above: Size, below: Size, rating: Rating) -> Bool {
  require above < rating.gaugings.size and below < rating.gaugings.size

  match self {
    :as_found => true
    :by_stage => rating.stage(above) <= rating.stage(below)
      and if rating.stage(above) == rating.stage(below) { above <= below }
    :by_deviation => match (rating.deviation(above), rating.deviation(below)) {
      (:percent(ours), :percent(theirs)) => not (ours.abs() < theirs.abs())
        and if ours.abs() == theirs.abs() { above <= below }
      (:off_curve, :off_curve) | (:no_curve, :no_curve) => above <= below
      (:off_curve, _) | (_, :no_curve) => true
      (_, :off_curve) | (:no_curve, _) => false
    }
  }
}

// Ties go by index, as they do with no search, so it doesn't matter what order the rows were in.
pub fn Order.sorted(self, take rows: List<Size>, rating: Rating) -> List<Size> {
  proved require every index in rows { index < rating.gaugings.size }
  claim is_permutation(result, old rows) and @is_kept_by(result, rating)
  claim if self is :as_found { result == old rows }

  match self {
    :as_found => rows
    :by_stage => rows.sorted_by(index => (rating.stage(index), index))
    :by_deviation => rows.sorted_by(index => (deviation_rank(rating.deviation(index)), index))
  }
}

// The worst gauging has the lowest rank. One that's off its curve is worse than any deviation, even
// an infinite one, and one that has no curve is last. Unlike floats, the bits have an order for
// every value.
fn deviation_rank(deviation: Deviation) -> (Int, u64) {
  match deviation {
    :off_curve => (0, 0)
    :percent(percent) => (1, ~percent.abs().ordered_bits())
    :no_curve => (2, 0)
  }
}

// Sorts the rows again after the rating has changed. The cursor stays with its gauging, so that a
// second Enter takes back the first.
pub fn Order.sort_keeping_highlight(
  self,
  edit rows: List<Size>,
  edit cursor: Size,
  rating: Rating,
) {
  proved require every index in rows { index < rating.gaugings.size }
  claim is_permutation(rows, old rows) and @is_kept_by(rows, rating)
  claim rows.get(cursor) == (old rows).get(old cursor)
  claim if self is :as_found { rows == old rows and cursor == old cursor }

  if self is :as_found { return }

  highlighted = rows.get(cursor)
  rows = @sorted(rows, rating)
  if highlighted is some(index) { cursor = rows.find(index) else panic("a sort loses no row") }
}

// Like `sort_keeping_highlight`, but by deviation the cursor goes to the worst gauging. Any change
// but a single toggle needs this, or the table could scroll that gauging out of sight.
pub fn Order.sort_showing_worst(self, edit rows: List<Size>, edit cursor: Size, rating: Rating) {
  proved require every index in rows { index < rating.gaugings.size }

  @sort_keeping_highlight(edit rows, edit cursor, rating)
  if self is :by_deviation { cursor = 0 }
}
