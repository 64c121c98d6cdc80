// The state of the picker, and what the user can do to it. There are no ports here.
import ./rating { Rating }

pub data App {
  rating: Rating,
  // The highlighted row of the table.
  cursor: Size = 0,
}

pub fn App.new(take rating: Rating) -> App { App { rating } }

pub fn App.toggle_highlighted(edit self) { @rating.toggle(@cursor) }
