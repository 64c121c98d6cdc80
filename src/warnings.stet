// What the user is warned of about their files, both on the screen and when they quit.
import ./gauging { JoinedRow }

// The screen lists no more than this many of each kind, to leave room for the table.
const max_shown = 3

pub type Warnings { joined_rows: List<JoinedRow> }

pub fn Warnings.new(take joined_rows: List<JoinedRow> = []) -> Warnings { Warnings { joined_rows } }

pub fn Warnings.shortened(self) -> List<Text> { @lines(max_shown) }

pub fn Warnings.in_full(self) -> List<Text> { @lines(none) }

fn Warnings.lines(self, limit: Size?) -> List<Text> { listed(@joined_rows, limit, joined_row_line) }

fn listed<T>(items: [T], limit: Size?, line_for: fn(T) -> Text) -> List<Text> {
  var lines = items.first_items(limit else items.size).map(line_for)
  if lines.size < items.size { lines.push("and {items.size - lines.size} more") }
  lines
}

fn joined_row_line(row: JoinedRow) -> Text {
  "Lines {row.first_line} to {row.last_line} are read as one row, which may hide a gauging."
}
