// What the user is warned of about their files, both on the screen and when they quit.
import printf
import ./gauging { Gauging }
import ./sheet { JoinedRow }
import ./wording

pub type Warnings {
  joined_rows: List<JoinedRow>,
  // The selected gaugings that the CSV file no longer lists, oldest first.
  missing: List<Gauging>,
}

// Missing gaugings of one day stay in the order that they're given.
pub fn Warnings.new(take joined_rows: List<JoinedRow> = [], missing: [Gauging] = []) -> Warnings {
  Warnings { joined_rows, missing: missing.sorted_by(lost => lost.date) }
}

pub fn Warnings.in_full(self) -> List<Text> {
  var lines = @joined_row_lines()
  if @missing_heading() is some(heading) { lines.push(heading) }
  lines + @missing_lines()
}

pub fn Warnings.joined_row_lines(self, limit: Size? = none) -> List<Text> {
  listed(@joined_rows, limit, row => {
    "Lines {row.first_line} to {row.last_line} are read as one row, which may hide a gauging."
  })
}

pub fn Warnings.missing_heading(self) -> Text? {
  if @missing.is_empty() { return none }
  count = @missing.size.with_noun("gauging", "gaugings")
  "Left out of the fit: {count} selected earlier, but no longer in the CSV file."
}

// A name may hold line breaks or escapes, which mustn't reach the terminal.
pub fn Warnings.missing_lines(self, limit: Size? = none) -> List<Text> {
  listed(@missing, limit, lost => {
    names = printf.replace_control_chars("{lost.site}, {lost.party}")
    "{lost.date}, {names}, {lost.stage} m, {wording.discharge(lost.discharge)} m³/s"
  })
}

// Returns a line for each item up to the limit, and then one that counts the rest.
fn listed<T>(items: [T], limit: Size?, line_for: fn(T) -> Text) -> List<Text> {
  var lines = items.first_items(limit else items.size).map(line_for)
  if lines.size < items.size { lines.push("and {items.size - lines.size} more") }
  lines
}
