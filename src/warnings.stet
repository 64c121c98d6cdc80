// What the user is warned of about their files, both on the screen and when they quit.
import printf
import ./gauging { Gauging }
import ./sheet { JoinedRow }
import ./wording

pub type Warnings {
  joined_rows: List<JoinedRow>,
  // The selected gaugings that the CSV file no longer lists, oldest first.
  missing: List<Gauging>,
}

// Missing gaugings of one day stay in the order that they're given.
pub fn Warnings.new(take joined_rows: List<JoinedRow> = [], missing: [Gauging] = []) -> Warnings {
  Warnings { joined_rows, missing: missing.sorted_by(lost => lost.date) }
}

// One that doesn't wrap is cut short on the screen, so it takes one line however long it is.
pub data WarningLine { text: Text, wraps: Bool }

// The limit is on how many of each kind are listed.
pub fn Warnings.lines(self, limit: Size? = none) -> List<WarningLine> {
  var lines = listed(@joined_rows, limit, wraps: true, joined_row_text)
  if not @missing.is_empty() {
    lines.push(WarningLine { text: missing_heading(@missing.size), wraps: true })
  }

  lines + listed(@missing, limit, wraps: false, missing_text)
}

fn joined_row_text(row: JoinedRow) -> Text {
  "Lines {row.first_line} to {row.last_line} are read as one row, which may hide a gauging."
}

fn missing_heading(count: Size) -> Text {
  counted = count.with_noun("gauging", "gaugings")
  "Left out of the fit: {counted} selected earlier, but no longer in the CSV file."
}

// A name may hold line breaks or escapes, which mustn't reach the terminal.
fn missing_text(lost: Gauging) -> Text {
  names = printf.replace_control_chars("{lost.site}, {lost.party}")
  "{lost.date}, {names}, {lost.stage} m, {wording.discharge(lost.discharge)} m³/s"
}

// Returns a line for each item up to the limit, and then one that counts the rest.
fn listed<T>(items: [T], limit: Size?, wraps: Bool, text_of: fn(T) -> Text) -> List<WarningLine> {
  var lines =
    items.first_items(limit else items.size).map(item => WarningLine { text: text_of(item), wraps })
  if lines.size < items.size {
    lines.push(WarningLine { text: "and {items.size - lines.size} more", wraps })
  }

  lines
}
