// Keys to type into the view, and ways to read what it draws.
import extra/term_ui as ui
import extra/tui { Frame }
import ./app { App }
import ./helpers { gaugings_in, sample_csv }
import ./rating { Rating }
import ./view

pub const up = "\x1b[A"
pub const down = "\x1b[B"
pub const page_up = "\x1b[5~"
pub const page_down = "\x1b[6~"
pub const enter = "\r"
pub const tab = "\t"
pub const escape = "\x1b"
pub const delete = "\x1b[3~"
pub const ctrl_c = "\x03"
pub const ctrl_d = "\x04"
pub const ctrl_g = "\x07"
pub const ctrl_o = "\x0f"
pub const ctrl_q = "\x11"
pub const ctrl_t = "\x14"
pub const ctrl_u = "\x15"

pub const toggle_2024 = "2024{ctrl_t}"

// This also clears the search. Type it as a group of its own, or its Escape would be read as Alt.
pub const select_2024 = toggle_2024 + escape

pub fn shift_keys(date: Str, millimetres: Str) -> Text {
  "{ctrl_d}{date}{enter}{millimetres}{enter}"
}

pub fn break_keys(stage: Str) -> Text { "{ctrl_g}{stage}{enter}" }

pub fn render(edit session: ui.Session, edit app: App) -> Frame {
  session.render((edit provider) => with ui.View = edit provider { view.show(edit app) })
}

// Opens this CSV file at 80 by 24, with nothing selected, and returns the screen after each group
// of keys has been typed in turn.
pub fn frame_after(groups: [Str], csv: Str = sample_csv) -> Frame {
  var app = App.new(Rating.new(gaugings_in(csv))), session = ui.Session.new((80, 24))
  for keys in groups {
    _ = render(edit session, edit app)
    session.send_keys(keys)
  }

  render(edit session, edit app)
}

pub fn screen_after(groups: [Str], csv: Str = sample_csv) -> Text {
  frame_after(groups, csv).text()
}

pub fn highlighted_after(groups: [Str]) -> Text {
  squeezed(ui.highlighted_text(frame_after(groups)))
}

// Leaves one space between words, so that tests don't depend on the columns' widths.
pub fn squeezed(line: Str) -> Text { line.words().map(word => Text(word)).join(" ") }

// Returns the table's rows, without the scrollbar.
pub fn rows_of(frame: Frame) -> List<Text> {
  frame.text()
    .lines()
    .filter(line => line.starts_with("["))
    .map(line => squeezed(line.trim_suffix("┃")))
}

// Returns the lines inside the box at the top.
pub fn box_of(frame: Frame) -> List<Text> {
  lines = frame.text().lines().map(line => Text(line))
  end = lines.find_where(line => line.starts_with("╰")) else panic("there's no box")
  lines[1..end].map(line => squeezed(line.replace("│", "")))
}
