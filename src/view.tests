// A Session runs the view with no terminal.
import extra/tui { Frame }
import ./helpers { sample_gaugings }

const down = "\x1b[B"

// Returns the screen after each group of keys has been typed in turn.
fn frame_after(groups: [Str]) -> Frame {
  var app = App.new(sample_gaugings()), session = ui.Session.new((80, 24))
  for keys in groups {
    _ = render(edit session, edit app)
    session.send_keys(keys)
  }

  render(edit session, edit app)
}

fn render(edit session: ui.Session, edit app: App) -> Frame {
  session.render((edit provider) => with ui.View = edit provider { show(edit app) })
}

// Leaves one space between words, so that tests don't depend on the columns' widths.
fn squeezed(line: Str) -> Text { line.words().map(word => Text(word)).join(" ") }

fn highlighted_after(groups: [Str]) -> Text { squeezed(ui.highlighted_text(frame_after(groups))) }

test "a row shows a gauging, and the arrows move through them" {
  expect highlighted_after([]) == "2024-01-15 Mill Bridge Reid 0.700 2.500"
  expect highlighted_after([down]) == "2024-05-20 Cableway Okafor 1.200 10.000"
}
