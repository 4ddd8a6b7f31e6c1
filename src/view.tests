// A Session runs the view with no terminal.
import ./fixtures { sample_flows, sample_network }

fn sample_app() -> App {
  net = sample_network()
  App.new(net, sample_flows(net))
}

fn render(edit session: ui.Session, edit state: App) -> Text {
  session.render((edit provider) => with ui.View = edit provider { show(edit state) }).text()
}

// Returns the screen after each group of keys is typed.
fn screen_after(groups: [Str], size: (Int, Int) = (80, 50)) -> Text {
  var state = sample_app(), session = ui.Session.new(size)
  var screen = render(edit session, edit state)
  for keys in groups {
    session.send_keys(keys)
    screen = render(edit session, edit state)
  }

  screen
}

// Whether one line has these words, however they're spaced.
fn has_words(screen: Str, words: Str) -> Bool {
  screen.lines().any(line => line.words().list().join(" ").contains(words))
}

test "it opens on the last day at the largest gauge, with the diagram around it" {
  screen = screen_after([])
  expect has_words(screen, "2026-03-07 · Alder River basin")
  expect has_words(screen, "> ● 1060 Alder at Kingsmill 14.470 0.350")
  expect has_words(screen, "● 1050 Alder at Longmead 14.120 4.730 counted")
  expect has_words(screen, "│ ● 2030 Birch at Eastwick no reading")
  expect has_words(screen, "│ ├─▸ Tarn Beck (ungauged)")
}

test "a screen of any size can be drawn" (columns: u8, rows: u8) {
  _ = screen_after([], (Int(columns), Int(rows)))
}
