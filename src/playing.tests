// Types keys and reads the screen, for the tests. A Session runs the view with no terminal.
import extra/term_ui as ui
import ./app { App }
import ./fixtures { sample_app }
import ./view

pub const standard = (80, 24)

pub const up = "\x1b[A"
pub const down = "\x1b[B"
pub const right = "\x1b[C"
pub const left = "\x1b[D"
pub const page_up = "\x1b[5~"
pub const page_down = "\x1b[6~"
pub const escape = "\x1b"
pub const quit = "\x11"

pub fn render(edit session: ui.Session, edit state: App) -> Text {
  session.render((edit provider) => with ui.View = edit provider { view.show(edit state) }).text()
}

// Returns the screen after each group of keys is typed.
pub fn screen_of(take start: App, groups: [Str], size: (Int, Int) = standard) -> Text {
  var state = start, session = ui.Session.new(size)
  var screen = render(edit session, edit state)
  for keys in groups {
    session.send_keys(keys)
    screen = render(edit session, edit state)
  }

  screen
}

// The same, from the sample.
pub fn screen_after(groups: [Str], size: (Int, Int) = standard) -> Text {
  screen_of(sample_app(), groups, size)
}

// Whether one line has these words, however they're spaced.
pub fn has_words(screen: Str, words: Str) -> Bool {
  screen.lines().any(line => line.words().list().join(" ").contains(words))
}
