// Opens the viewer for the other tests, with no terminal.
import extra/term_ui as ui
import ./app { App }
import ./clock { Minute }
import ./season { Season }
import ./view

pub const up = "\x1b[A"
pub const down = "\x1b[B"
pub const right = "\x1b[C"
pub const left = "\x1b[D"
pub const home = "\x1b[H"
pub const page_up = "\x1b[5~"
pub const page_down = "\x1b[6~"

pub data Screen { season: Season, app: App, size: (Int, Int) }

pub fn Screen.new(take season: Season, size: (Int, Int) = (80, 24)) -> Screen {
  Screen { app: App.new(season), season, size }
}

// The same screen, with the cursor as near to this minute as the logs allow.
pub fn Screen.at(self, minute: Minute) -> Screen {
  var moved = self
  moved.app.window.jump_to(minute)
  moved
}

// Types these keys, and returns all that's then shown, with each run of spaces cut to one.
pub fn Screen.press(edit self, keys: Str) -> Text {
  var session = ui.Session.new(@size)
  session.send_keys(keys)
  @render(edit session).lines().map(line => line.words().list().join(" ")).join("\n")
}

// What these keys would show. The screen itself stays where it is.
pub fn Screen.after(self, keys: Str) -> Text {
  var trial = copy self
  trial.press(keys)
}

pub fn Screen.text(self) -> Text { @after("") }

pub fn Screen.lines(self) -> List<Text> { @text().lines().map(line => "{line}") }

// The rows that this key lists, once the screen is made tall enough for three to each of the logs'.
pub fn Screen.listed(self, key: Str) -> List<Text> {
  var tall = Screen {
    ..self,
    size: (@size.0, max(@size.1, 3 * @season.history.books.entries.size + 9)),
  }

  lines = tall.press(key).lines().map(line => "{line}")
  if tall.app.page is :chart { [] } else { lines[2..lines.size - 1].filter(line => line != "") }
}

// Handles the events that the session has been sent, and returns the text just as it's drawn.
pub fn Screen.render(edit self, edit session: ui.Session) -> Text {
  session
    .render((edit provider) => with ui.View = edit provider { view.show(edit @app, @season) })
    .text()
}
