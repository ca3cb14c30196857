// Helpers for tests that press keys and read the screen, colors and all. setups.tests has the
// stones, guts and journeys that they start from.
import extra/term_ui as ui
import extra/tui { Frame }
import ./app { App, Seed }
import ./floodplain { Spot }
import ./game { Game }
import ./setups { picnic }
import ./view

pub const esc = "\x1b"

pub fn rests(count: Int) -> Text { " ".repeat(count) }

// A Session runs the view with no terminal.
pub fn frame_after(edit state: App, keys: Str, size: (Int, Int) = (80, 24)) -> Frame {
  var session = ui.Session.new(size)
  session.send_keys(keys, uses_alt: false)
  session.render((edit provider) => with ui.View = edit provider { view.show(edit state) })
}

// Types the keys, and expects each text on the screen, with nothing cut short.
pub fn sees(edit state: App, keys: Str, texts: [Str]) {
  screen = frame_after(edit state, keys).text()
  expect not screen.contains("…")
  for text in texts { expect screen.contains(text) }
}

// The game after these keys are typed at the start of a floodplain.
pub fn after(keys: Str, seed: Seed = 42) -> App {
  var state = App.new(seed)
  _ = frame_after(edit state, keys)
  state
}

// The text on the screen after these keys are typed at the picnic.
pub fn picnic_after(keys: Str) -> Text {
  var state = picnic()
  frame_after(edit state, keys).text()
}

// She's roaming on this journey, with no goal and no news.
pub fn playing(journey: Game, seed: Seed = 1) -> App { app.from_fields(seed, journey) }

// Compares all but the news, which tells of a trip in its own way.
pub fn is_alike(one: App, other: App) -> Bool { app.without_news(one) == app.without_news(other) }

// Starts inspecting, and moves the cursor to the spot.
pub fn look_at(edit state: App, spot: Spot) {
  state.press(:char('i'))
  while state.focus().x != spot.x {
    state.press(if state.focus().x < spot.x { :right } else { :left })
  }

  while state.focus().y != spot.y {
    state.press(if state.focus().y < spot.y { :down } else { :up })
  }
}
