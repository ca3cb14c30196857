// Lays out the screen, and passes keys to the App.
import extra/term_ui as ui
import extra/tui { Run }
import ./app { App, Mode }
import ./dialogs
import ./game { Game, days, deadline, hours_per_day, max_energy }
import ./gut_view
import ./looks { faint, plain, strong }
import ./map_view
import ./overview
import ./report_view
import ./strip
import ./words

// This runs again after every key, so it changes the state only inside the handler.
pub fn show(edit state: App) {
  ui.intercept_keys(event => {
    :key(key, :plain) = event else return false
    state.press(key)
    if state.has_quit { ui.quit() }
    true
  })

  ui.styled_text(status(state.journey), wraps: false)
  if state.shows_whole_map() {
    ui.canvas((edit frame) => overview.draw(edit frame, state))
  } else {
    surroundings(state)
  }

  report_view.show(state)
  ui.styled_text(key_line(state.mode), wraps: false)
  match state.mode {
    :help => dialogs.help(state.seed)
    :confirming_quit => dialogs.confirm_quit()
    :ended(how) => dialogs.ending(state.journey, how, state.seed)
    :roaming | :overview | :inspecting(_) | :planning(_, _) => {}
    :choosing_stone(_) | :choosing_from_pile(_) => {}
  }
}

fn surroundings(state: App) {
  ui.canvas(height: :fixed(1), (edit frame) => strip.draw(edit frame, state.journey))
  ui.row(height: :fill, () => {
    ui.canvas((edit frame) => map_view.draw(edit frame, state))
    gut_view.show(state.journey, if state.mode is :choosing_stone(at) { at } else { none })
  })
}

fn status(journey: Game) -> List<Run> {
  day = min(journey.hour / hours_per_day + 1, days)
  color = if journey.energy < 100 {
    looks.red
  } else if journey.energy < 200 {
    looks.yellow
  } else {
    looks.green
  }

  [strong(" Day {day}/{days}"), plain("   Energy ")]
    + looks.gauge(journey.energy, max_energy, 15, color)
    + [
      strong(" {journey.energy}".pad_end(7)),
      plain("{words.steps_to_forest(journey.spot)} to go"),
      faint(" · "),
      plain("{words.hours(deadline - journey.hour)} left"),
    ]
}

fn key_line(mode: Mode) -> List<Run> {
  keys: List<(Str, Str)> = match mode {
    :roaming => [
      ("←↑↓→", "walk"),
      ("e", "eat"),
      ("g", "gulp"),
      ("c", "cough"),
      ("i", "inspect"),
      ("m", "map"),
      ("space", "rest"),
      ("?", "help"),
      ("q", "quit"),
    ]
    :help => [("any key", "play"), ("q", "quit")]
    :confirming_quit => [("q", "quit"), ("any other key", "keep going")]
    :ended(_) => [("n", "next floodplain"), ("r", "this one again"), ("q", "quit")]
    :overview => [
      ("\"", "plants"),
      ("o", "mudstone"),
      ("●", "sandstone"),
      ("◆ ■", "gravel bars"),
      ("t", "trip"),
      ("other keys", "back"),
    ]
    :inspecting(_) => [
      ("i", "next plant or stone"),
      ("←↑↓→", "look around"),
      ("e", "go and eat"),
      ("t", "plan a trip"),
      ("esc", "back"),
    ]
    :planning(_, _) => [
      ("←↑↓→", "move"),
      ("i", "nearby"),
      ("t", "next bar"),
      ("m", "map"),
      ("enter", "go"),
      ("esc", "keep goal"),
      ("x", "no goal"),
    ]
    :choosing_stone(_) => [("↑↓", "choose a stone"), ("c", "cough it up"), ("esc", "keep them all")]
    :choosing_from_pile(_) => [
      ("↑↓", "choose a stone"),
      ("g", "gulp it down"),
      ("esc", "leave them all"),
    ]
  }

  keys.flat_map(((key, meaning)) => [strong(" {key}"), faint(" {meaning} ")])
}
