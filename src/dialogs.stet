// The boxes that cover the screen: how to play, the end of the journey, and whether to quit.
import extra/term_ui as ui
import extra/tui { Run }
import ./forecast
import ./game { Ending, Game, deadline }
import ./looks { colored, plain, strong }
import ./plants { Plant }
import ./stones { Rock }
import ./words

pub fn help(seed: Int) {
  ui.dialog("help", "Stones for Supper · floodplain {seed}", width: :fixed(76), () => {
    ui.column(gap: 1, padding: (1, 0), () => {
      ui.text(
        "The dry season is coming from the west. Lead a young dinosaur east to the forest within {game.days} days, and don't let her starve."
      )
      ui.text(
        "She can't chew. Her food waits in line in her gut, and the stones that she has swallowed grind the oldest. The better it's ground, the more energy it gives. But stones take room, weigh her down and wear smooth. The best lie on gravel bars, far off her way."
      )
      ui.column(legend)
      ui.styled_text([
        plain("Press "),
        strong("t"),
        plain(" to plan a trip. Enter sends her, or Esc keeps the goal (X), and then each "),
        strong("."),
        plain(" takes one step of the way (→). While inspecting or planning, "),
        strong("e"),
        plain(" sends her to eat the plant there."),
      ])
    })
  })
}

// A gap in this would make the help cover the top line, on a screen of 24 rows.
fn legend() {
  ui.row(gap: 2, () => {
    ui.column(width: :fixed(35), plant_legend)
    ui.column(width: :fill, rock_legend)
  })

  ui.styled_text([
    plain("A plant's color is how well she'd grind it: "),
    colored("fully ", looks.green),
    colored("mostly ", looks.yellow),
    colored("poorly ", looks.orange),
    colored("barely", looks.red),
  ])
}

fn plant_legend() {
  legend_row(plain("  "), "", "needs grind", "energy")
  for plant in Plant.all {
    symbol = colored(looks.plant_symbol(plant), looks.green)
    legend_row(symbol, plant.title, "{plant.toughness}", "{plant.energy}")
  }
}

fn rock_legend() {
  legend_row(plain("  "), "", "adds grind", "weight")
  for rock in Rock.all {
    symbol = colored(looks.rock_symbol(rock), looks.rock_color(rock))
    legend_row(symbol, rock.name, "{rock.bite}", "{rock.weight}")
  }
}

fn legend_row(symbol: Run, name: Str, grind: Str, other: Str) {
  columns = " {name.pad_end(10)}{grind.pad_start(11)}{other.pad_start(8)}"
  ui.styled_text([symbol, plain(columns)], wraps: false)
}

const safe_at_last: List<Text> = [
  `                         __       ▲     ▲`,
  `                        / o)     ▲▲▲   ▲▲▲`,
  `             _.-----._ / /    ▲ ▲▲▲▲▲ ▲▲▲▲▲`,
  `         _.-'  ◆ ■ ●    /    ▲▲▲▲▲▲▲▲▲▲▲▲▲▲▲`,
  `   ~--''--._  .___.  .-'    ▲▲▲▲▲ |     |`,
  `            |_|   |_|         |   |     |`,
]

pub fn ending(journey: Game, how: Ending, seed: Int) {
  short_by = words.steps_to_forest(journey.spot)
  (title, color, story) = match how {
    :crossed => (
      "She made it",
      looks.green,
      "She rattles in under the green trees with {words.hours(deadline - journey.hour)} to spare.",
    )
    :starved => ("Too hungry", looks.red, "Her legs fold under her, {short_by} from the forest.")
    :too_late => (
      "Too late",
      looks.orange,
      "The dry season takes the last of the plain, with her still {short_by} from the forest.",
    )
  }

  ui.dialog("ending", "{title} · floodplain {seed}", width: :fixed(56), () => {
    ui.column(gap: 1, padding: (2, 1), () => {
      if how is :crossed {
        ui.column(() => {
          for line in safe_at_last { ui.styled_text([colored(line, color)], wraps: false) }
        })
      }

      ui.styled_text([colored(story, color)])
      ui.text(diary(journey))
    })
  })
}

fn diary(journey: Game) -> Text {
  meals = journey.history.filter_map(event => if event is :digested(meal, _) { meal } else { none })
  gulped = journey.history.count(event => event is :gulped(_))
  coughed = journey.history.count(event => event is :coughed(_))
  stones = "She swallowed {gulped.with_noun("stone", "stones")} and coughed up {coughed}."
  if meals.is_empty() { return "{stones}\nShe never finished a meal." }

  share = 100 * meals.sum(meal => meal.energy()) / meals.sum(meal => meal.plant.energy)
  "{stones}\nFrom {meals.size.with_noun("meal", "meals")}, she got {share}% of the energy."
}

pub fn confirm_quit() {
  ui.dialog("quit", "Quit?", width: :fixed(40), () => {
    ui.column(padding: (2, 1), () => ui.text("This journey won't be saved."))
  })
}
