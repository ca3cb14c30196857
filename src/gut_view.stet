// Draws her gut, with a row for each unit of room and the oldest item at the top.
import extra/term_ui as ui
import extra/tui { Run }
import ./forecast { Forecast }
import ./game { Game }
import ./gut { Food, capacity }
import ./looks { colored, faint, plain, strong }
import ./stones { Stone, fresh_edge }

const panel_width = 32

// `chosen` is the place in the queue of a stone to highlight.
pub fn show(journey: Game, chosen: Int?) {
  stomach = journey.stomach
  ui.panel("Gut {capacity - stomach.free_room()}/{capacity}", width: :fixed(panel_width), () => {
    ui.styled_text(
      [
        plain(" Grind "),
        strong("{stomach.grind()}"),
        plain("   Walking "),
        strong("-{journey.walking_cost()}"),
        plain("/hour"),
      ],
      wraps: false,
    )
    for row in rows(journey, chosen) { ui.styled_text(row, wraps: false) }
  })
}

fn rows(journey: Game, chosen: Int?) -> List<List<Run>> {
  meals = forecast.of_queue(journey.stomach)
  var drawn = List<List<Run>>(), foods_ahead = 0
  for at, item in journey.stomach.queue {
    var row = match item {
      :stone(stone) => stone_row(stone)
      :food(food) => {
        foods_ahead += 1
        food_row(food, meals[foods_ahead - 1])
      }
    }

    // A large item's symbol is repeated on each row that it fills.
    filler = [plain(" "), row[0]]
    is_chosen = chosen == at
    row[1].style.reverse = is_chosen  // This is its name.

    drawn.push([strong(if is_chosen { ">" } else { " " })] + row)
    for _ in 1..item.room() { drawn.push(filler) }
  }

  drawn + List.filled(journey.stomach.free_room(), [faint(" ·")])
}

fn stone_row(stone: Stone) -> List<Run> {
  color = looks.rock_color(stone.rock)
  [colored(looks.rock_symbol(stone.rock), color), colored(" {stone.rock.name}".pad_end(11), color)]
    + looks.gauge(stone.edge, fresh_edge, 6, color)
    + [if stone.edge == 0 { colored(" smooth", looks.red) } else { plain(" grind {stone.bite()}") }]
}

fn food_row(food: Food, due: Forecast) -> List<Run> {
  color = looks.verdict_color(forecast.verdict(due.meal))
  [
    colored(looks.plant_symbol(food.plant), color),
    colored(" {food.plant.title}".pad_end(11), color),
    plain("+{due.meal.energy()} in {due.hours}h"),
  ]
}
