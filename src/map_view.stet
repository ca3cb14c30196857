// Draws the land around her.
import extra/tui { Color, Frame, Run, Style }
import ./app { App }
import ./floodplain { Spot, height, spot_at, width }
import ./forecast
import ./game { Game }
import ./looks
import ./marks { Mark }
import ./plants { Plant }

// Shows as much as fits. The focus is left of the middle, since most of what matters lies ahead.
pub fn draw(edit frame: Frame, state: App) {
  journey = state.journey
  columns = frame.columns / 2
  west = window_start(state.focus().x - columns / 3, columns, width)
  north = window_start(state.focus().y - frame.rows / 2, frame.rows, height)
  colors = Plant.all.map(plant => plant_color(journey, plant))
  marked = Map.of_pairs(marks.along(state.way()))

  for row in 0..frame.rows {
    for column in 0..columns {
      spot = spot_at(west + column, north + row) else continue
      var look = tile_look(journey, spot, colors, marked.get(spot))
      if spot == journey.spot {
        look = Run { text: if state.faces_west { "@~" } else { "~@" }, style: looks.her_style }
      }

      if state.cursor() == spot { look.style = looks.cursor_style }
      frame.put(2 * column, row, look.text, look.style)
    }
  }
}

// Keeps a window of this size from sliding past either end of the plain.
fn window_start(wanted: Int, size: Int, total: Int) -> Int { max(min(wanted, total - size), 0) }

// A plant's color says how well she could digest it, so the land reddens as her stones wear.
fn plant_color(journey: Game, plant: Plant) -> Color {
  due = forecast.of_plant(journey.stomach, plant) else return looks.red
  looks.verdict_color(forecast.verdict(due.meal))
}

fn tile_look(journey: Game, spot: Spot, plant_colors: [Color], mark: Mark?) -> Run {
  land = looks.land_look(journey.plain.tile(spot).ground, is_dry: spot.x < journey.dry_columns())
  background = land.background

  if journey.plant_at(spot) is some(plant) {
    style = Style { color: plant_colors[Int(plant)], background, bold: true }
    return marks.on_thing(Run { text: looks.plant_symbol(plant), style }, mark)
  }

  if journey.best_stone_at(spot) is some(stone) {
    style = Style { color: looks.rock_color(stone.rock), background }
    return marks.on_thing(Run { text: looks.rock_symbol(stone.rock), style }, mark)
  }

  marks.on_ground(
    Run { text: land.marks[scatter(spot) % land.marks.size], style: land.style() },
    mark,
  )
}

// A number that looks random from tile to tile, but is always the same for one spot, so the
// ground's texture doesn't flicker as the map scrolls. The primes are arbitrary, and the squares
// keep the marks from lining up in stripes.
fn scatter(spot: Spot) -> Int {
  (spot.x * spot.x * 7 + spot.y * spot.y * 13 + spot.x * spot.y * 5) % 31
}
