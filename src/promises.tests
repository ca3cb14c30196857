// What the screen promises about food, set beside what happens when her gut is really churned.
// Nothing here calls the forecast.
import extra/tui { Color, Frame }
import ./app { App }
import ./floodplain { Floodplain, Spot, start }
import ./gut { Gut }
import ./looks
import ./plants { Plant }
import ./screens { frame_after, rests }
import ./setups { Morsel, granite, quartz, sandstone }

// The color of the first place where the screen shows this text.
fn color_of(frame: Frame, text: Str) -> Color? {
  frame.runs().flat_map(row => row).first_where(run => run.text.contains(text))?.style.color
}

data Outcome { plant: Plant, energy: Int, hours: Int }

// Each meal that leaves her gut, if she eats `next` as soon as it fits and nothing else.
fn outcomes(take stomach: Gut, take next: Plant?) -> List<Outcome> {
  var meals = List<Outcome>()
  for hours in 1..=60 {
    if next is some(plant) and stomach.swallow_plant(plant) { next = none }
    if stomach.churn() is some(meal) {
      meals.push(Outcome { plant: meal.plant, energy: meal.energy(), hours })
    }
  }

  meals
}

// Returns none if the plant never fits.
fn outcome_of(stomach: Gut, plant: Plant) -> Outcome? {
  outcomes(stomach, plant).get(stomach.foods().size)
}

fn Outcome.judgment(self) -> (Str, Color) {
  if @energy == @plant.energy { return ("She can handle it", looks.green) }
  if 100 * @energy >= 70 * @plant.energy {
    return ("Her stones can nearly handle it", looks.yellow)
  }

  if 100 * @energy >= 35 * @plant.energy { return ("Too tough for her stones", looks.orange) }
  ("Far too tough for her", looks.red)
}

// At each stop she has gulped a stone or eaten a plant, if it fit. One of each plant grows in a row
// to her north, the first of them right above her.
fn after_stops(stops: [Morsel]) -> App {
  var land = Floodplain.new(), keys = ""
  for at, stop in stops {
    edit tile = land.tile(Spot { ..start, x: start.x + at })
    match stop {
      :stone(stone) => tile.stones.push(stone)
      :plant(plant) => tile.plant = plant
    }

    keys.add("ged")
  }

  for at, plant in Plant.all {
    land.tile(Spot { x: start.x + stops.size + at, y: start.y - 1 }).plant = plant
  }

  var state = App.on(land, 1)
  _ = frame_after(edit state, keys)
  state
}

fn check_gut_rows(take state: App) {
  frame = frame_after(edit state, "")
  meal_rows =
    frame.runs().filter(row => row.any(run => run.text.contains(" in ") and run.text.contains("+")))
  meals = outcomes(state.journey.stomach, none)
  expect meal_rows.size == meals.size
  for at, meal in meals {
    text = meal_rows[at].map(run => run.text).join("")
    expect text.contains("{meal.plant.title.pad_end(10)}+{meal.energy} in {meal.hours}h ")
    name = meal_rows[at].last_where(run => run.text.contains(meal.plant.title))
    expect name?.style.color == meal.judgment().1
  }
}

fn check_map_colors(take state: App) {
  frame = frame_after(edit state, "")
  row = frame.runs().first_where(row => row.any(run => run.text.contains("**") and run.style.bold))
    else panic("the cycad is in sight")
  for plant in Plant.all {
    color = row.first_where(run => run.text.contains(looks.plant_symbol(plant)))?.style.color
    outcome = outcome_of(state.journey.stomach, plant)
    expect color == if outcome is some(meal) { meal.judgment().1 } else { looks.red }
  }
}

fn check_inspecting(take state: App) {
  // The cursor goes to the first plant of the row, wherever it starts.
  _ = frame_after(edit state, "i")
  while state.focus().x < state.journey.spot.x { _ = frame_after(edit state, "d") }
  while state.focus().y >= start.y { _ = frame_after(edit state, "w") }

  for plant in Plant.all {
    frame = frame_after(edit state, "")
    (finding, color) = match outcome_of(state.journey.stomach, plant) {
      some(meal) => (
        "{meal.judgment().0}: {meal.energy} of its {plant.energy} energy, in {meal.hours} hours.",
        meal.judgment().1,
      )
      none => ("Her stones leave no room for it.", looks.red)
    }

    expect color_of(frame, finding) == color
    expect frame.text()
      .contains("Needs grind {plant.toughness} for {plant.hours} hours. Takes {plant.room} room")
    expect frame.text().contains("(she has") == (plant.room > state.journey.stomach.free_room())
    _ = frame_after(edit state, "d")
  }
}

fn check_promises(state: App) {
  check_gut_rows(state)
  check_map_colors(state)
  check_inspecting(state)
}

test "the gut's rows, the map's colors and inspecting all come true" (stops: List<Morsel>) {
  check_promises(after_stops(stops.first_items(12)))
}

test "the screen's promises come true of several meals, with stones that suit only some plants" {
  state =
    after_stops([:stone(quartz), :plant(:cycad), :stone(sandstone), :plant(:fern), :plant(:moss)])
  stomach = state.journey.stomach
  expect stomach.foods().size == 3
  meals = Plant.all.filter_map(plant => outcome_of(stomach, plant))
  for color in [looks.green, looks.yellow, looks.orange, looks.red] {
    expect meals.any(meal => meal.judgment().1 == color)
  }

  check_promises(state)
}

test "nothing is promised of a plant that her stones leave no room for" {
  state = after_stops([:stone(granite); 5])
  expect outcome_of(state.journey.stomach, :cycad) is none
  check_promises(state)
}

test "a plant is shown and promised until the hour that it withers, and not after" {
  var land = Floodplain.new()
  land.tile(Spot { ..start, y: start.y - 1 }).plant = :fern
  var state = App.on(land, 1)
  expect frame_after(edit state, "{rests(69)}i").text().contains("15 of its 120 energy")
  expect frame_after(edit state, "x").text().contains("ψψ")
  expect frame_after(edit state, "m").text().count("\"") == 2  // One is in the legend.

  expect not frame_after(edit state, "x ").text().contains("ψψ")
  expect frame_after(edit state, "m").text().count("\"") == 1
  expect frame_after(edit state, "xi").text().contains("meadow, at her feet")
  screen = frame_after(edit state, "w").text()
  expect screen.contains("meadow, 1 north") and not screen.contains("of its")
  expect screen.contains("The drought has withered every plant here.")
  expect frame_after(edit state, "xwe").text().contains("There's nothing to eat here.")
}
