// What she can tell about a spot: above all, whether her stones can handle the plant there.
import extra/tui { Run }
import ./floodplain { Spot }
import ./forecast { Verdict }
import ./game { Game }
import ./gut { Gut }
import ./looks { colored, faint, plain }
import ./plants { Plant }
import ./stones { Rock, Stone }
import ./words

// `i` goes through the things that are within this many steps of her. The arrows look farther.
const sight_steps = 12

// She's still pointed to a gravel bar when she's this many columns past it, since turning back
// would cost her little.
const bar_leeway = 6

pub data Report { title: Text, finding: Run, detail: Run }

pub fn report(journey: Game, spot: Spot) -> Report {
  // Every living plant is judged by her present gut, and nothing is promised of a withered one.
  claim if journey.living_plant(spot) is some(plant) {
    result.finding == plant_finding(journey.stomach, plant)
  }

  claim if journey.living_plant(spot) is none { plant_finding never called }

  place = if spot == journey.spot { "at her feet" } else { words.bearing(journey.spot, spot) }
  stone = journey.best_stone_at(spot)
  if journey.plant_at(spot) is some(plant) {
    beside = if stone is some(hidden) { " and {words.stone_name(hidden)}" } else { "" }
    return Report {
      title: "{plant.title}{beside}, {place}",
      finding: plant_finding(journey.stomach, plant),
      detail: faint(
        "Needs grind {plant.toughness} for {plant.hours} hours. {room_note(journey.stomach, plant.room)} {grit_note(plant.grit)}"
      ),
    }
  }

  if stone is some(found) { return stone_report(journey.stomach, found, place) }

  ground = journey.plain.tile(spot).ground
  going = if ground.hours is some(hours) {
    "A step takes {words.hours(hours)}."
  } else {
    "She can't get through."
  }

  drought = if spot.x < journey.dry_columns() {
    " The drought has withered every plant here."
  } else {
    ""
  }

  Report {
    title: "{ground.title}, {place}",
    finding: plain("{going}{drought}"),
    detail: faint(bar_note(journey)),
  }
}

// The stone at this place in the pile at her feet.
pub fn pile_report(journey: Game, at: Int) -> Report {
  pile = journey.plain.tile(journey.spot).stones
  stone_report(journey.stomach, pile[at], "{at + 1} of {pile.size} at her feet")
}

fn stone_report(stomach: Gut, stone: Stone, place: Str) -> Report {
  Report {
    title: "{words.stone_name(stone)}, {place}",
    finding: stone_finding(stone),
    detail: faint("{room_note(stomach, stone.rock.room)} {rock_note(stone.rock)}"),
  }
}

table verdict_words(verdict: Verdict) -> Str {
  :fully  => "She can handle it"
  :mostly => "Her stones can nearly handle it"
  :poorly => "Too tough for her stones"
  :barely => "Far too tough for her"
}

fn plant_finding(stomach: Gut, plant: Plant) -> Run {
  // The verdict, the energy and the hours are those that the rules of digestion give.
  spec contents = stomach.contents()
  spec meal = contents.meal_from(plant)
  spec hours = contents.hours_for(contents.foods.size) + plant.hours
  claim result.text
    == if plant.room > contents.food_room() {
      "Her stones leave no room for it."
    } else {
      "{verdict_words(forecast.verdict_due(meal))}: {meal.energy()} of its {plant.energy} energy, in {hours} hours."
    }

  due = forecast.of_plant(stomach, plant)
    else return colored("Her stones leave no room for it.", looks.red)
  verdict = forecast.verdict(due.meal)
  colored(
    "{verdict_words(verdict)}: {due.meal.energy()} of its {plant.energy} energy, in {due.hours} hours.",
    looks.verdict_color(verdict),
  )
}

fn stone_finding(stone: Stone) -> Run {
  colored(
    "Adds {stone.bite()} to her grind, and {stone.rock.weight} to the cost of each hour's walk.",
    looks.rock_color(stone.rock),
  )
}

fn room_note(stomach: Gut, room: Int) -> Text {
  if room <= stomach.free_room() {
    "Takes {room} room."
  } else {
    "Takes {room} room (she has {stomach.free_room()})."
  }
}

table grit_note(grit: Int) -> Str {
  0    => "Doesn't wear stones."
  1    => "Gentle on stones."
  2    => "Wears stones."
  else => "Hard on stones."
}

table rock_note(rock: Rock) -> Str {
  :mudstone  => "It wears smooth in a few meals."
  :sandstone => "It wears quickly."
  :quartz    => "It keeps its edge for a long time."
  :granite   => "It's heavy, but it lasts the longest."
}

// The first gravel bar that she hasn't left well behind.
pub fn next_bar(journey: Game) -> (Rock, Spot)? {
  for stream in journey.plain.streams {
    if stream.bar is some(bar) and bar.x + bar_leeway >= journey.spot.x {
      return (stream.rock, bar)
    }
  }

  none
}

fn bar_note(journey: Game) -> Text {
  (rock, bar) = next_bar(journey) else return "There are no more gravel bars ahead."
  "Gravel bar with {rock.name}: {words.bearing(journey.spot, bar)}."
}

// The plants and stones around her, nearest first.
pub fn sights(journey: Game) -> List<Spot> {
  floodplain.all_spots()
    .filter(
      spot => spot.distance(journey.spot) <= sight_steps
        and (journey.plant_at(spot) is not none or journey.best_stone_at(spot) is not none)
    )
    .sorted_by(spot => (spot.distance(journey.spot), -spot.x))
}
