// What a trip to a goal would come to, and sending her on it, perhaps to eat the plant there.
part trip_rules

import ./floodplain { Direction, Floodplain, Spot }
import ./forecast
import ./game { Condition, Ending, Game, deadline }
import ./plants { Plant }
import ./ways { Walk, Way }

// She'd starve or run out of time, after this many hours.
pub data Loss { ending: Ending, hours: Int }

pub type Arrival = with_energy(Int) | lost(Loss)

// Going on to the forest by way of the goal. `hours_to_spare` is negative if she'd be short.
pub data Onward { detour: Int, hours_to_spare: Int }

pub type Prospect = yields(Int) | no_room | withered

pub data Plan {
  way: Way,
  arrival: Arrival,
  onward: Onward?,            // none if she's cut off from the forest
  plant: (Plant, Prospect)?,  // the one that's growing at the goal now
}

// Why she won't go and eat. `lost` may be on the walk, or in the hour of eating.
pub type Hindrance = lost(Loss) | no_plant | withers(Plant) | wont_fit(Plant)

// Returns none if there's no way.
pub fn plan(journey: Game, goal: Spot) -> Plan? {
  claim (result is none) == (ways.find(journey.plain, journey.spot, goal) is none)
  claim if result is some(found) { found.way == ways.find(journey.plain, journey.spot, goal) }

  // The energy, or how and when she'd lose, is what the game's rules lead to.
  claim if result is some(found) {
    spec end = after_steps(journey, found.way.steps)
    match found.arrival {
      :with_energy(energy) => not end.is_lost() and energy == end.condition.energy
      :lost(lost) => tells_of(lost, journey, end)
    }
  }

  // The detour and the hours to spare go by the quickest walks to the forest.
  claim if result is some(found) and found.onward is some(rest) {
    spec by_goal = 14 * 24 - journey.hour - rest.hours_to_spare
    is_fewest_to_forest(journey.plain, found.way.to, by_goal - found.way.hours)
      and is_fewest_to_forest(journey.plain, journey.spot, by_goal - rest.detour)
  }

  claim if result is some(found) and found.onward is none {
    is_cut_off(journey.plain, found.way.to) or is_cut_off(journey.plain, journey.spot)
  }

  // Just a living plant is judged.
  claim if result is some(found) { found.plant?.0 == journey.living_plant(found.way.to) }

  way = try ways.find(journey.plain, journey.spot, goal)
  after = walked(journey, way.steps)
  arrival: Arrival = if loss(journey, after) is some(lost) {
    :lost(lost)
  } else {
    :with_energy(after.energy)
  }

  plant = journey.plant_at(way.to).map(plant => (plant, prospect(journey, way, plant)))
  Plan { way, arrival, onward: onward(journey, way), plant }
}

fn onward(journey: Game, way: Way) -> Onward? {
  hours = way.hours + try hours_to_forest(journey.plain, way.to)
  direct = try hours_to_forest(journey.plain, journey.spot)
  Onward { detour: hours - direct, hours_to_spare: deadline - journey.hour - hours }
}

fn hours_to_forest(plain: Floodplain, from: Spot) -> Int? {
  claim if result is some(hours) { is_fewest_to_forest(plain, from, hours) }
  claim if result is none { is_cut_off(plain, from) }

  ways.find(plain, from, ways.forest)?.hours
}

// The walk doesn't change what the plant yields, since the food ahead wears her stones just as
// much either way.
fn prospect(journey: Game, way: Way, plant: Plant) -> Prospect {
  if way.to.x < game.dry_columns_at(journey.hour + way.hours) { return :withered }
  due = forecast.of_plant(journey.stomach, plant) else return :no_room
  :yields(due.meal.energy())
}

// Takes all of the steps, or fails with the Loss that they'd lead to and takes none.
pub fn go(edit journey: Game, steps: [Direction]) {
  // It's refused just if those steps by hand would lose, and then costs her nothing.
  spec by_hand = after_steps(old journey, steps)
  claim fails == by_hand.is_lost()
  claim if fails { identical(journey, old journey) }

  // She ends up as she would by hand, and the land is as it was.
  claim if succeeds {
    progress_of(journey) == by_hand and journey.plain == old journey.plain
  }

  // Whatever those rules say, it never loses the journey.
  claim if succeeds { journey.ending() is none | some(:crossed) }

  after = walked(journey, steps)
  if loss(journey, after) is some(lost) { fail lost }
  journey = after
}

// Takes all of the steps and eats the plant where they end, which it returns. Otherwise it fails
// with a Hindrance, and she does none of it.
pub fn go_and_eat(edit journey: Game, steps: [Direction]) -> Plant {
  spec arrival = after_steps(old journey, steps)
  spec chosen = (old journey).living_plant(arrival.spot)

  // It's refused just when the rules say, and then costs her nothing.
  claim fails == not can_go_and_eat(old journey, arrival)
  claim if fails { identical(journey, old journey) }

  // She ends up as she would by hand, and that plant is all that's gone from the land.
  claim if succeeds {
    chosen == result and progress_of(journey) == arrival.after_eating(result)
  }

  claim if succeeds {
    lacks_only_plant(old journey.plain, journey.plain, arrival.spot)
  }

  // Whatever those rules say, her journey goes on.
  claim if succeeds { journey.ending() is none }

  var after = walked(journey, steps)
  if loss(journey, after) is some(lost) { fail Hindrance.lost(lost) }
  plant = journey.plant_at(after.spot) else fail Hindrance.no_plant
  if after.plant_at(after.spot) is none { fail Hindrance.withers(plant) }
  if plant.room > after.stomach.free_room() { fail Hindrance.wont_fit(plant) }

  after.act(:eat) catch _ {
    panic("it's alive and fits, and no plant grows in the forest")
  }

  if loss(journey, after) is some(lost) { fail Hindrance.lost(lost) }
  journey = after
  plant
}

// The journey as these steps would leave it. It may end before the last of them.
fn walked(take journey: Game, steps: [Direction]) -> Game {
  claim progress_of(result) == after_steps(old journey, steps) and result.plain == old journey.plain

  for done, step in steps {
    // Each step that she takes is one by the game's rules.
    invariant progress_of(journey) == after_steps(old journey, steps[..done])

    if journey.ending() is not none { continue }
    journey.act(:walk(step)) catch _ { panic("a way is open to her") }
  }

  journey
}

fn loss(before: Game, after: Game) -> Loss? {
  ending = try after.ending()
  if ending is :crossed { none } else { Loss { ending, hours: after.hour - before.hour } }
}
