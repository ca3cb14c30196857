// What a trip to a goal would come to, and sending her on it.
import ./floodplain { Direction, Spot }
import ./forecast
import ./game { Ending, Game, deadline }
import ./plants { Plant }
import ./ways { Way }

// She'd starve or run out of time, after this many hours.
pub data Loss { ending: Ending, hours: Int }

pub type Arrival = with_energy(Int) | lost(Loss)

// Going on to the forest by way of the goal. `hours_to_spare` is negative if she'd be short.
pub data Onward { detour: Int, hours_to_spare: Int }

pub type Prospect = yields(Int) | no_room | withered

pub data Plan {
  way: Way,
  arrival: Arrival,
  onward: Onward?,            // none if she's cut off from the forest
  plant: (Plant, Prospect)?,  // the one that's growing at the goal now
}

// Returns none if there's no way.
pub fn plan(journey: Game, goal: Spot) -> Plan? {
  way = try ways.find(journey.plain, journey.spot, goal)
  after = walked(journey, way.steps)
  arrival: Arrival = if loss(journey, after) is some(lost) {
    :lost(lost)
  } else {
    :with_energy(after.energy)
  }

  plant = journey.plant_at(way.to).map(plant => (plant, prospect(journey, way, plant)))
  Plan { way, arrival, onward: onward(journey, way), plant }
}

fn onward(journey: Game, way: Way) -> Onward? {
  hours = way.hours + (try ways.find(journey.plain, way.to, ways.forest)).hours
  direct = try ways.find(journey.plain, journey.spot, ways.forest)
  Onward { detour: hours - direct.hours, hours_to_spare: deadline - journey.hour - hours }
}

// The walk doesn't change what the plant yields, since the food ahead wears her stones just as
// much either way.
fn prospect(journey: Game, way: Way, plant: Plant) -> Prospect {
  if way.to.x < game.dry_columns_at(journey.hour + way.hours) { return :withered }
  due = forecast.of_plant(journey.stomach, plant) else return :no_room
  :yields(due.meal.energy())
}

// Takes all of the steps, or fails with the Loss that they'd lead to and takes none.
pub fn go(edit journey: Game, steps: [Direction]) {
  after = walked(journey, steps)
  if loss(journey, after) is some(lost) { fail lost }
  journey = after
}

// The journey as these steps would leave it. It may end before the last of them.
fn walked(take journey: Game, steps: [Direction]) -> Game {
  for step in steps {
    if journey.ending() is not none { break }
    journey.act(:walk(step)) catch _ { panic("a way is open to her") }
  }

  journey
}

fn loss(before: Game, after: Game) -> Loss? {
  ending = try after.ending()
  if ending is :crossed { none } else { Loss { ending, hours: after.hour - before.hour } }
}
