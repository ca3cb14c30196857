import random
import ./floodplain { Floodplain, Ground, start }
import ./game { midway }
import ./gut { Gut }
import ./stones { Stone }

fn plan_for(journey: Game, goal: Spot) -> Plan { plan(journey, goal) else panic("there's a way") }

// She has 590 energy and two quartzes, and a fern leaves her gut in the next hour.
pub fn nearly_full() -> Game {
  var stomach = Gut.new()
  for _ in 0..2 {
    expect stomach.swallow_stone(Stone { rock: :quartz, edge: 1000 })
  }

  expect stomach.swallow_plant(:fern)
  for _ in 0..5 { expect stomach.churn() is none }
  midway(Floodplain.new(), start, 590, 300, stomach)
}

// Her third step east would be into the forest.
pub fn nearly_there(energy: Int, hours_left: Int) -> Game {
  midway(Floodplain.new(), Spot { x: 133, y: 20 }, energy, hours_left, Gut.new())
}

test "her limit of 600 applies in the hour that a meal leaves" {
  var journey = nearly_full()
  trip = plan_for(journey, Spot { x: 5, y: 20 })
  go(edit journey, trip.way.steps)
  expect trip.arrival == :with_energy(586) and journey.energy == 586
}

test "a step into the forest wins with her last hour and energy, but no other arrival does" {
  expect plan_for(nearly_there(15, 3), ways.forest).arrival == :with_energy(0)
  (energy, hours_left, ending) =
    each((10, 3, Ending.starved), (100, 2, Ending.too_late), (10, 2, Ending.starved))
  trip = plan_for(nearly_there(energy, hours_left), each(ways.forest, Spot { x: 135, y: 20 }))
  expect trip.arrival == :lost(Loss { ending, hours: 2 })
  expect trip.onward == Onward { detour: 0, hours_to_spare: hours_left - 3 }
}

test "she can be lost in the first of two hours in the mud" {
  var land = Floodplain.new()
  land.tile(Spot { x: 3, y: 20 }).ground = :mud
  trip = plan_for(midway(land, start, 5, 100, Gut.new()), Spot { x: 3, y: 20 })
  expect trip.way.hours == 2 and trip.arrival == :lost(Loss { ending: :starved, hours: 1 })
}

test "a detour counts the way there and back" {
  journey = Game.new(Floodplain.new())
  expect plan_for(journey, Spot { x: 0, y: 23 }).onward == Onward { detour: 7, hours_to_spare: 195 }
  expect plan_for(journey, start).onward == Onward { detour: 0, hours_to_spare: 202 }
}

test "a plant withers by the hours of the whole walk, even if she wouldn't last it" {
  var land = Floodplain.new()
  land.tile(Spot { x: 2, y: 30 }).plant = :fern
  (hour, prospect) = each((59, Prospect.yields(15)), (60, Prospect.withered))
  journey = midway(land, start, each(5, 400), 336 - hour, Gut.new())
  expect plan_for(journey, Spot { x: 2, y: 30 }).plant == (Plant.fern, prospect)
}

type Mouthful = stone(Stone) | plant(Plant)

// She's within 12 steps of the forest on broken ground, late enough for the drought to matter.
fn in_a_fix(seed: Int, swallowed: [Mouthful]) -> Game {
  var rng = random.new(seed), land = Floodplain.new(), stomach = Gut.new()
  for spot in floodplain.all_spots() {
    if spot.x >= 136 { continue }
    is_near = spot.x >= 120 and spot.y < 10
    land.tile(spot).ground = if is_near { Ground.all[rng.below(6)] } else { :thicket }
    land.tile(spot).plant = Plant.all.get(rng.below(8))
  }

  for mouthful in swallowed {
    _ = match mouthful {
      :stone(stone) => stomach.swallow_stone(stone)
      :plant(plant) => stomach.swallow_plant(plant)
    }
  }

  energy = if rng.chance(0.5) { rng.between(1, 100) } else { rng.between(500, 600) }
  midway(land, Spot { x: 124 + rng.below(12), y: 5 }, energy, rng.between(1, 50), stomach)
}

test "a plan comes true, and a trip is just its steps" (seed: u32, swallowed: List<Mouthful>) {
  before = in_a_fix(seed, swallowed)
  trip = plan(before, Spot { x: 122 + Int(seed) % 16, y: Int(seed) / 16 % 10 }) else return
  var by_hand = copy before, sent = copy before
  for step in trip.way.steps {
    if by_hand.ending() is none { by_hand.act(:walk(step)) }
  }

  hours = by_hand.hour - before.hour
  if by_hand.ending() is some(ending) and ending != :crossed {
    expect trip.arrival == :lost(Loss { ending, hours })
    expect go(edit sent, trip.way.steps) fails Loss { .. }
    expect sent == before
    return
  }

  go(edit sent, trip.way.steps)
  expect sent == by_hand and sent.spot == trip.way.to
  expect trip.way.hours == hours and trip.arrival == :with_energy(sent.energy)
  expect trip.plant?.0 == before.plant_at(sent.spot)
  (plant, prospect) = trip.plant else return
  expect (prospect is :withered) == (sent.plant_at(sent.spot) is none)
  if prospect is not :withered { expect prospect == prospect_of(sent.stomach, plant) }
}

// What her gut really makes of the plant, if she eats it as soon as it fits.
fn prospect_of(take stomach: Gut, plant: Plant) -> Prospect {
  while not stomach.swallow_plant(plant) {
    if stomach.foods().is_empty() { return :no_room }
    _ = stomach.churn()
  }

  loop {
    if stomach.churn() is some(meal) and stomach.foods().is_empty() {
      return :yields(meal.energy())
    }
  }
}
