// The stones, guts, journeys and keys that tests in several files start from. screens.tests has the
// helpers that press keys and read the screen.
import random
import ./app { App }
import ./floodplain { Direction, Floodplain, Ground, Spot, Tile, start }
import ./game { Event, Game, deadline, max_energy }
import ./gut { Gut }
import ./plants { Plant }
import ./stones { Stone }

// These stones are fresh.
pub const sandstone = Stone { rock: :sandstone, edge: 1000 }
pub const quartz = Stone { rock: :quartz, edge: 1000 }
pub const granite = Stone { rock: :granite, edge: 1000 }

// Something for her to swallow.
pub type Morsel = stone(Stone) | plant(Plant)

// She has swallowed the stones and then the food, and none of it has been ground yet.
pub fn gut_of(pebbles: [Stone], foods: [Plant] = []) -> Gut {
  var stomach = Gut.new()
  for stone in pebbles { expect stomach.swallow_stone(stone) }
  for plant in foods { expect stomach.swallow_plant(plant) }
  stomach
}

// Nine quartzes, and a horsetail that will leave in 2 hours and yield 45.
pub fn crowded_gut() -> Gut {
  var stomach = gut_of([quartz; 9], [:horsetail])
  expect stomach.churn() is none
  stomach
}

// Puts her in the middle of a journey.
pub fn midway(plain: Floodplain, spot: Spot, energy: Int, hours_left: Int, stomach: Gut) -> Game {
  require 0 <= energy <= max_energy and 0 <= hours_left <= deadline

  history = stomach.foods().map(food => Event.ate(food.plant))
  game.from_fields(plain, spot, stomach, energy, deadline - hours_left, history)
}

// She has 590 energy and two quartzes, and a fern leaves her gut in the next hour.
pub fn nearly_full() -> Game {
  var stomach = gut_of([quartz, quartz], [:fern])
  for _ in 0..5 { expect stomach.churn() is none }
  midway(Floodplain.new(), start, 590, 300, stomach)
}

// Her third step east would be into the forest.
pub fn nearly_there(energy: Int, hours_left: Int) -> Game {
  midway(Floodplain.new(), Spot { x: 133, y: 20 }, energy, hours_left, Gut.new())
}

// She's at the start on bare meadow, and the plant grows that many steps to her east.
pub fn near(plant: Plant, steps: Int, energy: Int, hours_left: Int, stomach: Gut) -> Game {
  require 0 <= steps <= 100 and 0 <= energy <= 600 and 0 <= hours_left <= deadline

  var land = Floodplain.new()
  land.tile(Spot { ..start, x: start.x + steps }).plant = plant
  midway(land, start, energy, hours_left, stomach)
}

// She's within 12 steps of the forest on broken ground, late enough for the drought to matter.
pub fn in_a_fix(seed: Int, swallowed: [Morsel]) -> Game {
  var rng = random.new(seed), land = Floodplain.new(), stomach = Gut.new()
  for spot in floodplain.all_spots() {
    if spot.x >= 136 { continue }
    is_near = spot.x >= 120 and spot.y < 10
    land.tile(spot).ground = if is_near { Ground.all[rng.below(6)] } else { :thicket }
    land.tile(spot).plant = Plant.all.get(rng.below(8))
  }

  for morsel in swallowed {
    _ = match morsel {
      :stone(stone) => stomach.swallow_stone(stone)
      :plant(plant) => stomach.swallow_plant(plant)
    }
  }

  energy = if rng.chance(0.5) { rng.between(1, 100) } else { rng.between(500, 600) }
  midway(land, Spot { x: 124 + rng.below(12), y: 5 }, energy, rng.between(1, 50), stomach)
}

// She stands on a fern and two stones, with a cycad and then a pool to her east.
pub fn picnic() -> App {
  var land = Floodplain.new()
  pile: List<Stone> = [granite, Stone { rock: :mudstone, edge: 300 }]
  land.tile(start) = Tile { ground: :gravel, plant: :fern, stones: pile }
  land.tile(Spot { ..start, x: start.x + 1 }).plant = :cycad
  land.tile(Spot { ..start, x: start.x + 2 }).ground = :pool
  App.on(land, 1)
}

// The first gravel bar of floodplain 42, and the quickest way there from the start.
pub const quartz_bar = Spot { x: 32, y: 34 }
pub const to_the_quartz = "dssdddddddddddddddddsddssdddsssddddddsssssds"

// On floodplain 42, these keys leave her with three sandstones and a horsetail in her gut.
pub const to_a_first_meal = "dssdddddwdgssgdgde"

pub table key_for(step: Direction) -> Str {
  :north => "w"
  :south => "s"
  :west  => "a"
  :east  => "d"
}
