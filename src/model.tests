// Plays the game beside a plain model of it, which is written from the rules and shares only the
// tables of plants and rocks.
import random { Rng }
import ./floodplain { Direction, Floodplain, Ground, Spot, Tile, all_spots, start }
import ./game { Action, Ending, Game }
import ./plants { Plant }
import ./stones { Rock, Stone }

type Step = walk(Direction) | rest | eat | gulp(u8) | cough(u8)

data Model {
  land: Floodplain,
  at: Spot = Spot { x: 2, y: 20 },
  pebbles: List<Stone> = [],
  foods: List<Plant> = [],
  stone_or_food: List<Bool> = [],    // true for each stone, in the order of swallowing
  grinding_by_hour: List<Int> = [],  // what the oldest food has had so far
  energy: Int = 400,
  hour: Int = 0,
}

fn bite_of(stone: Stone) -> Int { (stone.rock.bite * stone.edge + 999) / 1000 }

fn Model.room_left(self) -> Int {
  12 - @pebbles.sum(stone => stone.rock.room) - @foods.sum(plant => plant.room)
}

fn Model.ending(self) -> Ending? {
  if @at.x >= 136 { return :crossed }
  if @energy == 0 { return :starved }
  if @hour >= 14 * 24 { return :too_late }
  none
}

// The drought takes the first column at hour 66, and the last of the 136 at hour 336.
fn Model.is_withered(self) -> Bool { @hour >= 66 + 2 * @at.x }

fn Model.spend_hour(edit self, cost: Int) {
  @hour += 1
  @energy -= cost
  if @foods.first() is some(plant) {
    @grinding_by_hour.push(2 + @pebbles.sum(bite_of))
    for edit stone in @pebbles {
      stone.edge = max(0, stone.edge - plant.grit * stone.rock.softness)
    }

    if @grinding_by_hour.size == plant.hours {
      @energy += min(
        plant.energy,
        plant.energy * @grinding_by_hour.sum() / (plant.toughness * plant.hours),
      )
      @grinding_by_hour.clear()
      _ = @foods.remove(0)
      _ = @stone_or_food.remove(@stone_or_food.find(false) else panic("it was in the queue"))
    }
  }

  @energy = max(0, min(@energy, 600))
}

fn Model.walk(edit self, direction: Direction) -> Bool {
  (x, y) = match direction {
    :north => (@at.x, @at.y - 1)
    :south => (@at.x, @at.y + 1)
    :west => (@at.x - 1, @at.y)
    :east => (@at.x + 1, @at.y)
  }

  if x < 0 or y < 0 or y > 40 { return false }
  ground = @land.tile(Spot { x, y }).ground
  if ground is :pool | :thicket { return false }

  cost = 5 + @pebbles.sum(stone => stone.rock.weight)
  @spend_hour(cost)
  if ground is :mud | :stream and @ending() is none { @spend_hour(cost) }
  @at = Spot { x, y }
  true
}

fn Model.stone_places(self) -> List<Int> {
  List.filled_by(@stone_or_food.size, at => at).filter(at => @stone_or_food[at])
}

// Returns false if she can't take the step.
fn Model.take_step(edit self, step: Step) -> Bool {
  if @ending() is not none { return false }
  here = @land.tile(@at)
  match step {
    :walk(direction) => return @walk(direction)
    :rest => {}
    :eat => {
      plant = here.plant else return false
      if @is_withered() or plant.room > @room_left() { return false }
      @land.tile(@at).plant = none
      @foods.push(plant)
      @stone_or_food.push(false)
    }
    :gulp(number) => {
      stone = here.stones.get(Int(number)) else return false
      if stone.rock.room > @room_left() { return false }
      @pebbles.push(@land.tile(@at).stones.remove(Int(number)))
      @stone_or_food.push(true)
    }
    :cough(number) => {
      place = @stone_places().get(Int(number)) else return false
      _ = @stone_or_food.remove(place)
      @land.tile(@at).stones.push(@pebbles.remove(Int(number)))
    }
  }

  @spend_hour(3)
  true
}

// Takes the step in both, and compares them.
fn take_step(edit journey: Game, edit model: Model, step: Step) {
  action: Action = match step {
    :walk(direction) => :walk(direction)
    :rest => :rest
    :eat => :eat
    :gulp(number) => :gulp(Int(number))
    :cough(number) => :cough(model.stone_places().get(Int(number)) else -1)
  }

  var is_taken = true
  journey.act(action) catch _ { is_taken = false }
  expect is_taken == model.take_step(step)
  expect (journey.spot, journey.hour, journey.energy) == (model.at, model.hour, model.energy)
  expect journey.ending() == model.ending()
  expect journey.stomach.stones() == model.pebbles
  expect journey.stomach.foods().map(food => food.plant) == model.foods
  expect journey.stomach.queue.map(item => item is :stone(_)) == model.stone_or_food
  expect journey.plain.tile(journey.spot) == model.land.tile(model.at)
}

// Each stop has a plant and stones, and some steps that she takes before moving on.
test "the game agrees with a plain model" (stops: List<(Ground, Plant, List<Stone>, List<Step>)>) {
  var land = Floodplain.new()
  for at, (ground, plant, stones, _) in stops.first_items(100) {
    land.tile(Spot { ..start, x: start.x + at }) = Tile { ground, plant, stones }
  }

  var journey = Game.new(land), model = Model { land }
  for step in stops.flat_map(stop => stop.3 + [Step.eat, :walk(:east)]) {
    take_step(edit journey, edit model, step)
  }

  expect journey.plain == model.land
}

// Every kind of ground, with a plant and stones on each tile, so that a careless player lasts.
fn lush_land(edit rng: Rng) -> Floodplain {
  grounds = List.filled(12, Ground.meadow) + Ground.all.filter(ground => ground != :forest)
  var land = Floodplain.new()
  for spot in all_spots() {
    if spot.x >= 136 { continue }
    land.tile(spot) = Tile {
      ground: grounds[rng.below(grounds.size)],
      plant: Plant.all[rng.below(Plant.all.size)],
      stones: List.filled_by(rng.below(4), _ => Stone {
        rock: Rock.all[rng.below(Rock.all.size)],
        edge: rng.between(0, 1000),
      }),
    }
  }

  land
}

// `haste` is how many times in ten she heads east.
fn careless_step(model: Model, haste: Int, edit rng: Rng) -> Step {
  if rng.below(10) < haste { return :walk(:east) }
  match rng.below(8) {
    0..=2 => :eat
    3 => :rest
    4 | 5 => if model.pebbles.size < 4 {
      :gulp(u8(rng.below(3)))
    } else {
      :cough(u8(rng.below(16)))
    }
    else => :walk(Direction.all[rng.below(4)])
  }
}

test "the game agrees with the model over whole journeys, through the drought and to each ending" {
  var endings = Set<Ending>(), withered_meals = 0, laden_wading = 0
  for seed in 0..60 {
    var rng = random.new(seed)
    land = lush_land(edit rng)
    var journey = Game.new(land), model = Model { land }
    while model.ending() is none {
      step = careless_step(model, 2 + seed % 5, edit rng)
      hour = model.hour
      if step is :eat and model.is_withered() { withered_meals += 1 }
      take_step(edit journey, edit model, step)
      if model.hour == hour + 2 and not model.pebbles.is_empty() { laden_wading += 1 }
    }

    take_step(edit journey, edit model, careless_step(model, 2, edit rng))
    expect journey.plain == model.land
    endings.add(model.ending() else panic("the journey is over"))
  }

  // The journeys have to keep meeting the cases that they're here for.
  expect endings.size == 3 and withered_meals >= 100 and laden_wading >= 100
}
