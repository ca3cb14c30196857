// Plays the game beside a plain model of it, which is written from the rules and shares only the
// tables of plants and rocks.
import ./floodplain { Floodplain, Spot, Tile, start }
import ./game { Action, Game }
import ./plants { Plant }
import ./stones { Stone }

type Step = step_east | rest | eat | gulp | cough(u8)

data Model {
  ground: List<Tile>,
  at: Int = 0,
  pebbles: List<Stone> = [],
  foods: List<Plant> = [],
  grinding_by_hour: List<Int> = [],  // what the oldest food has had so far
  energy: Int = 400,
  hour: Int = 0,
}

fn bite_of(stone: Stone) -> Int { (stone.rock.bite * stone.edge + 999) / 1000 }

fn Model.room_left(self) -> Int {
  12 - @pebbles.sum(stone => stone.rock.room) - @foods.sum(plant => plant.room)
}

fn Model.spend_hour(edit self, cost: Int) {
  @hour += 1
  @energy -= cost
  if @foods.first() is some(plant) {
    @grinding_by_hour.push(2 + @pebbles.sum(bite_of))
    for edit stone in @pebbles {
      stone.edge = max(0, stone.edge - plant.grit * stone.rock.softness)
    }

    if @grinding_by_hour.size == plant.hours {
      @energy += min(
        plant.energy,
        plant.energy * @grinding_by_hour.sum() / (plant.toughness * plant.hours),
      )
      @grinding_by_hour.clear()
      _ = @foods.remove(0)
    }
  }

  @energy = max(0, min(@energy, 600))
}

// Returns false if she can't take the step.
fn Model.take_step(edit self, step: Step) -> Bool {
  if @energy == 0 { return false }
  match step {
    :step_east => {
      @spend_hour(5 + @pebbles.sum(stone => stone.rock.weight))
      @at += 1
      return true
    }
    :rest => {}
    :eat => {
      plant = @ground[@at].plant else return false
      if plant.room > @room_left() { return false }
      @ground[@at].plant = none
      @foods.push(plant)
    }
    :gulp => {
      best = @ground[@at].stones.find_max_by(bite_of) else return false
      if @ground[@at].stones[best].rock.room > @room_left() { return false }
      @pebbles.push(@ground[@at].stones.remove(best))
    }
    :cough(number) => {
      if number >= @pebbles.size { return false }
      @ground[@at].stones.push(@pebbles.remove(Int(number)))
    }
  }

  @spend_hour(3)
  true
}

fn action_for(journey: Game, step: Step) -> Action {
  queue = journey.stomach.queue
  stone_places = List.filled_by(queue.size, at => at).filter(at => queue[at] is :stone(_))
  match step {
    :step_east => :walk(:east)
    :rest => :rest
    :eat => :eat
    :gulp => :gulp
    :cough(number) => :cough(stone_places.get(Int(number)) else -1)
  }
}

// Each stop has a plant and stones, and some steps that she takes before moving on. There are too
// few hours for the drought to come.
test "the game agrees with a plain model" (stops: List<(Plant, List<Stone>, List<Step>)>) {
  ground = List.filled_by(61, at => if stops.get(at) is some((plant, pile, _)) {
    Tile { ground: :meadow, plant, stones: pile }
  } else {
    Tile { ground: :meadow }
  })

  var plain = Floodplain.new()
  for at, tile in ground { plain.tile(Spot { ..start, x: start.x + at }) = tile }

  var journey = Game.new(plain), model = Model { ground }
  steps = stops.flat_map(stop => stop.2 + [Step.eat, :step_east])
  for step in steps {
    if model.hour == 60 { break }
    var is_taken = true
    journey.act(action_for(journey, step)) catch _ { is_taken = false }
    expect is_taken == model.take_step(step)
    expect (journey.hour, journey.energy) == (model.hour, model.energy)
    expect journey.stomach.stones() == model.pebbles
    expect journey.stomach.foods().map(food => food.plant) == model.foods
    expect journey.plain.tile(journey.spot) == model.ground[model.at]
  }
}
