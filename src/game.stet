// One journey across a floodplain: what she can do, and what it costs.
part game_rules

import ./digestion { Contents, Mouthful, bite_of }
import ./floodplain { Direction, Floodplain, Ground, Spot, Tile, forest_edge, start }
import ./gut { Gut, Meal }
import ./plants { Plant }
import ./stones { Stone }

pub const hours_per_day = 24
pub const days = 14

// The hour at which the dry season has taken the whole plain.
pub const deadline = days * hours_per_day

pub const max_energy = 600
const first_energy = 400

// The energy that she uses in an hour. Walking also costs the weight of her stones.
pub const resting_cost = 3
const unladen_walking_cost = 5

// The drought comes from the west, and takes this long to cover a column.
const drought_hours_per_column = 2

pub type Action =
  | walk(Direction)
  | rest
  | eat
  | gulp(Int)   // the stone at this place in the pile at her feet
  | cough(Int)  // the stone at this place in her gut's queue

pub type Refusal =
  | journey_is_over
  | off_the_plain
  | blocked(Ground)
  | no_plant_here
  | no_stone_here
  | needs_room(Int)
  | not_a_stone

pub type Event =
  | ate(Plant)
  | gulped(Stone)
  | coughed(Stone)
  | digested(Meal, wasted: Int)  // `wasted` is the energy that she had no room to store
  | wore_smooth

pub type Ending = crossed | starved | too_late

pub type Game {
  pub readonly plain: Floodplain,
  pub readonly spot: Spot,
  pub readonly stomach: Gut,
  pub readonly energy: Int,
  pub readonly hour: Int,
  pub readonly history: List<Event> = [],
}
  claim 0 <= @energy <= max_energy
  claim 0 <= @hour <= deadline

  // All that she has eaten has left her gut or is still in it, in the order that she ate it.
  claim plants_eaten_in(@history)
    == meals_in(@history).map(meal => meal.plant)
      + @stomach.contents().foods.map(food => food.plant)

pub fn Game.new(take plain: Floodplain) -> Game {
  claim result.plain == plain and result.spot == start and result.stomach.queue.is_empty()
  claim result.energy == 400 and result.hour == 0 and result.history.is_empty()

  Game { plain, spot: start, stomach: Gut.new(), energy: first_energy, hour: 0 }
}

// Returns none while the journey goes on. A step into the forest counts even if it takes her last
// hour or the last of her energy.
pub fn Game.ending(self) -> Ending? {
  claim (result == :crossed) == (@spot.x >= 136)
  claim (result == :starved) == (@spot.x < 136 and @energy == 0)
  claim (result == :too_late) == (@spot.x < 136 and @energy > 0 and @hour == 14 * 24)

  if @spot.x >= forest_edge { return :crossed }
  if @energy == 0 { return :starved }
  if @hour == deadline { return :too_late }
  none
}

// The energy that she uses in an hour of walking.
pub fn Game.walking_cost(self) -> Int { unladen_walking_cost + @stomach.weight() }

// How many columns the drought has taken, from the west.
pub fn Game.dry_columns(self) -> Int { dry_columns_at(@hour) }

pub fn dry_columns_at(hour: Int) -> Int {
  max(forest_edge - (deadline - hour).ceil_div(drought_hours_per_column), 0)
}

// The plant that's growing there. Nothing lives where the drought has come.
pub fn Game.plant_at(self, spot: Spot) -> Plant? {
  claim result == @living_plant(spot)

  if spot.x < @dry_columns() { none } else { @plain.tile(spot).plant }
}

// Where in the tile's pile the stone is that grinds the most.
pub fn Game.find_best_stone(self, spot: Spot) -> Int? {
  spec pile = @plain.tile(spot).stones
  claim (result is none) == pile.is_empty()
  claim if result is some(at) {
    0 <= at < pile.size and every stone in pile { bite_of(stone) <= bite_of(pile[at]) }
  }

  @plain.tile(spot).stones.find_max_by(stone => stone.bite())
}

pub fn Game.best_stone_at(self, spot: Spot) -> Stone? {
  @plain.tile(spot).stones[try @find_best_stone(spot)]
}

// Takes the action, or fails with a Refusal.
pub fn Game.act(edit self, action: Action) {
  // Something that she can't do costs her nothing, and nothing happens after the end.
  claim if fails { identical(self, old self) }
  claim if (old self).ending() is not none { fails }

  // She's refused just when the rules say, and for their reason.
  claim if (old self).refusal(action) is some(reason) { fails reason } else { succeeds }

  // What she swallows is what left the ground, and the rest of the land stays as it was.
  claim if succeeds { has_moved(old self, self, action) }
  claim if action is :walk(_) { @plain == old @plain }

  // Her gut churns once for each hour that passes, and each hour costs what the rules say.
  claim if succeeds { @condition() == (old self).condition_after(action) }

  // Whatever those rules say, no action is free, and she gets no energy without a meal.
  claim if succeeds { old @hour < @hour <= old @hour + 2 }
  claim if succeeds and meals_in(@history).size == meals_in(old @history).size {
    @energy < old @energy
  }

  if @ending() is not none { fail Refusal.journey_is_over }
  match action {
    :walk(direction) => return @walk(direction)
    :rest => {}
    :eat => @eat()
    :gulp(at) => @gulp(at)
    :cough(at) => @cough(at)
  }

  @pass_hour(resting_cost)
}

fn Game.walk(edit self, direction: Direction) {
  proved require @ending() is none
  claim if (old self).refusal(:walk(direction)) is some(reason) { fails reason } else { succeeds }
  claim if succeeds { has_moved(old self, self, :walk(direction)) }
  claim if succeeds {
    @condition() == (old self).condition().after_step(@plain.tile(@spot).ground)
  }

  next = @spot.toward(direction) else fail Refusal.off_the_plain
  ground = @plain.tile(next).ground
  hours = ground.hours else fail Refusal.blocked(ground)
  spec at_first = @condition()
  for passed in 0..hours {
    invariant if passed == 0 { @condition() == at_first }
    invariant if passed == 1 {
      @condition() == at_first.after_hour(5 + at_first.gut.weight())
    }

    invariant if passed == 2 { @condition() == at_first.after_step(ground) }
    invariant @stomach.contents().weight() == at_first.gut.weight()

    if @ending() is none { @pass_hour(@walking_cost()) }
  }

  @spot = next
}

fn Game.eat(edit self) {
  proved require @ending() is none
  claim if (old self).refusal(:eat) is some(reason) { fails reason } else { succeeds }
  claim if succeeds { has_moved(old self, self, :eat) }
  claim if succeeds { @condition() == (old self).condition_before_time(:eat) }

  plant = @plant_at(@spot) else fail Refusal.no_plant_here
  if not @stomach.swallow_plant(plant) { fail Refusal.needs_room(plant.room) }
  @plain.tile(@spot).plant = none
  @history.push(:ate(plant))
}

fn Game.gulp(edit self, at: Int) {
  proved require @ending() is none
  claim if (old self).refusal(:gulp(at)) is some(reason) { fails reason } else { succeeds }
  claim if succeeds { has_moved(old self, self, :gulp(at)) }
  claim if succeeds { @condition() == (old self).condition_before_time(:gulp(at)) }

  stone = @plain.tile(@spot).stones.get(at) else fail Refusal.no_stone_here
  if not @stomach.swallow_stone(stone) { fail Refusal.needs_room(stone.rock.room) }
  _ = @plain.tile(@spot).stones.remove(at)
  @history.push(:gulped(stone))
}

// The stone lands at her feet, as worn as it was.
fn Game.cough(edit self, at: Int) {
  proved require @ending() is none
  claim if (old self).refusal(:cough(at)) is some(reason) { fails reason } else { succeeds }
  claim if succeeds { has_moved(old self, self, :cough(at)) }
  claim if succeeds { @condition() == (old self).condition_before_time(:cough(at)) }

  stone = @stomach.cough_up(at) else fail Refusal.not_a_stone
  @plain.tile(@spot).stones.push(stone)
  @history.push(:coughed(stone))
}

// A meal that leaves in this hour helps to pay for it.
fn Game.pass_hour(edit self, cost: Int) {
  require @hour < deadline and cost > 0

  // She gains nothing but the energy of the meal that leaves, and loses none of it unless she's
  // full.
  claim @condition() == (old self).condition().after_hour(cost)

  smooth_before = @smooth_stones()
  meal = @stomach.churn()
  balance = @energy - cost + (meal.map(done => done.energy()) else 0)
  @energy = balance.clamp(0, max_energy)
  @hour += 1

  if meal is some(done) { @history.push(:digested(done, max(balance - max_energy, 0))) }
  if @smooth_stones() > smooth_before { @history.push(:wore_smooth) }
}

fn Game.smooth_stones(self) -> Int { @stomach.stones().count(stone => stone.edge == 0) }
