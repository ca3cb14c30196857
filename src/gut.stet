// Her stomach: one queue of stones and food, in the order that she swallowed them.
part proofs/gut

import ./digestion { Contents, Mouthful, bite_of }
import ./plants { Plant }
import ./stones { Stone }

pub const capacity = 12

// The grinding that her stomach does in an hour with no stones at all.
pub const bare_grind = 2

// A mouthful, which has had `grinding` in the `hours` that it has spent among the stones.
pub data Food { plant: Plant, hours: Size = 0, grinding: Size = 0 } where hours < plant.hours

// A mouthful that has left the gut, and all the grinding that it got.
pub data Meal { plant: Plant, grinding: Size }

pub spec fn Meal.as_mouthful(self) -> Mouthful {
  Mouthful { plant: @plant, hours_left: 0, grinding: @grinding }
}

pub fn Meal.energy(self) -> Int {
  claim result == @as_mouthful().energy()

  @plant.energy_from(@grinding)
}

pub type Item = stone(Stone) | food(Food)

pub fn Item.room(self) -> Int {
  match self {
    :stone(stone) => stone.rock.room
    :food(food) => food.plant.room
  }
}

fn Item.bite(self) -> Int {
  if self is :stone(stone) { stone.bite() } else { 0 }
}

fn Item.weight(self) -> Int {
  if self is :stone(stone) { stone.rock.weight } else { 0 }
}

fn Item.worn(self, grit: Int) -> Item {
  if self is :stone(stone) { :stone(stone.worn(grit)) } else { self }
}

pub fn Item.as_food(self) -> Food? {
  if self is :food(food) { food } else { none }
}

pub fn Item.as_stone(self) -> Stone? {
  if self is :stone(stone) { stone } else { none }
}

fn foods_in(queue: [Item]) -> List<Food> { queue.filter_map(item => item.as_food()) }
fn stones_in(queue: [Item]) -> List<Stone> { queue.filter_map(item => item.as_stone()) }

spec fn Food.as_mouthful(self) -> Mouthful {
  Mouthful { plant: @plant, hours_left: @plant.hours - @hours, grinding: @grinding }
}

// The oldest item comes first.
pub type Gut { pub readonly queue: List<Item> = [] }
  // Stones and food together never exceed the capacity.
  claim @queue.sum(item => item.room()) <= capacity

// The gut in the terms of the rules of digestion.
pub spec fn Gut.contents(self) -> Contents {
  Contents { stones: stones_in(@queue), foods: foods_in(@queue).map(food => food.as_mouthful()) }
}

// How many stones are ahead of this place in the queue.
pub spec fn Gut.stones_before(self, at: Int) -> Int {
  if 0 <= at <= @queue.size { stones_in(@queue[..at]).size } else { 0 }
}

pub fn Gut.new() -> Gut { Gut {} }

pub fn Gut.free_room(self) -> Int {
  claim result == @contents().free_room() and result >= 0

  proof totals(@queue)
  capacity - @queue.sum(item => item.room())
}

// What her stones weigh. Food is light enough not to count.
pub fn Gut.weight(self) -> Int {
  claim result == @contents().weight()

  proof totals(@queue)
  @queue.sum(item => item.weight())
}

// The grinding that the oldest food gets in the next hour.
pub fn Gut.grind(self) -> Int {
  claim result == @contents().grind()

  proof totals(@queue)
  bare_grind + @queue.sum(item => item.bite())
}

pub fn Gut.foods(self) -> List<Food> { foods_in(@queue) }
pub fn Gut.stones(self) -> List<Stone> { stones_in(@queue) }

// Returns false if there's no room for the item.
fn Gut.swallow(edit self, item: Item) -> Bool {
  claim result == ((old @queue).sum(each => each.room()) + item.room() <= capacity)
  claim @queue == if result { old @queue + [item] } else { old @queue }

  if item.room() > @free_room() { return false }
  @queue.push(item)
  true
}

pub fn Gut.swallow_plant(edit self, plant: Plant) -> Bool {
  claim result == (plant.room <= (old self).contents().free_room())
  claim if result {
    @contents() == (old self).contents().with_plant(plant)
  } else {
    self == old self
  }

  @swallow(:food(Food { plant }))
}

pub fn Gut.swallow_stone(edit self, stone: Stone) -> Bool {
  claim result == (stone.rock.room <= (old self).contents().free_room())
  claim if result {
    @contents() == (old self).contents().with_stone(stone)
  } else {
    self == old self
  }

  @swallow(:stone(stone))
}

// Brings up the stone at this place in the queue. Returns none if no stone is there.
pub fn Gut.cough_up(edit self, at: Int) -> Stone? {
  claim (result is not none) == (0 <= at < old @queue.size and (old @queue)[at] is :stone(_))
  claim if result is some(stone) {
    (old @queue)[at] == :stone(stone) and @queue == (old @queue)[..at] + (old @queue)[at + 1..]
  } else {
    @queue == old @queue
  }

  claim if result is some(stone) {
    spec place = (old self).stones_before(at)
    (old self).contents().stones.get(place) == stone
      and @contents() == (old self).contents().without_stone(place)
  }

  :stone(stone) = try @queue.get(at) else return none
  proof split_at(@queue, at)
  _ = @queue.remove(at)
  stone
}

// What an hour of digestion does to the queue. `left` is the meal that leaves in it.
spec fn is_churned(before: [Item], after: [Item], left: Meal?) -> Bool {
  // With no food to grind, nothing wears.
  oldest = foods_in(before).first() else return left is none and after == before

  // Only the oldest food is ground or leaves, and it's credited with just the grinding that it got.
  grinding = oldest.grinding + bare_grind + before.sum(item => item.bite())
  waiting = foods_in(before)[1..]
  is_ground = if oldest.hours + 1 == oldest.plant.hours {
    left is some(meal)
      and meal.plant == oldest.plant
      and meal.grinding == grinding
      and foods_in(after) == waiting
  } else {
    left is none
      and foods_in(after).first() is some(ground)
      and ground.plant == oldest.plant
      and ground.hours == oldest.hours + 1
      and ground.grinding == grinding
      and foods_in(after)[1..] == waiting
  }

  // She keeps every stone, and each gets an hour's wear.
  is_ground and stones_in(after) == stones_in(before).map(stone => stone.worn(oldest.plant.grit))
}

// An hour of digestion. Every stone grinds the oldest food and is worn by it, while the rest of the
// food waits. Returns that food if its time is up.
pub fn Gut.churn(edit self) -> Meal? {
  claim is_churned(old @queue, @queue, result)

  // That's just what the rules of digestion say.
  claim @contents() == (old self).contents().after_hour() and match result {
    some(meal) => (old self).contents().leaving() == meal.as_mouthful()
    none => (old self).contents().leaving() is none
  } by {
    is_an_hour_later(old self, self, result)
  }

  at = try @queue.find_where(item => item is :food(_))
  Food { plant, hours, grinding: so_far } = @queue[at].as_food() else panic("it was found as food")
  grinding = so_far + @grind()
  spec before = @queue
  prove grinding == so_far + bare_grind + before.sum(item => item.bite()) by { totals(before) }
  proof split_at(before, at)
  prove foods_in(before[..at]) == []
  prove foods_in(before).first() == before[at].as_food()

  is_done = hours + 1 == plant.hours
  if is_done {
    _ = @queue.remove(at)
    prove @queue == before[..at] + before[at + 1..]
  } else {
    @queue[at] = :food(Food { plant, hours: hours + 1, grinding })
    proof split_at(@queue, at)
    prove @queue[..at] == before[..at] and @queue[at + 1..] == before[at + 1..]
  }

  prove stones_in(@queue) == stones_in(before)
  prove @queue.sum(item => item.room()) <= capacity
  proof wear_touches_only_stones(@queue, plant.grit)
  @queue = @queue.map(item => item.worn(plant.grit))
  if is_done { Meal { plant, grinding } } else { none }
}
