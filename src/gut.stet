// Her stomach: one queue of stones and food, in the order that she swallowed them.
import ./plants { Plant }
import ./stones { Stone }

pub const capacity = 12

// The grinding that her stomach does in an hour with no stones at all.
pub const bare_grind = 2

// A mouthful, which has had `grinding` in the `hours` that it has spent among the stones.
pub data Food { plant: Plant, hours: Int = 0, grinding: Int = 0 }

pub type Item = stone(Stone) | food(Food)

pub fn Item.room(self) -> Int {
  match self {
    :stone(stone) => stone.rock.room
    :food(food) => food.plant.room
  }
}

fn Item.bite(self) -> Int {
  if self is :stone(stone) { stone.bite() } else { 0 }
}

fn Item.weight(self) -> Int {
  if self is :stone(stone) { stone.rock.weight } else { 0 }
}

// The oldest item comes first.
pub type Gut { pub readonly queue: List<Item> = [] }
  // Stones and food together never exceed the capacity.
  claim @queue.sum(item => item.room()) <= capacity

pub fn Gut.new() -> Gut { Gut {} }

pub fn Gut.free_room(self) -> Int { capacity - @queue.sum(item => item.room()) }

// What her stones weigh. Food is light enough not to count.
pub fn Gut.weight(self) -> Int { @queue.sum(item => item.weight()) }

// The grinding that the oldest food gets in the next hour.
pub fn Gut.grind(self) -> Int { bare_grind + @queue.sum(item => item.bite()) }

// Returns false if there's no room for the item.
fn Gut.swallow(edit self, item: Item) -> Bool {
  claim result == ((old @queue).sum(each => each.room()) + item.room() <= capacity)
  claim @queue == if result { old @queue + [item] } else { old @queue }

  if item.room() > @free_room() { return false }
  @queue.push(item)
  true
}

pub fn Gut.swallow_plant(edit self, plant: Plant) -> Bool { @swallow(:food(Food { plant })) }
pub fn Gut.swallow_stone(edit self, stone: Stone) -> Bool { @swallow(:stone(stone)) }

// Brings up the stone at this place in the queue. Returns none if no stone is there.
pub fn Gut.cough_up(edit self, at: Int) -> Stone? {
  claim (result is not none) == (0 <= at < old @queue.size and (old @queue)[at] is :stone(_))
  claim if result is some(stone) {
    (old @queue)[at] == :stone(stone) and @queue == (old @queue)[..at] + (old @queue)[at + 1..]
  } else {
    @queue == old @queue
  }

  :stone(stone) = try @queue.get(at) else return none
  _ = @queue.remove(at)
  stone
}
