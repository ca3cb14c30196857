// The lemmas behind the gut's claims.
part of gut

// Lets a proof reason about one item apart from those on either side of it.
proof fn split_at(queue: [Item], at: Int) {
  require 0 <= at < queue.size
  claim foods_in(queue) == foods_in(queue[..at]) + foods_in([queue[at]]) + foods_in(queue[at + 1..])
  claim stones_in(queue)
    == stones_in(queue[..at]) + stones_in([queue[at]]) + stones_in(queue[at + 1..])

  // Both claims follow from this.
  prove queue == queue[..at] + [queue[at]] + queue[at + 1..]
}

// Wear leaves the food, the order and the room as they were.
proof fn wear_touches_only_stones(queue: [Item], grit: Int) {
  require 0 <= grit <= 100
  claim foods_in(queue.map(item => item.worn(grit))) == foods_in(queue)
  claim stones_in(queue.map(item => item.worn(grit)))
    == stones_in(queue).map(stone => stone.worn(grit))

  claim queue.map(item => item.worn(grit)).sum(item => item.room())
    == queue.sum(item => item.room())

  if queue.size > 0 { wear_touches_only_stones(queue[..queue.size - 1], grit) }
}

// A total over the queue is the total of its stones and its food.
proof fn totals(queue: [Item]) {
  claim queue.sum(item => item.room())
    == stones_in(queue).sum(stone => stone.rock.room)
      + foods_in(queue).map(food => food.as_mouthful()).sum(food => food.plant.room)
  claim queue.sum(item => item.weight()) == stones_in(queue).sum(stone => stone.rock.weight)
  claim queue.sum(item => item.bite()) == stones_in(queue).sum(stone => bite_of(stone))

  if queue.size > 0 { totals(queue[..queue.size - 1]) }
}

// What `churn` claims of the queue amounts to an hour of the rules of digestion.
proof fn is_an_hour_later(before: Gut, after: Gut, left: Meal?) {
  require is_churned(before.queue, after.queue, left)
  claim after.contents() == before.contents().after_hour()
  claim (left is none) == (before.contents().leaving() is none)
  claim if left is some(meal) { before.contents().leaving() == meal.as_mouthful() }

  totals(before.queue)
  prove after.contents().stones == before.contents().after_hour().stones
  prove after.contents().foods == before.contents().after_hour().foods
}
