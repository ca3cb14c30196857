// The rules of digestion, for claims to compare the gut with. None of this is built, and it shares
// only the tables of plants and rocks with the code that it judges.
import ./plants { Plant }
import ./stones { Stone }

// `grinding` is what it has had so far.
pub spec data Mouthful { plant: Plant, hours_left: Int, grinding: Int }

// What's in her gut, oldest first.
pub spec data Contents { stones: List<Stone>, foods: List<Mouthful> }

pub spec fn bite_of(stone: Stone) -> Int { (stone.rock.bite * stone.edge + 999) / 1000 }

pub spec fn worn_by(stone: Stone, plant: Plant) -> Stone {
  Stone { rock: stone.rock, edge: max(stone.edge - plant.grit * stone.rock.softness, 0) }
}

pub spec fn Mouthful.energy(self) -> Int {
  min(@plant.energy, @plant.energy * @grinding / (@plant.toughness * @plant.hours))
}

// The room that her stones leave for food.
pub spec fn Contents.food_room(self) -> Int { 12 - @stones.sum(stone => stone.rock.room) }

pub spec fn Contents.free_room(self) -> Int { @food_room() - @foods.sum(food => food.plant.room) }

pub spec fn Contents.weight(self) -> Int { @stones.sum(stone => stone.rock.weight) }

pub spec fn Contents.grind(self) -> Int { 2 + @stones.sum(stone => bite_of(stone)) }

pub spec fn Contents.with_stone(self, stone: Stone) -> Contents {
  Contents { stones: @stones + [stone], foods: @foods }
}

pub spec fn Contents.without_stone(self, at: Int) -> Contents {
  Contents { stones: @stones.without(at), foods: @foods }
}

pub spec fn Contents.with_plant(self, plant: Plant) -> Contents {
  Contents {
    stones: @stones,
    foods: @foods + [Mouthful { plant, hours_left: plant.hours, grinding: 0 }],
  }
}

// The oldest food, as the next hour will leave it.
spec fn Contents.ground(self) -> Mouthful? {
  oldest = try @foods.first()
  Mouthful { ..oldest, hours_left: oldest.hours_left - 1, grinding: oldest.grinding + @grind() }
}

// The meal that leaves in the next hour.
pub spec fn Contents.leaving(self) -> Mouthful? {
  oldest = try @ground()
  if oldest.hours_left <= 0 { oldest } else { none }
}

pub spec fn Contents.after_hour(self) -> Contents {
  oldest = @ground() else return self
  Contents {
    stones: @stones.map(stone => worn_by(stone, oldest.plant)),
    foods: if oldest.hours_left <= 0 { @foods[1..] } else { [oldest] + @foods[1..] },
  }
}

// The hours that it takes for this many of the oldest mouthfuls to leave.
pub spec fn Contents.hours_for(self, count: Int) -> Int {
  @foods[..count.clamp(0, @foods.size)].sum(food => max(food.hours_left, 1))
}

// The meals that will leave, in order, if nothing happens but time passing.
pub spec fn Contents.meals_due(self) -> List<Mouthful> {
  decreases @foods.sum(food => max(food.hours_left, 1))
  claim result.size == @foods.size

  if @foods.is_empty() { return [] }
  later = @after_hour().meals_due()
  if @leaving() is some(meal) { [meal] + later } else { later }
}

// What the plant will come to, if it's the next that she eats.
pub spec fn Contents.meal_from(self, plant: Plant) -> Mouthful {
  @with_plant(plant).meals_due()[@foods.size]
}

pub spec fn Contents.after_hours(self, hours: Int) -> Contents {
  if hours <= 0 { self } else { @after_hour().after_hours(hours - 1) }
}

// Each meal that's due does leave, in the hour that `hours_for` gives.
pub proof fn meals_leave_on_time(gut: Contents, at: Int) {
  require 0 <= at < gut.foods.size
  decreases gut.foods.sum(food => max(food.hours_left, 1))
  claim gut.after_hours(gut.hours_for(at + 1) - 1).leaving() == gut.meals_due()[at]

  an_hour_nearer(gut, at + 1)
  if gut.leaving() is none {
    meals_leave_on_time(gut.after_hour(), at)
  } else if at > 0 {
    meals_leave_on_time(gut.after_hour(), at - 1)
  }
}

pub proof fn an_hour_nearer(gut: Contents, count: Int) {
  require 1 <= count <= gut.foods.size
  claim gut.hours_for(count) >= count
  claim gut.after_hour().hours_for(if gut.leaving() is none { count } else { count - 1 })
    == gut.hours_for(count) - 1
}

// What she eats later can't change what an earlier meal yields.
pub proof fn eating_changes_no_earlier_meal(gut: Contents, plant: Plant) {
  decreases gut.foods.sum(food => max(food.hours_left, 1))
  claim gut.with_plant(plant).meals_due() == gut.meals_due() + [gut.meal_from(plant)]

  if not gut.foods.is_empty() {
    prove gut.with_plant(plant).after_hour() == gut.after_hour().with_plant(plant)
    eating_changes_no_earlier_meal(gut.after_hour(), plant)
  }
}

// A plant comes to the same whether she eats it now or an hour later.
pub proof fn waiting_changes_no_meal(gut: Contents, plant: Plant) {
  claim gut.after_hour().meal_from(plant) == gut.meal_from(plant)

  if not gut.foods.is_empty() {
    prove gut.with_plant(plant).after_hour() == gut.after_hour().with_plant(plant)
  }
}
