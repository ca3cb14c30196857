// The rules of digestion, for claims to compare the gut with. None of this is built, and it shares
// only the tables of plants and rocks with the code that it judges.
import ./plants { Plant }
import ./stones { Stone }

// `grinding` is what it has had so far.
pub spec data Mouthful { plant: Plant, hours_left: Int, grinding: Int }

// What's in her gut, oldest first.
pub spec data Contents { stones: List<Stone>, foods: List<Mouthful> }

pub spec fn bite_of(stone: Stone) -> Int { (stone.rock.bite * stone.edge + 999) / 1000 }

pub spec fn worn_by(stone: Stone, plant: Plant) -> Stone {
  Stone { rock: stone.rock, edge: max(stone.edge - plant.grit * stone.rock.softness, 0) }
}

pub spec fn Mouthful.energy(self) -> Int {
  min(@plant.energy, @plant.energy * @grinding / (@plant.toughness * @plant.hours))
}

pub spec fn Contents.free_room(self) -> Int {
  12 - @stones.sum(stone => stone.rock.room) - @foods.sum(food => food.plant.room)
}

pub spec fn Contents.weight(self) -> Int { @stones.sum(stone => stone.rock.weight) }

pub spec fn Contents.grind(self) -> Int { 2 + @stones.sum(stone => bite_of(stone)) }

pub spec fn Contents.with_stone(self, stone: Stone) -> Contents {
  Contents { stones: @stones + [stone], foods: @foods }
}

pub spec fn Contents.without_stone(self, at: Int) -> Contents {
  Contents { stones: @stones.without(at), foods: @foods }
}

pub spec fn Contents.with_plant(self, plant: Plant) -> Contents {
  Contents {
    stones: @stones,
    foods: @foods + [Mouthful { plant, hours_left: plant.hours, grinding: 0 }],
  }
}

// The oldest food, as the next hour will leave it.
spec fn Contents.ground(self) -> Mouthful? {
  oldest = try @foods.first()
  Mouthful { ..oldest, hours_left: oldest.hours_left - 1, grinding: oldest.grinding + @grind() }
}

// The meal that leaves in the next hour.
pub spec fn Contents.leaving(self) -> Mouthful? {
  oldest = try @ground()
  if oldest.hours_left <= 0 { oldest } else { none }
}

pub spec fn Contents.after_hour(self) -> Contents {
  oldest = @ground() else return self
  Contents {
    stones: @stones.map(stone => worn_by(stone, oldest.plant)),
    foods: if oldest.hours_left <= 0 { @foods[1..] } else { [oldest] + @foods[1..] },
  }
}
