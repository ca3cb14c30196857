// The rules of a journey, for the game's claims. None of this is built. The numbers are those in
// README.md and NOTES.md, and are written out so that a slip in one of the game's constants shows.
part of game

// Everything that passing time changes. `meals` are those that have left her gut.
pub spec data Condition { gut: Contents, energy: Int, hour: Int, meals: List<Mouthful> }

spec fn meals_in(history: [Event]) -> List<Mouthful> {
  history.flat_map(event => if event is :digested(meal, _) { [meal.as_mouthful()] } else { [] })
}

spec fn plants_eaten_in(history: [Event]) -> List<Plant> {
  history.flat_map(event => if event is :ate(plant) { [plant] } else { [] })
}

pub spec fn Game.condition(self) -> Condition {
  Condition { gut: @stomach.contents(), energy: @energy, hour: @hour, meals: meals_in(@history) }
}

// One hour is one churn of her gut, and a meal that leaves helps to pay for it.
pub spec fn Condition.after_hour(self, cost: Int) -> Condition {
  leaving = @gut.leaving()
  Condition {
    gut: @gut.after_hour(),
    energy: max(
      min(@energy - cost + if leaving is some(meal) { meal.energy() } else { 0 }, 600),
      0,
    ),
    hour: @hour + 1,
    meals: if leaving is some(meal) { @meals + [meal] } else { @meals },
  }
}

pub spec fn Condition.is_spent(self) -> Bool { @energy == 0 or @hour == 14 * 24 }

// A step into mud or a stream takes a second hour, unless the first was her last.
pub spec fn Condition.after_step(self, ground: Ground) -> Condition {
  cost = 5 + @gut.weight()
  first = @after_hour(cost)
  if ground is :mud | :stream and not first.is_spent() { first.after_hour(cost) } else { first }
}

// The drought takes the first column at hour 66, and the last before the forest at hour 336.
pub spec fn Game.living_plant(self, spot: Spot) -> Plant? {
  if @hour >= 66 + 2 * spot.x { none } else { @plain.tile(spot).plant }
}

spec fn Game.underfoot(self) -> Tile { @plain.tile(@spot) }

spec fn Game.lacks_room(self, room: Int) -> Refusal? {
  if room > @stomach.contents().free_room() { :needs_room(room) } else { none }
}

// Why she can't take the action, or none if she can.
pub spec fn Game.refusal(self, action: Action) -> Refusal? {
  if @spot.x >= 136 or @condition().is_spent() { return :journey_is_over }
  match action {
    :walk(direction) => {
      next = @spot.toward(direction) else return :off_the_plain
      ground = @plain.tile(next).ground
      if ground is :pool | :thicket { :blocked(ground) } else { none }
    }
    :rest => none
    :eat => if @living_plant(@spot) is some(plant) {
      @lacks_room(plant.room)
    } else {
      :no_plant_here
    }
    :gulp(at) => if @underfoot().stones.get(at) is some(stone) {
      @lacks_room(stone.rock.room)
    } else {
      :no_stone_here
    }
    :cough(at) => if @stomach.queue.get(at) is some(:stone(_)) { none } else { :not_a_stone }
  }
}

// What an accepted action does, before its time passes.
pub spec data Move { spot: Spot, gut: Contents, plant_left: Plant?, stones_left: List<Stone> }

// Whatever joins her gut leaves the tile at her feet, and whatever she coughs up lands there.
pub spec fn Game.move(self, action: Action) -> Move {
  Tile { plant, stones: pile, .. } = @underfoot()
  gut = @stomach.contents()
  still = Move { spot: @spot, gut, plant_left: plant, stones_left: pile }
  match action {
    :walk(direction) => Move { ..still, spot: @spot.toward(direction) else @spot }
    :eat if plant is some(eaten) => Move { ..still, gut: gut.with_plant(eaten), plant_left: none }
    :gulp(at) if pile.get(at) is some(stone) => Move {
      ..still,
      gut: gut.with_stone(stone),
      stones_left: pile.without(at),
    }
    :cough(at) if @stomach.queue.get(at) is some(:stone(stone)) => Move {
      ..still,
      gut: gut.without_stone(@stomach.stones_before(at)),
      stones_left: pile + [stone],
    }
    else => still
  }
}

spec fn Game.condition_before_time(self, action: Action) -> Condition {
  Condition { ..@condition(), gut: @move(action).gut }
}

// Her condition once an accepted action's time has passed.
pub spec fn Game.condition_after(self, action: Action) -> Condition {
  if action is :walk(_) {
    return @condition().after_step(@plain.tile(@move(action).spot).ground)
  }

  @condition_before_time(action).after_hour(3)
}

// She and the land are as the move leaves them. Only the tile that she stood on can have changed.
spec fn has_moved(before: Game, after: Game, action: Action) -> Bool {
  move = before.move(action)
  tile = after.plain.tile(before.spot)
  after.spot == move.spot
    and tile.plant == move.plant_left
    and tile.stones == move.stones_left
    and tile.ground == before.underfoot().ground
    and after.plain.streams == before.plain.streams
    and every other: Spot {
      other == before.spot or after.plain.tile(other) == before.plain.tile(other)
    }
}
