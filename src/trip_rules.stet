// Where steps taken by hand would leave her, for the claims about trips. None of this is built.
part of trips

pub spec data Progress { spot: Spot, condition: Condition }

pub spec fn progress_of(journey: Game) -> Progress {
  Progress { spot: journey.spot, condition: journey.condition() }
}

pub spec fn Progress.is_lost(self) -> Bool { @spot.x < 136 and @condition.is_spent() }

// Each step follows the game's rules, and once the journey is over the rest do nothing.
pub spec fn after_steps(journey: Game, steps: [Direction]) -> Progress {
  claim result.condition.hour >= journey.hour

  last = steps.last() else return progress_of(journey)
  before = after_steps(journey, steps[..steps.size - 1])
  if before.spot.x >= 136 or before.condition.is_spent() { return before }
  spot = before.spot.toward(last) else return before
  Progress { spot, condition: before.condition.after_step(journey.plain.tile(spot).ground) }
}

// The plant joins her gut, and then an hour passes.
pub spec fn Progress.after_eating(self, plant: Plant) -> Progress {
  fed = Condition { ..@condition, gut: @condition.gut.with_plant(plant) }
  Progress { spot: @spot, condition: fed.after_hour(3) }
}

// She lasts the walk, finds the plant alive, has room for it, and lasts the hour of eating.
pub spec fn can_go_and_eat(journey: Game, arrival: Progress) -> Bool {
  not arrival.is_lost()
    and journey.plain.tile(arrival.spot).plant is some(plant)
    and arrival.condition.hour < 66 + 2 * arrival.spot.x
    and plant.room <= arrival.condition.gut.free_room()
    and not arrival.after_eating(plant).is_lost()
}

pub spec fn lacks_only_plant(before: Floodplain, after: Floodplain, eaten: Spot) -> Bool {
  after.streams == before.streams and every spot: Spot {
    after.tile(spot).ground == before.tile(spot).ground
      and after.tile(spot).stones == before.tile(spot).stones
      and after.tile(spot).plant == if spot == eaten { none } else { before.tile(spot).plant }
  }
}

// The Loss says how and when she'd lose.
pub spec fn tells_of(lost: Loss, journey: Game, end: Progress) -> Bool {
  end.is_lost()
    and lost.hours == end.condition.hour - journey.hour
    and lost.ending == if end.condition.energy == 0 { Ending.starved } else { Ending.too_late }
}

// No walk from there to the forest is quicker, and one is that quick.
spec fn is_fewest_to_forest(plain: Floodplain, from: Spot, hours: Int) -> Bool {
  (any walk: Walk { ways.hours_by(plain, from, walk.steps, ways.forest) == hours })
    and every walk: Walk {
      if ways.hours_by(plain, from, walk.steps, ways.forest) is some(taken) { hours <= taken }
    }
}

spec fn is_cut_off(plain: Floodplain, from: Spot) -> Bool {
  every walk: Walk { ways.hours_by(plain, from, walk.steps, ways.forest) is none }
}
