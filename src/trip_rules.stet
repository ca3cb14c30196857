// Where steps taken by hand would leave her, for the claims about trips. None of this is built.
part of trips

pub spec data Progress { spot: Spot, condition: Condition }

pub spec fn progress_of(journey: Game) -> Progress {
  Progress { spot: journey.spot, condition: journey.condition() }
}

pub spec fn Progress.is_lost(self) -> Bool { @spot.x < 136 and @condition.is_spent() }

// Each step follows the game's rules, and once the journey is over the rest do nothing.
pub spec fn after_steps(journey: Game, steps: [Direction]) -> Progress {
  last = steps.last() else return progress_of(journey)
  before = after_steps(journey, steps[..steps.size - 1])
  if before.spot.x >= 136 or before.condition.is_spent() { return before }
  spot = before.spot.toward(last) else return before
  Progress { spot, condition: before.condition.after_step(journey.plain.tile(spot).ground) }
}

// The Loss says how and when she'd lose.
pub spec fn tells_of(lost: Loss, journey: Game, end: Progress) -> Bool {
  end.is_lost()
    and lost.hours == end.condition.hour - journey.hour
    and lost.ending == if end.condition.energy == 0 { Ending.starved } else { Ending.too_late }
}

// No walk from there to the forest is quicker, and one is that quick.
spec fn is_fewest_to_forest(plain: Floodplain, from: Spot, hours: Int) -> Bool {
  (any walk: Walk { ways.hours_by(plain, from, walk.steps, ways.forest) == hours })
    and every walk: Walk {
      if ways.hours_by(plain, from, walk.steps, ways.forest) is some(taken) { hours <= taken }
    }
}

spec fn is_cut_off(plain: Floodplain, from: Spot) -> Bool {
  every walk: Walk { ways.hours_by(plain, from, walk.steps, ways.forest) is none }
}
