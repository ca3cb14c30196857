// What it means to walk to a goal, for the claims about ways and trips. None of this is built.
part of ways

pub spec data Walk { steps: List<Direction> }
pub spec data Leg { to: Spot, hours: Int }

pub spec fn is_at(spot: Spot, goal: Spot) -> Bool {
  if goal.x >= 136 { spot.x >= 136 } else { spot == goal }
}

// Returns none if she can't take the step.
pub spec fn one_step(plain: Floodplain, from: Spot, step: Direction) -> Leg? {
  to = try from.toward(step)
  if not routes.can_step(plain, from, to) { return none }
  Leg { to, hours: if plain.tile(to).ground is :mud | :stream { 2 } else { 1 } }
}

// Where the steps lead and how long they take, or none if she can't take them all.
pub spec fn leg_of(plain: Floodplain, from: Spot, steps: [Direction]) -> Leg? {
  claim if result is some(leg) { leg.hours >= steps.size }

  last = steps.last() else return Leg { to: from, hours: 0 }
  before = try leg_of(plain, from, steps[..steps.size - 1])
  step = try one_step(plain, before.to, last)
  Leg { to: step.to, hours: before.hours + step.hours }
}

// The hours that the steps take, or none if they don't bring her to the goal.
pub spec fn hours_by(plain: Floodplain, from: Spot, steps: [Direction], goal: Spot) -> Int? {
  leg = try leg_of(plain, from, steps)
  if is_at(leg.to, goal) { leg.hours } else { none }
}

// She can walk the way, and it ends where and when it says.
pub spec fn is_true(plain: Floodplain, way: Way) -> Bool {
  leg_of(plain, way.from, way.steps) is some(leg) and leg.to == way.to and leg.hours == way.hours
}
