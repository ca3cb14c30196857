// Why the search finds the quickest way.
part of ways

// The hours at `spot` are no more than those by way of this step.
spec fn allows_for(
  plain: Floodplain,
  hours_left: Map<Spot, Int>,
  spot: Spot,
  step: Direction,
) -> Bool {
  if one_step(plain, spot, step) is some(leg) and hours_left.get(leg.to) is some(onward) {
    hours_left.get(spot) is some(hours) and hours <= leg.hours + onward
  } else {
    true
  }
}

// The hours at `spot` are enough to go by way of this step.
spec fn covers(plain: Floodplain, hours_left: Map<Spot, Int>, spot: Spot, step: Direction) -> Bool {
  one_step(plain, spot, step) is some(leg)
    and hours_left.get(leg.to) is some(onward)
    and hours_left.get(spot) is some(hours)
    and hours >= leg.hours + onward
}

// The goal is no hours away, and any other spot has its hours from a neighbor.
spec fn is_grounded(plain: Floodplain, hours_left: Map<Spot, Int>, goal: Spot, spot: Spot) -> Bool {
  if is_at(spot, goal) { return hours_left.get(spot) == 0 }
  hours = hours_left.get(spot) else return true
  hours > 0
    and spot.x < 136
    and (covers(plain, hours_left, spot, :east)
      or covers(plain, hours_left, spot, :north)
      or covers(plain, hours_left, spot, :south)
      or covers(plain, hours_left, spot, :west))
}

spec fn is_settled(plain: Floodplain, hours_left: Map<Spot, Int>) -> Bool {
  every spot: Spot {
    every step: Direction { allows_for(plain, hours_left, spot, step) }
  }
}

// If no single step can improve on the hours, no walk can.
proof fn no_walk_is_quicker(
  plain: Floodplain,
  hours_left: Map<Spot, Int>,
  from: Spot,
  steps: [Direction],
) {
  require is_settled(plain, hours_left)
  claim if leg_of(plain, from, steps) is some(leg) and hours_left.get(leg.to) is some(onward) {
    hours_left.get(from) is some(hours) and hours <= leg.hours + onward
  }

  if steps.last() is some(last) {
    no_walk_is_quicker(plain, hours_left, from, steps[..steps.size - 1])
  }
}
