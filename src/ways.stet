// The quickest way on foot from one spot to another.
part way_rules, proofs/ways

import ./floodplain { Direction, Floodplain, Spot, all_spots, forest_edge }
import ./routes

pub data Way { from: Spot, steps: List<Direction>, to: Spot, hours: Int }

// Whether one of its steps takes her onto the spot.
pub fn Way.leads_over(self, spot: Spot) -> Bool {
  var here = @from
  for step in @steps {
    here = here.toward(step) else panic("a way stays on the plain")
    if here == spot { return true }
  }

  false
}

// As a goal, any spot in the forest means the nearest forest.
pub const forest = Spot { x: forest_edge, y: floodplain.start.y }

// Her order of preference among steps that are equally quick.
const preferred: [Direction; 4] = [:east, :north, :south, :west]

fn has_reached(spot: Spot, goal: Spot) -> Bool {
  spot == goal or (spot.x >= forest_edge and goal.x >= forest_edge)
}

// Returns none if there's no way.
pub fn find(plain: Floodplain, from: Spot, goal: Spot) -> Way? {
  // The way takes her to the goal, in the hours that it says.
  claim if result is some(way) {
    way.from == from and is_true(plain, way) and is_at(way.to, goal)
  }

  // If any walk gets there, there's a way, and it's at least as quick.
  claim every walk: Walk {
    if hours_by(plain, from, walk.steps, goal) is some(taken) {
      result is some(way) and way.hours <= taken
    }
  }

  hours_left = hours_to(plain, goal)
  prove every walk: Walk {
    if hours_by(plain, from, walk.steps, goal) is some(taken) {
      hours_left.get(from) is some(least) and least <= taken
    }
  } by {
    no_walk_is_quicker(plain, hours_left, from, walk.steps)
  }

  hours = try hours_left.get(from)
  var steps = List<Direction>(), spot = from
  while not has_reached(spot, goal) {
    invariant leg_of(plain, from, steps) is some(leg)
      and leg.to == spot
      and hours_left.get(spot) == hours - leg.hours

    // So the panic below can't happen.
    prove preferred.any(step => is_quickest(plain, hours_left, spot, step))
    direction = preferred.first_where(step => is_quickest(plain, hours_left, spot, step))
      else panic("a spot has its hours from one of its neighbors")
    steps.push(direction)
    spot = spot.toward(direction) else panic("a quickest step stays on the plain")
  }

  Way { from, steps, to: spot, hours }
}

fn is_quickest(plain: Floodplain, hours_left: Map<Spot, Int>, spot: Spot, step: Direction) -> Bool {
  spot.toward(step) is some(next)
    and plain.tile(next).ground.hours is some(hours)
    and hours_left.get(next) is some(onward)
    and hours_left.get(spot) == hours + onward
}

// The fewest hours to the goal, from each spot that has a way there. It spreads out from the goal,
// and a spot waits to pass its hours on to its neighbors each time that they improve.
fn hours_to(plain: Floodplain, goal: Spot) -> Map<Spot, Int> {
  claim is_settled(plain, result)
  claim every spot: Spot { is_grounded(plain, result, goal, spot) }

  var hours_left = Map<Spot, Int>(), waiting = Deque<Spot>()
  for done, spot in all_spots() {
    invariant every other: Spot {
      if is_at(other, goal) and other.y * 140 + other.x < done {
        hours_left.get(other) == 0 and waiting.has(other)
      } else {
        not hours_left.has(other)
      }
    }

    if has_reached(spot, goal) {
      hours_left[spot] = 0
      waiting.push_back(spot)
    }
  }

  while waiting.pop_front() is some(next) {
    invariant every spot: Spot { is_grounded(plain, hours_left, goal, spot) }
    invariant every spot: Spot {
      every step: Direction {
        allows_for(plain, hours_left, spot, step)
          or (spot.toward(step) is some(to) and waiting.has(to))
      }
    }

    step_hours = plain.tile(next).ground.hours else continue
    hours = step_hours + hours_left[next]
    for done, direction in Direction.all {
      invariant hours_left.get(next) == hours - step_hours
      invariant every spot: Spot { is_grounded(plain, hours_left, goal, spot) }
      invariant every spot: Spot {
        every step: Direction {
          allows_for(plain, hours_left, spot, step)
            or (spot.toward(step) is some(to) and waiting.has(to))
            or (spot.toward(step) == next
              and Direction.all[done..].any(back => next.toward(back) == spot))
        }
      }

      spot = next.toward(direction) else continue

      // Her journey ends in the forest, so no way leads out of it.
      if spot.x >= forest_edge { continue }
      if hours_left.get(spot) is some(known) and known <= hours { continue }
      hours_left[spot] = hours
      waiting.push_back(spot)
    }
  }

  hours_left
}
