// The quickest way on foot from one spot to another.
import ./floodplain { Direction, Floodplain, Spot, all_spots, forest_edge }

pub data Way { from: Spot, steps: List<Direction>, to: Spot, hours: Int }

// As a goal, any spot in the forest means the nearest forest.
pub const forest = Spot { x: forest_edge, y: floodplain.start.y }

// Her order of preference among steps that are equally quick.
const preferred: [Direction; 4] = [:east, :north, :south, :west]

fn has_reached(spot: Spot, goal: Spot) -> Bool {
  spot == goal or (spot.x >= forest_edge and goal.x >= forest_edge)
}

// Returns none if there's no way.
pub fn find(plain: Floodplain, from: Spot, goal: Spot) -> Way? {
  hours_left = hours_to(plain, goal)
  hours = try hours_left.get(from)
  var steps = List<Direction>(), spot = from
  while not has_reached(spot, goal) {
    direction = preferred.first_where(step => is_quickest(plain, hours_left, spot, step))
      else panic("a spot has its hours from one of its neighbors")
    steps.push(direction)
    spot = spot.toward(direction) else panic("a quickest step stays on the plain")
  }

  Way { from, steps, to: spot, hours }
}

fn is_quickest(plain: Floodplain, hours_left: Map<Spot, Int>, spot: Spot, step: Direction) -> Bool {
  spot.toward(step) is some(next)
    and plain.tile(next).ground.hours is some(hours)
    and hours_left.get(next) is some(onward)
    and hours_left.get(spot) == hours + onward
}

// The fewest hours to the goal, from each spot that has a way there. It spreads out from the goal,
// and a spot waits to pass its hours on to its neighbors each time that they improve.
fn hours_to(plain: Floodplain, goal: Spot) -> Map<Spot, Int> {
  var hours_left = Map<Spot, Int>(), waiting = Deque<Spot>()
  for spot in all_spots() {
    if has_reached(spot, goal) {
      hours_left[spot] = 0
      waiting.push_back(spot)
    }
  }

  while waiting.pop_front() is some(next) {
    step_hours = plain.tile(next).ground.hours else continue
    hours = step_hours + hours_left[next]
    for direction in Direction.all {
      spot = next.toward(direction) else continue

      // Her journey ends in the forest, so no way leads out of it.
      if spot.x >= forest_edge { continue }
      if hours_left.get(spot) is some(known) and known <= hours { continue }
      hours_left[spot] = hours
      waiting.push_back(spot)
    }
  }

  hours_left
}
