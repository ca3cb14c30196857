import ./floodplain { Floodplain, start }
import ./gut { Gut }
import ./setups { Morsel, crowded_gut, in_a_fix, midway, near, nearly_full, nearly_there }

fn plan_for(journey: Game, goal: Spot) -> Plan { plan(journey, goal) else panic("there's a way") }

test "her limit of 600 applies in the hour that a meal leaves" {
  var journey = nearly_full()
  trip = plan_for(journey, Spot { x: 5, y: 20 })
  go(edit journey, trip.way.steps)
  expect trip.arrival == :with_energy(586) and journey.energy == 586
}

test "a step into the forest wins with her last hour and energy, but no other arrival does" {
  expect plan_for(nearly_there(15, 3), ways.forest).arrival == :with_energy(0)
  (energy, hours_left, ending) =
    each((10, 3, Ending.starved), (100, 2, Ending.too_late), (10, 2, Ending.starved))
  trip = plan_for(nearly_there(energy, hours_left), each(ways.forest, Spot { x: 135, y: 20 }))
  expect trip.arrival == :lost(Loss { ending, hours: 2 })
  expect trip.onward == Onward { detour: 0, hours_to_spare: hours_left - 3 }
}

test "she can be lost in the first of two hours in the mud" {
  var land = Floodplain.new()
  land.tile(Spot { x: 3, y: 20 }).ground = :mud
  trip = plan_for(midway(land, start, 5, 100, Gut.new()), Spot { x: 3, y: 20 })
  expect trip.way.hours == 2 and trip.arrival == :lost(Loss { ending: :starved, hours: 1 })
}

test "a detour counts the way there and back" {
  journey = Game.new(Floodplain.new())
  expect plan_for(journey, Spot { x: 0, y: 23 }).onward == Onward { detour: 7, hours_to_spare: 195 }
  expect plan_for(journey, start).onward == Onward { detour: 0, hours_to_spare: 202 }
}

test "a plant withers by the hours of the whole walk, even if she wouldn't last it" {
  var land = Floodplain.new()
  land.tile(Spot { x: 2, y: 30 }).plant = :fern
  (hour, prospect) = each((59, Prospect.yields(15)), (60, Prospect.withered))
  journey = midway(land, start, each(5, 400), 336 - hour, Gut.new())
  expect plan_for(journey, Spot { x: 2, y: 30 }).plant == (Plant.fern, prospect)
}

test "a plan comes true, and a trip is just its steps" (seed: u32, swallowed: List<Morsel>) {
  before = in_a_fix(seed, swallowed)
  trip = plan(before, Spot { x: 122 + Int(seed) % 16, y: Int(seed) / 16 % 10 }) else return
  var by_hand = copy before, sent = copy before
  for step in trip.way.steps {
    if by_hand.ending() is none { by_hand.act(:walk(step)) }
  }

  hours = by_hand.hour - before.hour
  if by_hand.ending() is some(ending) and ending != :crossed {
    expect trip.arrival == :lost(Loss { ending, hours })
    expect go(edit sent, trip.way.steps) fails Loss { .. }
    expect sent == before
    return
  }

  go(edit sent, trip.way.steps)
  expect sent == by_hand and sent.spot == trip.way.to
  expect trip.way.hours == hours and trip.arrival == :with_energy(sent.energy)
  expect trip.plant?.0 == before.plant_at(sent.spot)
  (plant, prospect) = trip.plant else return
  expect (prospect is :withered) == (sent.plant_at(sent.spot) is none)
  if prospect is not :withered { expect prospect == prospect_of(sent.stomach, plant) }
}

// What her gut really makes of the plant, if she eats it as soon as it fits.
fn prospect_of(take stomach: Gut, plant: Plant) -> Prospect {
  while not stomach.swallow_plant(plant) {
    if stomach.foods().is_empty() { return :no_room }
    _ = stomach.churn()
  }

  loop {
    if stomach.churn() is some(meal) and stomach.foods().is_empty() {
      return :yields(meal.energy())
    }
  }
}

fn east(count: Int) -> List<Direction> { List.filled(count, Direction.east) }

test "a meal that leaves during the walk makes room, but one in the hour of eating doesn't" {
  var one_away = near(:cycad, 1, 300, 300, crowded_gut())
  expect go_and_eat(edit one_away, east(1)) fails :wont_fit(:cycad)

  var two_away = near(:cycad, 2, 300, 300, crowded_gut())
  expect go_and_eat(edit two_away, east(2)) == :cycad
  expect two_away.energy == 314 and two_away.stomach.free_room() == 0
}

test "she won't go and eat if the hour of eating would starve her" {
  steps = each(0, 2)
  var starving = near(:fern, steps, 5 * steps + 3, 300, Gut.new())
  expect go_and_eat(edit starving, east(steps)) fails :lost(Loss { ending: :starved, .. })

  var lasting = near(:fern, steps, 5 * steps + 4, 300, Gut.new())
  expect go_and_eat(edit lasting, east(steps)) == :fern and lasting.energy == 1
}

test "a meal that leaves in the hour of eating saves her" {
  var journey = near(:moss, 1, 15, 300, crowded_gut())
  expect go_and_eat(edit journey, east(1)) == :moss and journey.energy == 43
}

test "she won't go and eat if the hour of eating would be her last" {
  var land = Floodplain.new()
  land.tile(Spot { x: 135, y: 20 }).plant = :fern
  var late = midway(land, Spot { x: 134, y: 20 }, 100, 2, Gut.new())
  expect go_and_eat(edit late, east(1)) fails :lost(Loss { ending: :too_late, hours: 2 })

  var in_time = midway(land, Spot { x: 134, y: 20 }, 100, 3, Gut.new())
  expect go_and_eat(edit in_time, east(1)) == :fern
}

// Walks and eats by hand, and returns what stopped her, if anything.
fn eat_by_hand(edit journey: Game, way: Way) -> Hindrance? {
  (set_out, chosen) = (journey.hour, journey.plant_at(way.to))
  for step in way.steps {
    if journey.ending() is none { journey.act(:walk(step)) }
  }

  if journey.ending() is none | some(:crossed) {
    plant = chosen else return :no_plant
    journey.act(:eat) catch refusal {
      return if refusal is :needs_room(_) { :wont_fit(plant) } else { :withers(plant) }
    }
  }

  :lost(Loss { ending: try journey.ending(), hours: journey.hour - set_out })
}

// Returns what stopped her, if anything.
fn check_going_to_eat(before: Game, way: Way) -> Hindrance? {
  var by_hand = copy before, sent = copy before
  expected = eat_by_hand(edit by_hand, way)
  eaten = go_and_eat(edit sent, way.steps) catch hindrance {
    expect expected == hindrance and sent == before
    return hindrance
  }

  expect expected is none and sent == by_hand and before.plant_at(way.to) == eaten
  expect sent.history[before.history.size..].filter(event => event is :ate(_)) == [:ate(eaten)]
  expect forecast.of_queue(sent.stomach).last()?.meal
    == forecast.of_plant(before.stomach, eaten)?.meal
  none
}

test "going to eat is just walking and eating by hand" (seed: u32, swallowed: List<Morsel>) {
  before = in_a_fix(seed, swallowed)
  goal = Spot { x: before.spot.x - 3 + Int(seed) % 7, y: 3 + Int(seed) / 7 % 5 }
  if ways.find(before.plain, before.spot, goal) is some(way) { _ = check_going_to_eat(before, way) }
}

test "going to eat agrees with doing it by hand for each reason that she's refused, and when she isn't" {
  var outcomes = List<Hindrance?>()
  for seed in 0..150 {
    before = in_a_fix(seed, List.filled(seed % 7, Morsel.plant(:ginkgo)))
    goal = Spot { x: before.spot.x - 2 + seed % 5, y: 4 + seed % 3 }
    way = ways.find(before.plain, before.spot, goal) else continue
    outcomes.push(check_going_to_eat(before, way))
  }

  // The trips have to keep meeting the cases that they're here for.
  expect outcomes.has(none) and outcomes.any(outcome => outcome is some(:lost(_)))
  expect outcomes.any(outcome => outcome is some(:no_plant))
  expect outcomes.any(outcome => outcome is some(:withers(_)))
  expect outcomes.any(outcome => outcome is some(:wont_fit(_)))
}
