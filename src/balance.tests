// Simple automatic players, which show that floodplains can be crossed and that stones matter. They
// differ only in the stones that they go for.
import ./floodplain { Direction, Floodplain, Spot, all_spots, forest_edge }
import ./forecast
import ./game { Action, Ending, Game, max_energy }
import ./landscape
import ./plants { Plant }
import ./stones { Stone }

type Habit = no_stones | stones_on_the_way | detours_to_bars

// A player looks for food and stones up to `sight` hours away, and stops swallowing stones once
// they give `extra_grind` more than the plants around her need.
data Player { habit: Habit, sight: Int = 7, extra_grind: Int = 4 }

data Errand { spot: Spot, action: Action, merit: Int }

// The hours from the nearest of `sources` to each spot that's at most `limit` hours away.
fn hours_from(plain: Floodplain, sources: [Spot], limit: Int) -> Map<Spot, Int> {
  var hours = Map<Spot, Int>()
  var frontier = Heap.of(sources.map(spot => (0, spot)), (a, b) => a.0 < b.0)
  while frontier.pop((a, b) => a.0 < b.0) is some((so_far, spot)) {
    if hours.has(spot) or so_far > limit { continue }
    hours[spot] = so_far
    for direction in Direction.all {
      next = spot.toward(direction) else continue
      step = plain.tile(next).ground.hours else continue
      if not hours.has(next) { frontier.push((so_far + step, next), (a, b) => a.0 < b.0) }
    }
  }

  hours
}

fn Game.step_along(edit self, hours_left: Map<Spot, Int>) {
  direction = Direction.all.min_by(way => {
    (if @spot.toward(way) is some(next) { hours_left.get(next) } else { none }) else Int.max_value()
  })

  @try_to(:walk(direction else panic("there are four directions")))
}

fn Game.try_to(edit self, action: Action) {
  if @ending() is none {
    @act(action) catch refusal { panic("the player was refused: {refusal}") }
  }
}

fn Game.run_errand(edit self, errand: Errand) {
  hours_left = hours_from(@plain, [errand.spot], 30)
  while @spot != errand.spot and @ending() is none { @step_along(hours_left) }

  // The drought may have got there first.
  if errand.action is not :eat or @plant_at(@spot) is not none { @try_to(errand.action) }
}

// Her energy once the food in her gut has gone through, if she keeps walking.
fn Game.reserves(self) -> Int {
  meals = forecast.of_queue(@stomach)
  @energy + meals.sum(due => due.meal.energy()) - (meals.last()?.hours else 0) * @walking_cost()
}

fn Game.wants_stone(self, player: Player, stone: Stone) -> Bool {
  player.habit != :no_stones
    and stone.bite() >= 4 * stone.rock.weight
    and stone.rock.room <= @stomach.free_room()
    and @stomach.stones().sum(own => own.rock.room) + stone.rock.room <= 7
    and @stomach.grind()
      < 14 + @spot.x / 7 + player.extra_grind + (if stone.rock.is_good() { 8 } else { 0 })
}

// A stone that isn't worth its weight. On a gravel bar, her standards go up.
fn Game.find_poor_stone(self) -> Int? {
  least_bite = if @plain.tile(@spot).ground is :gravel { 4 } else { 2 }
  @stomach.queue.find_where(
    item => item is :stone(own) and own.bite() < least_bite * own.rock.weight
  )
}

// The best thing to swallow nearby, of those that are worth their detour.
fn Game.best_errand(self, player: Player, hours_left: Map<Spot, Int>) -> Errand? {
  reserves = @reserves()
  hour_cost = @walking_cost() + reserves / 80
  outlook = Plant.all.map(plant => forecast.of_plant(@stomach, plant))
  var errands = List<Errand>()
  for spot, hours in hours_from(@plain, [@spot], player.sight) {
    if spot.x >= forest_edge { continue }
    cost = (hours + hours_left[spot] - hours_left[@spot] + 1) * hour_cost

    if reserves < max_energy - 50
        and @plant_at(spot) is some(plant)
        and plant.room <= @stomach.free_room()
        and outlook[Int(plant)] is some(due) {
      gain = due.meal.energy() - 3 * plant.hours - cost
      errands.push(Errand { spot, action: :eat, merit: 10 * gain / (hours + 1) })
    }

    best = @find_best_stone(spot) else continue
    stone = @plain.tile(spot).stones[best]
    if @wants_stone(player, stone) {
      errands.push(Errand {
        spot,
        action: :gulp(best),
        merit: 10 * (20 * stone.bite() - cost) / (hours + 1),
      })
    }
  }

  errands.filter(errand => errand.merit > 0).max_by(errand => errand.merit)
}

// Forages along the way until she's at one of `goals`, and has taken what's worth having there.
fn Game.travel(edit self, player: Player, goals: [Spot]) {
  hours_left = hours_from(@plain, goals, Int.max_value())
  while @ending() is none {
    if @find_poor_stone() is some(at) {
      @try_to(:cough(at))
    } else if @best_errand(player, hours_left) is some(errand) {
      @run_errand(errand)
    } else if hours_left[@spot] > 0 {
      @step_along(hours_left)
    } else if @stomach.free_room() < 2 and not @stomach.foods().is_empty() {
      @try_to(:rest)  // to make room for a stone
    } else {
      return
    }
  }
}

fn play(seed: Int, player: Player) -> Game {
  var journey = Game.new(landscape.generate(seed))
  if player.habit is :detours_to_bars {
    for bar in journey.plain.streams.filter_map(stream => stream.bar) {
      if bar.x < 110 and journey.stomach.grind() < 26 { journey.travel(player, [bar]) }
    }
  }

  journey.travel(player, all_spots().filter(spot => spot.x == forest_edge))
  journey
}

fn wins(player: Player) -> Int {
  var count = 0
  for seed in 0..40 {
    if play(seed, player).ending() == :crossed { count += 1 }
  }

  count
}

// Whether any of a range of players gets across.
fn can_be_won(seed: Int) -> Bool {
  for extra_grind in [4, 0, -4, 8, -8] {
    for sight in [7, 10, 5, 14] {
      for habit in [Habit.detours_to_bars, :stones_on_the_way] {
        if play(seed, Player { habit, sight, extra_grind }).ending() == :crossed { return true }
      }
    }
  }

  false
}

test "of 40 floodplains, none is crossed without stones, and more with detours for good ones" {
  set_time_limit(120s)
  with_detours = wins(Player { habit: :detours_to_bars })
  expect wins(Player { habit: :no_stones }) == 0
  expect with_detours >= 34 and wins(Player { habit: :stones_on_the_way }) <= with_detours - 5
}

test "each of the first 200 floodplains can be won" {
  set_time_limit(120s)
  for seed in 0..200 { expect can_be_won(seed) }
}
