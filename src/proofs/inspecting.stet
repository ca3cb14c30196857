// Proves that inspecting tells the truth, of the real forecast and the real game. The program
// doesn't call this.
import ../digestion { Mouthful }
import ../floodplain { Spot }
import ../forecast
import ../game { Action, Game }
import ../landscape
import ../plants { Plant }
import ../trips { after_steps }
import ../ways
import ./meals { meals_of }
import ./trips as trip_proofs

// She inspects a plant, walks and rests as she likes, eats it, and then walks, rests and eats as
// she likes. The meal that leaves in that plant's turn is the one that was promised.
pub fn forecast_comes_true(
  take journey: Game,
  plant: Plant,
  on_the_way: [Action],
  afterward: [Action],
) -> ProofOnly<Bool> {
  claim result

  promised = forecast.of_plant(journey.stomach, plant) else return proof_only(true)
  spec meal = promised.meal.as_mouthful()
  spec turn = all_meals(journey).size
  for action in on_the_way {
    invariant all_meals(journey).size == turn
      and journey.stomach.contents().meal_from(plant) == meal

    if action is :walk(_) | :rest { attempt(edit journey, action) }
  }

  if journey.plant_at(journey.spot) != plant { return proof_only(true) }
  proof keeps_promises(journey, :eat)
  journey.act(:eat) catch _ { return proof_only(true) }
  for action in afterward {
    invariant all_meals(journey).get(turn) == meal

    if action is :walk(_) | :rest | :eat { attempt(edit journey, action) }
  }

  spec digested = journey.condition().meals
  proof_only(turn >= digested.size or digested[turn] == meal)
}

// She inspects the plant at the goal, goes and eats it, and then walks, rests and eats as she
// likes. The trip takes the way's hours and one more, and adds just one meal to those that she had
// coming. The meal that leaves in its turn is the one that was promised.
pub fn trip_to_eat_comes_true(
  take journey: Game,
  goal: Spot,
  afterward: [Action],
) -> ProofOnly<Bool> {
  proved require landscape.has_forest(journey.plain)
  claim result

  way = ways.find(journey.plain, journey.spot, goal) else return proof_only(true)
  inspected = journey.plant_at(goal)
  due = if inspected is some(plant) { forecast.of_plant(journey.stomach, plant) } else { none }
  spec before = journey
  proof trip_proofs.keeps_to_time(journey, way.steps)
  proof meals.a_walk_keeps_forecasts(journey, way.steps)
  eaten = trips.go_and_eat(edit journey, way.steps) catch _ { return proof_only(true) }
  promised = due else return proof_only(false)

  spec meal = promised.meal.as_mouthful()
  spec turn = all_meals(before).size
  proof eating_adds_one_meal(after_steps(before, way.steps), eaten)
  spec is_as_promised = inspected == eaten
    and journey.spot == goal
    and journey.hour == before.hour + way.hours + 1
    and all_meals(journey) == all_meals(before) + [meal]

  for action in afterward {
    invariant all_meals(journey).get(turn) == meal

    if action is :walk(_) | :rest | :eat { attempt(edit journey, action) }
  }

  spec digested = journey.condition().meals
  proof_only(is_as_promised and (turn >= digested.size or digested[turn] == meal))
}

spec fn all_meals(journey: Game) -> List<Mouthful> { meals_of(journey.condition()) }

fn attempt(edit journey: Game, action: Action) {
  proved require action is :walk(_) | :rest | :eat
  claim all_meals(old journey).is_prefix_of(all_meals(journey))
  claim if action is not :eat {
    all_meals(journey) == all_meals(old journey) and every plant: Plant {
      journey.stomach.contents().meal_from(plant)
        == (old journey).stomach.contents().meal_from(plant)
    }
  }

  proof keeps_promises(journey, action)
  journey.act(action) catch _ {}
}

// Walking and resting change no meal, and eating adds just the one that was forecast.
proof fn keeps_promises(journey: Game, action: Action) {
  spec (before, after) = (journey.condition(), journey.condition_after(action))
  claim if action is :walk(_) | :rest {
    meals_of(after) == meals_of(before)
      and every plant: Plant { after.gut.meal_from(plant) == before.gut.meal_from(plant) }
  }

  claim if action is :eat and journey.living_plant(journey.spot) is some(plant) {
    meals_of(after) == meals_of(before) + [before.gut.meal_from(plant)]
  }

  if action is :walk(_) {
    meals.a_step_keeps_forecasts(before)
  } else {
    meals.an_hour_keeps_forecasts(game.Condition { ..before, gut: journey.move(action).gut }, 3)
    if journey.living_plant(journey.spot) is some(plant) {
      digestion.eating_changes_no_earlier_meal(before.gut, plant)
    }
  }
}

proof fn eating_adds_one_meal(arrival: trips.Progress, plant: Plant) {
  spec before = arrival.condition
  claim meals_of(arrival.after_eating(plant).condition)
    == meals_of(before) + [before.gut.meal_from(plant)]

  digestion.eating_changes_no_earlier_meal(before.gut, plant)
}
