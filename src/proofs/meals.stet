// Why passing time changes nothing that was forecast. The proofs about plans and about inspecting
// both rest on this.
import ../digestion { Mouthful }
import ../floodplain { Direction, Ground }
import ../game { Condition, Game }
import ../plants { Plant }
import ../trips { after_steps }

// The meals that have left her gut, and then those that are due to.
pub spec fn meals_of(condition: Condition) -> List<Mouthful> {
  condition.meals + condition.gut.meals_due()
}

// The meals that she has eaten are the same, and so are the room for any other and what it would
// come to.
pub spec fn has_same_forecasts(before: Condition, after: Condition) -> Bool {
  meals_of(after) == meals_of(before)
    and after.gut.food_room() == before.gut.food_room()
    and every plant: Plant { after.gut.meal_from(plant) == before.gut.meal_from(plant) }
}

pub proof fn an_hour_keeps_forecasts(before: Condition, cost: Int) {
  claim has_same_forecasts(before, before.after_hour(cost))

  prove every plant: Plant {
    before.gut.after_hour().meal_from(plant) == before.gut.meal_from(plant)
  } by {
    digestion.waiting_changes_no_meal(before.gut, plant)
  }
}

pub proof fn a_step_keeps_forecasts(before: Condition) {
  claim every ground: Ground { has_same_forecasts(before, before.after_step(ground)) }

  cost = 5 + before.gut.weight()
  an_hour_keeps_forecasts(before, cost)

  // A step into mud or a stream takes a second hour.
  an_hour_keeps_forecasts(before.after_hour(cost), cost)
}

pub proof fn a_walk_keeps_forecasts(journey: Game, steps: [Direction]) {
  claim has_same_forecasts(journey.condition(), after_steps(journey, steps).condition)

  if not steps.is_empty() {
    earlier = steps[..steps.size - 1]
    a_walk_keeps_forecasts(journey, earlier)
    a_step_keeps_forecasts(after_steps(journey, earlier).condition)
  }
}
