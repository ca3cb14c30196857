// Proves that a plan tells the truth, of the real plan and the real trip. The program doesn't call
// this.
import ../floodplain { Direction, Spot }
import ../digestion
import ../game { Condition, Game }
import ../landscape
import ../plants { Plant }
import ../trips { after_steps }
import ../ways

// She plans a trip and goes at once. It's refused just if the plan said that she'd lose, and
// otherwise she arrives when and as it said, and finds the plant as it said.
pub fn plan_comes_true(take journey: Game, goal: Spot) -> ProofOnly<Bool> {
  proved require landscape.has_forest(journey.plain)
  claim result

  plan = trips.plan(journey, goal) else return proof_only(true)
  set_out = journey.hour
  proof keeps_to_time(journey, plan.way.steps)
  proof changes_no_meal(journey, plan.way.steps)
  trips.go(edit journey, plan.way.steps) catch _ { return proof_only(plan.arrival is :lost(_)) }

  spec gut = journey.stomach.contents()
  spec finds_it = match plan.plant {
    some((plant, :yields(energy))) => journey.living_plant(journey.spot) == plant
      and plant.room <= gut.food_room()
      and gut.meal_from(plant).energy() == energy
    some((plant, :no_room)) =>
      journey.living_plant(journey.spot) == plant and plant.room > gut.food_room()
    some((_, :withered)) | none => journey.living_plant(journey.spot) is none
  }

  proof_only(
    ways.is_at(journey.spot, goal)
      and journey.spot == plan.way.to
      and journey.hour == set_out + plan.way.hours
      and plan.arrival == :with_energy(journey.energy)
      and finds_it
  )
}

// Unless she's lost on the way, steps end where and when the ground says.
pub proof fn keeps_to_time(journey: Game, steps: [Direction]) {
  require landscape.has_forest(journey.plain)

  spec end = after_steps(journey, steps)
  claim if ways.leg_of(journey.plain, journey.spot, steps) is some(leg) and not end.is_lost() {
    end.spot == leg.to and end.condition.hour == journey.hour + leg.hours
  }

  if not steps.is_empty() { keeps_to_time(journey, steps[..steps.size - 1]) }
}

pub spec fn has_same_prospects(before: Condition, after: Condition) -> Bool {
  after.gut.food_room() == before.gut.food_room()
    and every plant: Plant { after.gut.meal_from(plant) == before.gut.meal_from(plant) }
}

pub proof fn changes_no_meal(journey: Game, steps: [Direction]) {
  claim has_same_prospects(journey.condition(), after_steps(journey, steps).condition)

  if not steps.is_empty() {
    changes_no_meal(journey, steps[..steps.size - 1])
    before = after_steps(journey, steps[..steps.size - 1]).condition
    cost = 5 + before.gut.weight()
    an_hour_changes_no_prospect(before, cost)
    an_hour_changes_no_prospect(before.after_hour(cost), cost)
  }
}

proof fn an_hour_changes_no_prospect(before: Condition, cost: Int) {
  claim has_same_prospects(before, before.after_hour(cost))

  prove every plant: Plant {
    before.gut.after_hour().meal_from(plant) == before.gut.meal_from(plant)
  } by {
    digestion.waiting_changes_no_meal(before.gut, plant)
  }
}
