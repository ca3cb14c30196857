// Proves that a plan tells the truth, of the real plan and the real trip. The program doesn't call
// this.
import ../floodplain { Direction, Spot }
import ../game { Game }
import ../landscape
import ../trips { after_steps }
import ../ways
import ./meals

// She plans a trip and goes at once. It's refused just if the plan said that she'd lose, and
// otherwise she arrives when and as it said, and finds the plant as it said.
pub fn plan_comes_true(take journey: Game, goal: Spot) -> ProofOnly<Bool> {
  proved require landscape.has_forest(journey.plain)
  claim result

  plan = trips.plan(journey, goal) else return proof_only(true)
  set_out = journey.hour
  proof keeps_to_time(journey, plan.way.steps)
  proof meals.a_walk_keeps_forecasts(journey, plan.way.steps)
  trips.go(edit journey, plan.way.steps) catch _ { return proof_only(plan.arrival is :lost(_)) }

  spec gut = journey.stomach.contents()
  spec finds_it = match plan.plant {
    some((plant, :yields(energy))) => journey.living_plant(journey.spot) == plant
      and plant.room <= gut.food_room()
      and gut.meal_from(plant).energy() == energy
    some((plant, :no_room)) =>
      journey.living_plant(journey.spot) == plant and plant.room > gut.food_room()
    some((_, :withered)) | none => journey.living_plant(journey.spot) is none
  }

  proof_only(
    ways.is_at(journey.spot, goal)
      and journey.spot == plan.way.to
      and journey.hour == set_out + plan.way.hours
      and plan.arrival == :with_energy(journey.energy)
      and finds_it
  )
}

// Unless she's lost on the way, steps end where and when the ground says.
pub proof fn keeps_to_time(journey: Game, steps: [Direction]) {
  require landscape.has_forest(journey.plain)

  spec end = after_steps(journey, steps)
  claim if ways.leg_of(journey.plain, journey.spot, steps) is some(leg) and not end.is_lost() {
    end.spot == leg.to and end.condition.hour == journey.hour + leg.hours
  }

  if not steps.is_empty() { keeps_to_time(journey, steps[..steps.size - 1]) }
}
