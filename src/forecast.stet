// What her present stones will make of her food. A forecast runs a copy of the gut forward, so it
// allows for the wear from everything that's ahead in the queue.
import ./digestion { Contents, Mouthful }
import ./gut { Gut, Meal }
import ./plants { Plant }

// A meal that will leave the gut after `hours`, if she neither swallows nor coughs up a stone.
pub data Forecast { meal: Meal, hours: Int }

pub type Verdict = fully | mostly | poorly | barely

pub spec fn verdict_due(meal: Mouthful) -> Verdict {
  if meal.energy() == meal.plant.energy { return :fully }
  if 100 * meal.energy() >= 70 * meal.plant.energy { return :mostly }
  if 100 * meal.energy() >= 35 * meal.plant.energy { :poorly } else { :barely }
}

// How well a meal was ground, by the share of the plant's energy that it yields.
pub fn verdict(meal: Meal) -> Verdict {
  claim (result == :fully) == (meal.grinding >= meal.plant.toughness * meal.plant.hours)
  claim result == verdict_due(meal.as_mouthful())

  match percent_yield(meal) {
    100 => :fully
    70..=99 => :mostly
    35..=69 => :poorly
    else => :barely
  }
}

pub fn percent_yield(meal: Meal) -> Int { 100 * meal.energy() / meal.plant.energy }

// The forecasts are those of the oldest meals, as the rules of digestion give them.
pub spec fn foretell(forecasts: [Forecast], gut: Contents) -> Bool {
  forecasts.size <= gut.foods.size and every at, due in forecasts {
    due.meal.as_mouthful() == gut.meals_due()[at] and due.hours == gut.hours_for(at + 1)
  }
}

// Churns until no food is left.
fn drain(edit stomach: Gut) -> List<Forecast> {
  spec full = (old stomach).contents()
  claim result.size == full.foods.size and foretell(result, full)
  claim stomach.contents().foods.is_empty() and stomach.contents().food_room() == full.food_room()
  claim every plant: Plant { stomach.contents().meal_from(plant) == full.meal_from(plant) }

  var meals = List<Forecast>(), hours = 0
  while not stomach.foods().is_empty() {
    invariant foretell(meals, full)
    invariant meals.size + stomach.contents().foods.size == full.foods.size
    invariant stomach.contents().meals_due() == full.meals_due()[meals.size..]
    invariant every count in 1..=stomach.contents().foods.size {
      hours + stomach.contents().hours_for(count) == full.hours_for(meals.size + count)
    }

    invariant stomach.contents().food_room() == full.food_room()
    invariant every plant: Plant { stomach.contents().meal_from(plant) == full.meal_from(plant) }

    spec now = stomach.contents()
    prove every count in 1..=now.foods.size {
      now.after_hour().hours_for(if now.leaving() is none { count } else { count - 1 })
        == now.hours_for(count) - 1
    } by {
      digestion.an_hour_nearer(now, count)
    }

    prove every plant: Plant { now.after_hour().meal_from(plant) == now.meal_from(plant) } by {
      digestion.waiting_changes_no_meal(now, plant)
    }

    hours += 1
    if stomach.churn() is some(meal) { meals.push(Forecast { meal, hours }) }
  }

  meals
}

// A forecast for each mouthful that's in the gut, oldest first.
pub fn of_queue(take stomach: Gut) -> List<Forecast> {
  claim result.size == (old stomach).contents().foods.size
    and foretell(result, (old stomach).contents())

  drain(edit stomach)
}

// What she'll get from the plant if it's the next that she eats. That's the same whether it fits
// now or she has to wait for room. Returns none if her stones alone leave no room for it.
pub fn of_plant(take stomach: Gut, plant: Plant) -> Forecast? {
  spec gut = (old stomach).contents()
  claim (result is none) == (plant.room > gut.food_room())
  claim if result is some(due) {
    due.meal.as_mouthful() == gut.meal_from(plant)
      and due.hours == gut.hours_for(gut.foods.size) + plant.hours
  }

  wait = drain(edit stomach).last()?.hours else 0
  if not stomach.swallow_plant(plant) { return none }
  [only] = drain(edit stomach) else panic("the gut held just this plant")
  Forecast { ..only, hours: wait + only.hours }
}
