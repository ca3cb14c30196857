// What her present stones will make of her food. A forecast runs a copy of the gut forward, so it
// allows for the wear from everything that's ahead in the queue.
import ./gut { Gut, Meal }
import ./plants { Plant }

// A meal that will leave the gut after `hours`, if she neither swallows nor coughs up a stone.
pub data Forecast { meal: Meal, hours: Int }

pub type Verdict = fully | mostly | poorly | barely

// How well a meal was ground, by the share of the plant's energy that it yields.
pub fn verdict(meal: Meal) -> Verdict {
  claim (result == :fully) == (meal.grinding >= meal.plant.toughness * meal.plant.hours)

  match percent_yield(meal) {
    100 => :fully
    70..=99 => :mostly
    35..=69 => :poorly
    else => :barely
  }
}

pub fn percent_yield(meal: Meal) -> Int { 100 * meal.energy() / meal.plant.energy }

// Churns until no food is left.
fn drain(edit stomach: Gut) -> List<Forecast> {
  var meals = List<Forecast>(), hours = 0
  while not stomach.foods().is_empty() {
    hours += 1
    if stomach.churn() is some(meal) { meals.push(Forecast { meal, hours }) }
  }

  meals
}

// A forecast for each mouthful that's in the gut, oldest first.
pub fn of_queue(take stomach: Gut) -> List<Forecast> { drain(edit stomach) }

// What she'll get from the plant if it's the next that she eats. That's the same whether it fits
// now or she has to wait for room. Returns none if her stones alone leave no room for it.
pub fn of_plant(take stomach: Gut, plant: Plant) -> Forecast? {
  wait = drain(edit stomach).last()?.hours else 0
  if not stomach.swallow_plant(plant) { return none }
  [only] = drain(edit stomach) else panic("the gut held just this plant")
  Forecast { ..only, hours: wait + only.hours }
}
