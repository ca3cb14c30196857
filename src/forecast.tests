import ./setups { granite, gut_of, sandstone }
import ./stones { Stone }

fn verdict_on(stomach: Gut, plant: Plant) -> Verdict? {
  of_plant(stomach, plant).map(forecast => verdict(forecast.meal))
}

test "with no stones she can handle only moss" {
  expect Plant.all.filter(plant => verdict_on(Gut.new(), plant) == :fully) == [:moss]
  expect verdict_on(Gut.new(), :cycad) == :barely
}

test "a forecast allows for the wear from the food that's ahead" {
  var stomach = gut_of([sandstone, sandstone, sandstone])
  expect verdict_on(stomach, :fern) == :fully
  for _ in 0..5 { expect stomach.swallow_plant(:horsetail) }
  expect verdict_on(stomach, :fern) == :poorly
  expect of_plant(stomach, :fern)?.hours == 5 * 3 + 6
}

test "there's no forecast for a plant that her stones leave no room for" {
  stomach = gut_of([granite; 5])
  expect verdict_on(stomach, :fern) == :fully and verdict_on(stomach, :cycad) is none
}

test "a forecast comes true, whatever she eats afterward" (
  pebbles: List<Stone>,
  earlier: List<Plant>,
  churns: u8,
  plant: Plant,
  later: List<Plant>,
) {
  var stomach = gut_of(pebbles.first_items(5))
  for each_plant in earlier { _ = stomach.swallow_plant(each_plant) }
  for _ in 0..churns % 16 { _ = stomach.churn() }

  promised = of_plant(stomach, plant) else {
    expect stomach.stones().sum(stone => stone.rock.room) + plant.room > 12
    return
  }

  expected = of_queue(stomach) + [promised]
  var actual = List<Forecast>(), is_eaten = false, hours = 0
  while actual.size < expected.size {
    // She eats the plant as soon as it fits.
    if not is_eaten {
      is_eaten = stomach.swallow_plant(plant)
    } else if later.get(hours) is some(other) {
      _ = stomach.swallow_plant(other)
    }

    hours += 1
    if stomach.churn() is some(meal) { actual.push(Forecast { meal, hours }) }
  }

  expect actual == expected
}
