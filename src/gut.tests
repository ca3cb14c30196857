import ./setups { granite, gut_of, quartz }

test "stones and food share the room, down to the last unit" {
  var gut = gut_of([granite, quartz], [:cycad, :cycad, :fern])
  expect gut.free_room() == 1
  expect not gut.swallow_plant(:fern) and not gut.swallow_stone(granite)
  expect gut.swallow_stone(quartz) and gut.free_room() == 0
  expect not gut.swallow_plant(:moss)
}

test "stones add weight and grinding, and food adds neither" {
  gut = gut_of([granite, quartz], [:cycad])
  expect gut.weight() == 4 and gut.grind() == 28
  expect Gut.new().weight() == 0 and Gut.new().grind() == 2
}

test "she can cough up a stone, but not food" {
  var gut = gut_of([granite, quartz], [:fern])
  expect gut.cough_up(each(-1, 2, 3)) is none
  expect gut.cough_up(0) == granite
  expect gut == gut_of([quartz], [:fern])
}

// The meals that leave in the next `hours`, each with its energy.
fn digest(edit gut: Gut, hours: Int) -> List<(Plant, Int)> {
  var meals = List<(Plant, Int)>()
  for _ in 0..hours {
    if gut.churn() is some(meal) { meals.push((meal.plant, meal.energy())) }
  }

  meals
}

test "quick food waits behind slow food" {
  var gut = gut_of([], [:fern, :moss])
  expect digest(edit gut, 5) == []
  expect digest(edit gut, 1) == [(:fern, 15)]
  expect digest(edit gut, 3) == [(:moss, 15)]
  expect gut.free_room() == capacity
}

test "a stone that's swallowed halfway through a meal counts for the other half" {
  var gut = gut_of([], [:fern])
  _ = digest(edit gut, 3)
  expect gut.swallow_stone(quartz)

  // Three hours of 2 and three of 10 make 36 of the 96 that a fern needs.
  expect digest(edit gut, 3) == [(:fern, 45)]
}

test "a stone that's coughed up halfway leaves its work behind" {
  var gut = gut_of([quartz], [:fern])
  _ = digest(edit gut, 3)
  expect gut.cough_up(0) == Stone { rock: :quartz, edge: 982 }
  expect digest(edit gut, 3) == [(:fern, 45)]
}

test "stones don't wear on moss or in an empty gut" {
  var gut = gut_of([quartz], [:moss])
  _ = digest(edit gut, 50)
  expect gut.stones() == [quartz]
}
