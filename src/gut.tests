const quartz = Stone { rock: :quartz, edge: 1000 }
const granite = Stone { rock: :granite, edge: 1000 }

fn gut_of(pebbles: [Stone], foods: [Plant]) -> Gut {
  var gut = Gut.new()
  for stone in pebbles { expect gut.swallow_stone(stone) }
  for plant in foods { expect gut.swallow_plant(plant) }
  gut
}

test "stones and food share the room, down to the last unit" {
  var gut = gut_of([granite, quartz], [:cycad, :cycad, :fern])
  expect gut.free_room() == 1
  expect not gut.swallow_plant(:fern) and not gut.swallow_stone(granite)
  expect gut.swallow_stone(quartz) and gut.free_room() == 0
  expect not gut.swallow_plant(:moss)
}

test "stones add weight and grinding, and food adds neither" {
  gut = gut_of([granite, quartz], [:cycad])
  expect gut.weight() == 4 and gut.grind() == 28
  expect Gut.new().weight() == 0 and Gut.new().grind() == 2
}

test "she can cough up a stone, but not food" {
  var gut = gut_of([granite, quartz], [:fern])
  expect gut.cough_up(each(-1, 2, 3)) is none
  expect gut.cough_up(0) == granite
  expect gut == gut_of([quartz], [:fern])
}
