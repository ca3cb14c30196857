// Every spot that she can walk to without entering the forest, and the forest's edge.
fn reachable(plain: Floodplain) -> Set<Spot> {
  var seen = Set.of([start]), to_visit: List<Spot> = [start]
  while to_visit.pop() is some(spot) {
    if spot.x >= forest_edge { continue }
    for direction in Direction.all {
      next = spot.toward(direction) else continue
      if plain.tile(next).ground.hours is not none and not seen.has(next) {
        seen.add(next)
        to_visit.push(next)
      }
    }
  }

  seen
}

test "a seed always gives the same floodplain, and the next gives another" {
  expect generate(7) == generate(7) and generate(7) != generate(8)
}

test "she can walk to the forest, and to all of every streambed" {
  plain = generate(each(0..60))
  within_reach = reachable(plain)
  expect plain.tile(start).ground.hours is not none
  expect within_reach.any(spot => plain.tile(spot).ground is :forest)
  for spot in all_spots() {
    if plain.tile(spot).ground is :stream | :gravel { expect within_reach.has(spot) }
  }
}

test "some streams have a gravel bar, well off the straight way, and some have none" {
  streams = generate(each(0..60)).streams
  bars = streams.filter_map(stream => stream.bar)
  expect streams.size == 6 and 2 <= bars.size <= 3
  expect bars.all(bar => (bar.y - start.y).abs() >= 8)
}

test "stones lie only in streambeds, and good ones only at the bars that the map shows" {
  plain = generate(each(0..60))
  var good_stones = 0
  for spot in all_spots() {
    for stone in plain.tile(spot).stones {
      expect plain.tile(spot).ground is :stream | :gravel
      if stone.rock is :quartz | :granite {
        good_stones += 1
        expect plain.streams.any(
          stream => stream.rock == stone.rock
            and stream.bar is some(bar)
            and bar.distance(spot) <= 6
        )
      }
    }
  }

  expect good_stones >= 6 * plain.streams.count(stream => stream.bar is not none)
}

test "each stream has the stones that the map shows for it, and off its bar no better ones" {
  plain = generate(each(0..60))
  for stream in plain.streams {
    stones = all_spots()
      .filter(
        spot => plain.tile(spot).ground is :stream and (spot.x - stream.course[spot.y]).abs() <= 5
      )
      .flat_map(spot => plain.tile(spot).stones)
    rock = if stream.bar is none { stream.rock } else { Rock.mudstone }
    expect stones.size >= 6 and stones.all(stone => stone.rock == rock)
  }
}

test "plants are tougher in the east" {
  plain = generate(each(0..20))
  west = all_spots().filter(spot => spot.x < 40).filter_map(spot => plain.tile(spot).plant)
  east = all_spots().filter(spot => spot.x >= 100).filter_map(spot => plain.tile(spot).plant)
  expect west.sum(plant => plant.toughness) / west.size
    < east.sum(plant => plant.toughness) / east.size
}
