import ./floodplain { Direction }

// Every spot that she can walk to without entering the forest, and the forest's edge.
fn reachable(plain: Floodplain) -> Set<Spot> {
  var seen = Set.of([start]), to_visit: List<Spot> = [start]
  while to_visit.pop() is some(spot) {
    if spot.x >= forest_edge { continue }
    for direction in Direction.all {
      next = spot.toward(direction) else continue
      if plain.tile(next).ground.hours is not none and not seen.has(next) {
        seen.add(next)
        to_visit.push(next)
      }
    }
  }

  seen
}

test "a seed always gives the same floodplain, and the next gives another" {
  expect generate(7) == generate(7) and generate(7) != generate(8)
}

test "she can walk to the forest, and to all of every streambed" {
  plain = generate(each(0..60))
  within_reach = reachable(plain)
  expect plain.tile(start).ground.hours is not none
  expect within_reach.any(spot => plain.tile(spot).ground is :forest)
  for spot in all_spots() {
    if plain.tile(spot).ground is :stream | :gravel { expect within_reach.has(spot) }
  }
}

test "some streams have a gravel bar, well off the straight way, and some have none" {
  streams = generate(each(0..60)).streams
  bars = streams.filter_map(stream => stream.bar)
  expect streams.size == 6 and 2 <= bars.size <= 3
  expect bars.all(bar => (bar.y - start.y).abs() >= 8)
}
