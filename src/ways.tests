import random
import ./floodplain { Ground, start }
import ./landscape
import ./setups { key_for, quartz_bar, to_the_quartz }

fn keys_of(way: Way?) -> Text? { (try way).steps.map(key_for).join("") }

fn land_with(grounds: [(Int, Int, Ground)]) -> Floodplain {
  var land = Floodplain.new()
  for (x, y, ground) in grounds { land.tile(Spot { x, y }).ground = ground }
  land
}

test "the way to the first bar of floodplain 42" {
  way = find(landscape.generate(42), start, quartz_bar)
  expect keys_of(way) == to_the_quartz and way?.hours == 48
}

test "of equally quick steps she prefers east, then north, south and west" {
  (x, y, keys) = each((11, 9, "dw"), (11, 11, "ds"), (9, 9, "wa"), (9, 11, "sa"), (13, 10, "dwdds"))
  land = land_with([(12, 10, :pool)])
  expect keys_of(find(land, Spot { x: 10, y: 10 }, Spot { x, y })) == keys
}

test "she goes around mud only if that's as quick" {
  land = land_with([(3, 20, :mud), (4, 20, :mud), (5, 20, :stream)])
  expect keys_of(find(land, start, Spot { x: 4, y: 20 })) == "dd"
  expect keys_of(find(land, start, Spot { x: 6, y: 20 })) == "wdddds"
}

test "a goal in the forest means the nearest forest" {
  land = land_with([(135, 5, :thicket), (135, 4, :mud)])
  way = find(land, Spot { x: 134, y: 5 }, each(forest, Spot { x: 139, y: 0 }))
  expect keys_of(way) == "sdd" and way?.to == Spot { x: 136, y: 6 } and way?.hours == 3
}

test "no other way enters the forest" {
  land = land_with([(134, 0, :pool), (135, 1, :pool)])
  expect find(land, start, Spot { x: 135, y: 0 }) is none
}

test "there's no way onto a pool or a thicket, and the way to her own spot has no steps" {
  land = land_with([(3, 20, each(Ground.pool, Ground.thicket))])
  expect find(land, start, Spot { x: 3, y: 20 }) is none
  expect find(land, start, start) == Way { from: start, steps: [], to: start, hours: 0 }
}

// A plain model, which goes forward from her. It always extends the quickest walk, or of several
// the one that she prefers, and returns the keys and hours of the first to arrive.
fn first_to_arrive(land: Floodplain, from: Spot, goal: Spot) -> (Text, Int)? {
  var seen = Set<Spot>(), walks: List<(Int, Text, Spot)> = [(0, "", from)]
  while walks.find_min_by(walk => (walk.0, walk.1[..])) is some(at) {
    (hours, ranks, spot) = walks.swap_remove(at)
    if spot == goal or (spot.x >= 136 and goal.x >= 136) {
      return (ranks.replace("1", "d").replace("2", "w").replace("3", "s").replace("4", "a"), hours)
    }

    if seen.has(spot) or spot.x >= 136 { continue }
    seen.add(spot)
    for (rank, dx, dy) in [("1", 1, 0), ("2", 0, -1), ("3", 0, 1), ("4", -1, 0)] {
      next = floodplain.spot_at(spot.x + dx, spot.y + dy) else continue
      ground = land.tile(next).ground
      if ground is :pool | :thicket or seen.has(next) { continue }
      walks.push((hours + if ground is :mud | :stream { 2 } else { 1 }, "{ranks}{rank}", next))
    }
  }

  none
}

fn check_way(land: Floodplain, from: Spot, goal: Spot) {
  way = find(land, from, goal)
  expected = first_to_arrive(land, from, goal)
  expect keys_of(way) == expected?.0 and way?.hours == expected?.1
}

// The patch is 6 by 6, with the forest to its east and thorns all around.
test "the way agrees with a plain model on any patch of ground" (seed: u32, from: u8, goal: u8) {
  var rng = random.new(seed), land = Floodplain.new()
  for spot in all_spots() {
    if spot.x >= 136 { continue }
    is_in_patch = spot.x >= 130 and spot.y < 6
    land.tile(spot).ground = if is_in_patch { Ground.all[rng.below(7)] } else { :thicket }
  }

  check_way(
    land,
    Spot { x: 130 + Int(from) % 6, y: Int(from) / 6 % 6 },
    Spot { x: 130 + Int(goal) % 8, y: Int(goal) / 8 % 6 },
  )
}

test "the way agrees with the model on real floodplains, to each bar, back again and to the forest" {
  land = landscape.generate(each(0..3))
  check_way(land, start, forest)
  for bar in land.streams.filter_map(stream => stream.bar) {
    check_way(land, start, bar)
    check_way(land, bar, start)
  }
}
