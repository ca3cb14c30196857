import ./floodplain { Tile }
import ./setups { granite, quartz }

// Only this file may fill in a Game's fields, so `midway` in setups.tests has it do that.
pub fn from_fields(
  plain: Floodplain,
  spot: Spot,
  stomach: Gut,
  energy: Int,
  hour: Int,
  history: List<Event>,
) -> Game {
  Game { plain, spot, stomach, energy, hour, history }
}

// A game on bare meadow, with these tiles under her and then to her east.
fn game_on(tiles: [Tile]) -> Game {
  var plain = Floodplain.new()
  for offset, tile in tiles { plain.tile(Spot { ..start, x: start.x + offset }) = tile }
  Game.new(plain)
}

const meadow = Tile { ground: :meadow }

test "mud takes twice the time and the energy of meadow" {
  var game = game_on([meadow, meadow, Tile { ground: :mud }])
  game.act(:walk(:east))
  expect (game.hour, game.energy) == (1, 395)
  game.act(:walk(:east))
  expect (game.hour, game.energy, game.spot.x) == (3, 385, start.x + 2)
}

test "she can't walk into a pool, a thicket or off the plain" {
  ground = each(Ground.pool, Ground.thicket)
  var game = game_on([meadow, Tile { ground }])
  expect game.act(:walk(:east)) fails :blocked(_)
  for _ in 0..start.x { game.act(:walk(:west)) }
  expect game.act(:walk(:west)) fails :off_the_plain
  expect game.hour == start.x
}

test "she starves if she never eats" {
  var game = game_on([])
  while game.ending() is none { game.act(:walk(:east)) }
  expect game.ending() == :starved and game.hour == 80
  expect game.act(:rest) fails :journey_is_over
}

test "the last step counts, even with her last hour and her last energy" {
  var game = Game {
    ..game_on([]),
    spot: Spot { x: forest_edge - 1, y: 0 },
    hour: deadline - 1,
    energy: 1,
  }

  game.act(:walk(:east))
  expect game.ending() == :crossed
}

test "time can run out halfway through the mud" {
  var game = Game { ..game_on([meadow, Tile { ground: :mud }]), hour: deadline - 1 }
  game.act(:walk(:east))
  expect game.ending() == :too_late and game.energy == 395
}

test "the drought withers plants from the west, and reaches the forest at the deadline" {
  game = game_on([Tile { ground: :meadow, plant: :fern }])
  expect game.dry_columns() == 0 and game.plant_at(start) == :fern
  expect Game { ..game, hour: 100 }.plant_at(start) is none
  expect Game { ..game, hour: deadline - 1 }.dry_columns() == forest_edge - 1
  expect Game { ..game, hour: deadline }.dry_columns() == forest_edge
}

test "a fern that's eaten with good stones feeds her six hours later" {
  var game = game_on([Tile { ground: :gravel, plant: :fern, stones: [granite] }])
  game.act(:gulp(0))
  game.act(:eat)
  expect game.act(:eat) fails :no_plant_here
  expect game.act(:gulp(0)) fails :no_stone_here
  for _ in 0..4 { game.act(:rest) }
  expect game.energy == 400 - 6 * 3
  game.act(:rest)
  expect game.energy == 400 - 7 * 3 + 120
}

test "she swallows the chosen stone of a pile, and its weight makes walking dearer" {
  var game = game_on([Tile { ground: :gravel, stones: [quartz, granite, quartz] }])
  expect game.find_best_stone(start) == 1
  game.act(:gulp(1))
  expect game.stomach.stones() == [granite] and game.plain.tile(start).stones == [quartz, quartz]
  game.act(:walk(:east))
  expect game.energy == 400 - 3 - 8
}

test "her stones weigh on her in both hours of a step into mud or a stream" {
  ground = each(Ground.mud, Ground.stream)
  var game = game_on([Tile { ground: :gravel, stones: [granite] }, Tile { ground }])
  game.act(:gulp(0))
  game.act(:walk(:east))
  expect (game.hour, game.energy) == (3, 400 - 3 - 2 * 8)
}

test "she can eat a plant until the hour that the drought withers it" {
  game = game_on([Tile { ground: :meadow, plant: :fern }])
  var in_time = Game { ..game, hour: 69 }, too_late = Game { ..game, hour: 70 }
  expect in_time.act(:eat) succeeds
  expect too_late.act(:eat) fails :no_plant_here
}

test "a plant that doesn't fit stays where it grew" {
  var game = game_on([Tile { ground: :gravel, plant: :cycad, stones: List.filled(5, granite) }])
  for _ in 0..5 { game.act(:gulp(0)) }
  expect game.act(:eat) fails :needs_room(3)
  game.act(:cough(0))
  game.act(:eat)
  expect game.act(:cough(4)) fails :not_a_stone
}

test "energy that she can't store is reported as wasted" {
  var game = Game { ..game_on([Tile { ground: :mud, plant: :moss }]), energy: max_energy }
  for action in [Action.eat, :rest, :rest] { game.act(action) }
  expect game.energy == max_energy and game.history.last() is some(:digested(_, 6))
}

test "she notices when a stone wears smooth" {
  var game = game_on([Tile { ground: :mud, plant: :fern, stones: [Stone { ..quartz, edge: 10 }] }])
  for action in [Action.gulp(0), :eat, :rest, :rest] { game.act(action) }
  expect game.history.count(event => event is :wore_smooth) == 1
}
