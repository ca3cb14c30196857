// Generates a floodplain from a seed.
part landscape_rules, proofs/landscape

import random { Rng }
import shading
import vectors { Vec2 }
import ./floodplain {
  Direction, Floodplain, Ground, Spot, Stream, Tile, all_spots, forest_edge, height, start,
}
import ./plants { Plant }
import ./routes { can_reach, is_open }
import ./stones { Rock, Stone, fresh_edge }

const first_stream = 11
const stream_spacing = 22
const stream_width = 2

// How far a stream strays to either side, which is too little for two to meet.
const meander = 5

// A gravel bar is this many rows north or south of the middle of the plain.
const nearest_bar = 8
const farthest_bar = 17

pub fn generate(seed: Int) -> Floodplain {
  // There's a way across.
  claim has_forest(result)
  claim any spot: Spot {
    spot.x == forest_edge and result.tile(spot).ground is :forest and can_reach(result, spot)
  }

  // She can reach all of every streambed, and stones lie nowhere else.
  claim every spot: Spot {
    if result.tile(spot).ground is :stream | :gravel { can_reach(result, spot) }
  }

  claim every spot: Spot {
    every stone in result.tile(spot).stones { belongs_at(result, spot, stone) }
  }

  // There are good stones, at the bars that the map is drawn from.
  claim is_fair_mix(result.streams.map(stream => stream.rock))
  claim every stream in result.streams { keeps_its_word(result, stream) }

  var rng = random.new(seed), plain = Floodplain.new()
  lay_ground(edit plain, edit rng)
  trail = clear_trail(edit plain, edit rng)
  rocks = stream_rocks(edit rng)
  for number, rock in rocks {
    invariant trail.crosses(plain) and has_forest(plain) and has_streams(plain)
    invariant plain.streams.size == number
      and every at in 0..number { plain.streams[at].rock == rocks[at] }

    dig_stream(edit plain, edit rng, rock, first_stream + number * stream_spacing)
  }

  grow_plants(edit plain, edit rng)
  proof reaches_forest(plain, trail)
  prove every spot: Spot {
    if plain.tile(spot).ground is :stream | :gravel { can_reach(plain, spot) }
  } by {
    reaches_bed(plain, trail, spot)
  }

  prove every spot: Spot {
    every stone in plain.tile(spot).stones { belongs_at(plain, spot, stone) }
  } by {
    stones_lie_in_beds(plain, spot)
  }

  prove every number in 0..6 { keeps_its_word(plain, plain.streams[number]) } by {
    bars_have_stones(plain, trail, number)
  }

  plain
}

// Smooth noise from 0 to 1, whose bumps are about `scale` tiles apart.
type Field { origin: Vec2<F32>, scale: F32 }

fn Field.new(edit rng: Rng, scale: F32) -> Field {
  Field { origin: Vec2 { x: F32(rng.below(1000)), y: F32(rng.below(1000)) }, scale }
}

fn Field.at(self, x: Int, y: Int) -> F64 {
  shading.noise(Vec2 { x: @origin.x + F32(x) / @scale, y: @origin.y + F32(y) / @scale })
}

// How far across the plain a spot is, from 0 to 1.
fn eastness(spot: Spot) -> F64 { F64(spot.x) / F64(forest_edge) }

// The plain gets drier toward the east.
fn lay_ground(edit plain: Floodplain, edit rng: Rng) {
  proved require has_forest(plain) and is_undug(plain)
  claim has_forest(plain) and is_undug(plain)

  wetness = Field.new(edit rng, 5.0)
  thorns = Field.new(edit rng, 3.0)
  for spot in all_spots() {
    if spot.x >= forest_edge { continue }
    wet = wetness.at(spot.x, spot.y) - 0.15 * eastness(spot)
    plain.tile(spot).ground = if wet > 0.82 {
      :pool
    } else if wet > 0.72 {
      :mud
    } else if wet < 0.08 {
      :salt_pan
    } else if thorns.at(spot.x, spot.y) > 0.8 {
      :thicket
    } else {
      :meadow
    }
  }
}

// Makes sure of one way across. It also leads to every streambed, since it has to ford them all.
fn clear_trail(edit plain: Floodplain, edit rng: Rng) -> ProofOnly<Trail> {
  proved require has_forest(plain) and is_undug(plain)
  claim has_forest(plain) and is_undug(plain) and result.crosses(plain)

  var y = start.y
  spec var trail = Trail { rows: [start.y] }
  for x in start.x..forest_edge {
    // The trail is open as far as this column.
    invariant has_forest(plain) and is_undug(plain) and trail.is_clear(plain)
    invariant start.x + trail.rows.size - 1 == x and trail.rows.last() == y

    next_y = (y + rng.between(-1, 1)).clamp(0, height - 1)
    spec before = plain
    for done, row in [y, next_y] {
      invariant has_forest(plain) and is_undug(plain)
      invariant every spot: Spot {
        if is_open(before, spot) { is_open(plain, spot) }
      }

      invariant if done > 0 { is_open(plain, Spot { x, y }) }
      invariant if done > 1 { is_open(plain, Spot { x, y: next_y }) }

      edit tile = plain.tile(Spot { x, y: row })
      if tile.ground is :pool { tile.ground = :mud }
      if tile.ground is :thicket { tile.ground = :meadow }
    }

    y = next_y
    spec trail = Trail { rows: trail.rows + [y] }
  }

  proof_only(trail)
}

// What lies in each stream, from west to east. The first always has sandstone to get her started,
// and each pair after that has one stream with good stones.
fn stream_rocks(edit rng: Rng) -> List<Rock> {
  claim is_fair_mix(result)

  var good: List<Rock> = [:quartz, :granite], poor: List<Rock> = [:mudstone, :sandstone]
  rng.shuffle(edit good)
  rng.shuffle(edit poor)

  var rocks: List<Rock> = [:sandstone]
  for pair in 0..2 {
    rocks.extend(if rng.chance(0.5) { [good[pair], poor[pair]] } else { [poor[pair], good[pair]] })
  }

  rocks.push(if rng.chance(0.5) { :quartz } else { :mudstone })
  rocks
}

fn dig_stream(edit plain: Floodplain, edit rng: Rng, rock: Rock, middle: Int) {
  proved require start.x + meander < middle <= forest_edge - meander - stream_width
  proved require every spot: Spot {
    if spot.x >= middle - meander { plain.tile(spot).stones.is_empty() }
  }

  claim plain.streams.size == old plain.streams.size + 1
    and (old plain.streams).is_prefix_of(plain.streams)
  claim plain.streams.last() is some(stream)
    and stream.rock == rock
    and has_course(stream, middle)
    and has_fitting_bar(stream)
    and every spot: Spot {
      if is_in_bed(stream, spot) {
        is_bed(plain.tile(spot), rock, is_on_bar(stream, spot))
      } else {
        plain.tile(spot) == (old plain).tile(spot)
      }
    }

  bends = Field.new(edit rng, 8.0)
  course = List.filled_by(
    height,
    y => middle
      + ((bends.at(0, y) * 2.0 - 1.0) * F64(meander)).round().to_int_clamped(-meander, meander),
  )
  side = if rng.chance(0.5) { 1 } else { -1 }
  bar_row = start.y + side * rng.between(nearest_bar, farthest_bar)

  bar = if rock.is_good() { Spot { x: course[bar_row], y: bar_row } } else { none }
  spec dug = Stream { rock, course, bar }
  for y, west in course {
    // Each row reaches to where the next begins, so that she can wade the whole length.
    next_west = course[min(y + 1, height - 1)]
    ground: Ground = if rock.is_good() and (y - bar_row).abs() <= 1 { :gravel } else { :stream }
    for x in min(west, next_west)..max(west, next_west) + stream_width {
      invariant every spot: Spot {
        if is_in_bed(dug, spot) and (spot.y < y or (spot.y == y and spot.x < x)) {
          is_bed(plain.tile(spot), rock, is_on_bar(dug, spot))
        } else {
          plain.tile(spot) == (old plain).tile(spot)
        }
      }

      edit tile = plain.tile(Spot { x, y })
      tile.ground = ground
      if stone_for(edit rng, rock, ground) is some(stone) { tile.stones.push(stone) }
    }
  }

  plain.streams.push(Stream { rock, course, bar })
}

// A stream's good stones are all on its gravel bar, and the rest of its bed has only mudstone.
fn stone_for(edit rng: Rng, rock: Rock, ground: Ground) -> Stone? {
  claim if result is some(stone) {
    (stone.rock is :quartz | :granite) == (ground is :gravel and rock.is_good())
  }

  if ground is :gravel { return Stone { rock, edge: rng.between(700, fresh_edge) } }
  if not rng.chance(0.3) { return none }
  Stone { rock: if rock.is_good() { :mudstone } else { rock }, edge: rng.between(500, fresh_edge) }
}

// Plants grow in groves, with bare stretches between them.
fn grow_plants(edit plain: Floodplain, edit rng: Rng) {
  claim plain.streams == old plain.streams
  claim every spot: Spot {
    plain.tile(spot).ground == (old plain).tile(spot).ground
      and plain.tile(spot).stones == (old plain).tile(spot).stones
  }

  groves = Field.new(edit rng, 6.0)
  for spot in all_spots() {
    ground = plain.tile(spot).ground
    if ground is not :meadow | :mud { continue }

    if ground is :mud or is_on_bank(plain, spot) {
      if rng.chance(0.13) {
        plain.tile(spot).plant = if rng.chance(0.5) { :moss } else { :horsetail }
      }
    } else if rng.chance(0.04 + 0.45 * max(groves.at(spot.x, spot.y) - 0.5, 0.0)) {
      plain.tile(spot).plant = meadow_plant(edit rng, eastness(spot))
    }
  }
}

fn is_on_bank(plain: Floodplain, spot: Spot) -> Bool {
  Direction.all.any(
    direction => spot.toward(direction) is some(next)
      and plain.tile(next).ground is :stream | :gravel
  )
}

// How common each plant is in the meadows at the western and eastern ends. They get tougher as she
// goes.
const meadow_mix: List<(Plant, F64, F64)> = [
  (:moss, 1.0, 0.0),
  (:ginkgo, 4.0, 0.0),
  (:fern, 4.0, 2.0),
  (:tree_fern, 1.0, 3.0),
  (:cycad, 0.0, 5.0),
]

fn meadow_plant(edit rng: Rng, share_east: F64) -> Plant {
  weights = meadow_mix.map(((_, west, east)) => west + (east - west) * share_east)
  meadow_mix[rng.weighted(weights) else panic("ferns grow everywhere")].0
}
