// Why every floodplain has a way across, which also leads to every streambed.
part of landscape

// The trail enters each column in one row, and leaves it in that row or one beside it.
spec data Trail { rows: List<Int> }

spec fn Trail.is_in_bounds(self) -> Bool {
  @rows.first() == start.y
    and start.x + @rows.size - 1 <= forest_edge
    and (every row in @rows { 0 <= row < height })
    and every at in 1..@rows.size { -1 <= @rows[at] - @rows[at - 1] <= 1 }
}

spec fn Trail.covers(self, spot: Spot) -> Bool {
  at = spot.x - start.x
  0 <= at < @rows.size - 1 and (spot.y == @rows[at] or spot.y == @rows[at + 1])
}

spec fn Trail.is_clear(self, plain: Floodplain) -> Bool {
  @is_in_bounds() and every spot: Spot {
    if @covers(spot) { is_open(plain, spot) }
  }
}

spec fn Trail.crosses(self, plain: Floodplain) -> Bool {
  @is_clear(plain) and start.x + @rows.size - 1 == forest_edge
}

pub spec fn has_forest(plain: Floodplain) -> Bool {
  every spot: Spot {
    if spot.x >= forest_edge { plain.tile(spot).ground is :forest }
  }
}

// She can walk the trail as far as where it enters this column.
proof fn walks_trail(plain: Floodplain, trail: Trail, at: Int) {
  require trail.crosses(plain), has_forest(plain), 0 <= at < trail.rows.size
  claim can_reach(plain, Spot { x: start.x + at, y: trail.rows[at] })
  claim if at > 0 {
    can_reach(plain, Spot { x: start.x + at - 1, y: trail.rows[at] })
  }

  if at == 0 {
    routes.reaches_start(plain)
  } else {
    walks_trail(plain, trail, at - 1)

    // She steps to the new row.
    turn = Spot { x: start.x + at - 1, y: trail.rows[at] }
    routes.reaches_next(plain, Spot { ..turn, y: trail.rows[at - 1] }, turn)

    // Then she steps east.
    routes.reaches_next(plain, turn, Spot { ..turn, x: start.x + at })
  }
}

proof fn reaches_forest(plain: Floodplain, trail: Trail) {
  require trail.crosses(plain), has_forest(plain)
  claim any spot: Spot {
    spot.x == forest_edge and plain.tile(spot).ground is :forest and can_reach(plain, spot)
  }

  walks_trail(plain, trail, trail.rows.size - 1)
}

spec fn has_course(stream: Stream, middle: Int) -> Bool {
  stream.course.size == height
    and every west in stream.course { middle - meander <= west <= middle + meander }
}

// The tile is in a streambed, with the stones that belong there.
spec fn is_bed(tile: Tile, rock: Rock, is_bar: Bool) -> Bool {
  if is_bar {
    tile.ground is :gravel
      and tile.stones.size == 1
      and tile.stones[0].rock == rock
      and tile.stones[0].edge >= 700
  } else {
    tile.ground is :stream and every stone in tile.stones { stone.rock is :mudstone | :sandstone }
  }
}

spec fn is_dry(tile: Tile) -> Bool {
  tile.ground is not :stream | :gravel and tile.stones.is_empty()
}

spec fn is_undug(plain: Floodplain) -> Bool {
  plain.streams.is_empty() and every spot: Spot { is_dry(plain.tile(spot)) }
}

// Each stream keeps to a strip of its own, so this is the only one that the spot could be in.
spec fn stream_over(plain: Floodplain, spot: Spot) -> Stream? {
  stream = try plain.streams.get(spot.x / stream_spacing)
  if is_in_bed(stream, spot) { stream } else { none }
}

spec fn has_courses(plain: Floodplain) -> Bool {
  every number, stream in plain.streams {
    has_course(stream, first_stream + number * stream_spacing) and has_fitting_bar(stream)
  }
}

// The streams are dug where the list of them says, and there are no other beds or stones.
spec fn has_streams(plain: Floodplain) -> Bool {
  has_courses(plain) and every spot: Spot {
    match stream_over(plain, spot) {
      some(stream) => is_bed(plain.tile(spot), stream.rock, is_on_bar(stream, spot))
      none => is_dry(plain.tile(spot))
    }
  }
}

spec fn can_wade(plain: Floodplain, stream: Stream) -> Bool {
  stream.course.size == height
    and (every west in stream.course { start.x < west <= forest_edge - stream_width })
    and every spot: Spot {
      if is_in_bed(stream, spot) { is_open(plain, spot) }
    }
}

// From anywhere in a row of the bed, she can wade to the rest of that row.
proof fn wades_across(plain: Floodplain, stream: Stream, from: Spot, to: Spot) {
  require can_wade(plain, stream), is_in_bed(stream, from), is_in_bed(stream, to), from.y == to.y
  require can_reach(plain, from)
  decreases (from.x - to.x).abs()
  claim can_reach(plain, to)

  if from != to {
    next = Spot { ..from, x: if from.x < to.x { from.x + 1 } else { from.x - 1 } }
    routes.reaches_next(plain, from, next)
    wades_across(plain, stream, next, to)
  }
}

// From anywhere in the bed, she can wade to the rest of it.
proof fn wades_along(plain: Floodplain, stream: Stream, from: Spot, to: Spot) {
  require can_wade(plain, stream), is_in_bed(stream, from), is_in_bed(stream, to)
  require can_reach(plain, from)
  decreases (from.y - to.y).abs()
  claim can_reach(plain, to)

  if from.y == to.y {
    wades_across(plain, stream, from, to)
  } else {
    y = if from.y < to.y { from.y + 1 } else { from.y - 1 }
    x = stream.course[max(y, from.y)]

    // She wades to the column where the southern row begins, since both rows have that one.
    wades_across(plain, stream, from, Spot { x, y: from.y })
    routes.reaches_next(plain, Spot { x, y: from.y }, Spot { x, y })
    wades_along(plain, stream, Spot { x, y }, to)
  }
}

// The trail can't get from a stream's west to the forest without setting foot in its bed.
proof fn fords(plain: Floodplain, trail: Trail, stream: Stream, at: Int, goal: Spot) {
  require trail.crosses(plain), has_forest(plain), can_wade(plain, stream), is_in_bed(stream, goal)
  require 0 <= at < trail.rows.size, start.x + at < stream.course[trail.rows[at]]
  decreases trail.rows.size - at
  claim can_reach(plain, goal)

  (x, y, next_y) = (start.x + at, trail.rows[at], trail.rows[at + 1])
  walks_trail(plain, trail, at + 1)
  if x + 1 < stream.course[next_y] {
    fords(plain, trail, stream, at + 1, goal)
  } else if x + 1 == stream.course[next_y] {
    wades_along(plain, stream, Spot { x: x + 1, y: next_y }, goal)
  } else {
    // The stream has bent to her west, so the northern of the two rows spans her column.
    wades_along(plain, stream, Spot { x, y: min(y, next_y) }, goal)
  }
}

proof fn reaches_bed(plain: Floodplain, trail: Trail, spot: Spot) {
  require trail.crosses(plain), has_forest(plain), has_streams(plain), plain.streams.size == 6
  claim if plain.tile(spot).ground is :stream | :gravel { can_reach(plain, spot) }

  if stream_over(plain, spot) is some(stream) { fords(plain, trail, stream, 0, spot) }
}

proof fn stones_lie_in_beds(plain: Floodplain, spot: Spot) {
  require has_streams(plain)
  claim every stone in plain.tile(spot).stones { belongs_at(plain, spot, stone) }
}

proof fn bars_have_stones(plain: Floodplain, trail: Trail, number: Int) {
  require trail.crosses(plain),
    has_forest(plain),
    has_streams(plain),
    plain.streams.size == 6,
    0 <= number < 6
  claim keeps_its_word(plain, plain.streams[number])

  stream = plain.streams[number]
  if stream.bar is some(bar) { reaches_bed(plain, trail, bar) }
}
