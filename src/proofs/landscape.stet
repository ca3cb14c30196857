// Why every floodplain has a way across.
part of landscape

// The trail enters each column in one row, and leaves it in that row or one beside it.
spec data Trail { rows: List<Int> }

spec fn Trail.is_in_bounds(self) -> Bool {
  @rows.first() == start.y
    and start.x + @rows.size - 1 <= forest_edge
    and (every row in @rows { 0 <= row < height })
    and every at in 1..@rows.size { -1 <= @rows[at] - @rows[at - 1] <= 1 }
}

spec fn Trail.covers(self, spot: Spot) -> Bool {
  at = spot.x - start.x
  0 <= at < @rows.size - 1 and (spot.y == @rows[at] or spot.y == @rows[at + 1])
}

spec fn Trail.is_clear(self, plain: Floodplain) -> Bool {
  @is_in_bounds() and every spot: Spot {
    if @covers(spot) { is_open(plain, spot) }
  }
}

spec fn Trail.crosses(self, plain: Floodplain) -> Bool {
  @is_clear(plain) and start.x + @rows.size - 1 == forest_edge
}

spec fn has_forest(plain: Floodplain) -> Bool {
  every spot: Spot {
    if spot.x >= forest_edge { plain.tile(spot).ground is :forest }
  }
}

// She can walk the trail as far as where it enters this column.
proof fn walks_trail(plain: Floodplain, trail: Trail, at: Int) {
  require trail.crosses(plain), has_forest(plain), 0 <= at < trail.rows.size
  claim can_reach(plain, Spot { x: start.x + at, y: trail.rows[at] })
  claim if at > 0 {
    can_reach(plain, Spot { x: start.x + at - 1, y: trail.rows[at] })
  }

  if at == 0 {
    routes.reaches_start(plain)
  } else {
    walks_trail(plain, trail, at - 1)
    turn = Spot { x: start.x + at - 1, y: trail.rows[at] }
    routes.reaches_next(plain, Spot { ..turn, y: trail.rows[at - 1] }, turn)
    routes.reaches_next(plain, turn, Spot { ..turn, x: start.x + at })
  }
}

proof fn reaches_forest(plain: Floodplain, trail: Trail) {
  require trail.crosses(plain), has_forest(plain)
  claim any spot: Spot {
    spot.x == forest_edge and plain.tile(spot).ground is :forest and can_reach(plain, spot)
  }

  walks_trail(plain, trail, trail.rows.size - 1)
}
