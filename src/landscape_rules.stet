// Where stones lie, for the landscape's claims. None of this is built.
part of landscape

// Each row of a bed is two tiles wide, and also reaches to where the next row lies.
spec fn is_in_bed(stream: Stream, spot: Spot) -> Bool {
  stream.course.get(spot.y) is some(west)
    and stream.course.get(min(spot.y + 1, height - 1)) is some(next_west)
    and min(west, next_west) <= spot.x < max(west, next_west) + 2
}

spec fn is_on_bar(stream: Stream, spot: Spot) -> Bool {
  is_in_bed(stream, spot) and stream.bar is some(bar) and -1 <= spot.y - bar.y <= 1
}

// Just the streams of good rock have a bar, which is well off the straight way.
spec fn has_fitting_bar(stream: Stream) -> Bool {
  match stream.bar {
    some(bar) => stream.rock is :quartz | :granite
      and stream.course.get(bar.y) == bar.x
      and (bar.y - start.y).abs() >= 8
    none => stream.rock is :mudstone | :sandstone
  }
}

// A stone lies in a streambed, and a good one on the bar of a stream that's listed with its rock.
spec fn belongs_at(plain: Floodplain, spot: Spot, stone: Stone) -> Bool {
  if stone.rock is :mudstone | :sandstone { return plain.tile(spot).ground is :stream }
  plain.tile(spot).ground is :gravel
    and any stream in plain.streams { stream.rock == stone.rock and is_on_bar(stream, spot) }
}

// If the stream is listed with a bar, she can walk there, and finds a rough stone of its rock.
spec fn keeps_its_word(plain: Floodplain, stream: Stream) -> Bool {
  has_fitting_bar(stream)
    and if stream.bar is some(bar) {
      can_reach(plain, bar)
        and any stone in plain.tile(bar).stones { stone.rock == stream.rock and stone.edge >= 700 }
    } else {
      true
    }
}

// There are six streams. The first has sandstone, and two or three have good stones.
spec fn is_fair_mix(rocks: [Rock]) -> Bool {
  rocks.size == 6
    and rocks[0] is :sandstone
    and 2 <= rocks.count(rock => rock is :quartz | :granite) <= 3
}
