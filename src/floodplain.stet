// The land that she has to cross, from west to east.
import ./plants { Plant }
import ./stones { Rock, Stone }

pub const width = 140
pub const height = 41

pub data Spot { x: Int, y: Int } where 0 <= x < width and 0 <= y < height

// Returns none if that's off the floodplain.
pub fn spot_at(x: Int, y: Int) -> Spot? {
  if 0 <= x < width and 0 <= y < height { Spot { x, y } } else { none }
}

pub table Direction | dx: Int | dy: Int {
  north             | 0       | -1
  south             | 0       | 1
  west              | -1      | 0
  east              | 1       | 0
}

pub fn Spot.toward(self, direction: Direction) -> Spot? {
  claim {
    spec x = if direction is :east { @x + 1 } else if direction is :west { @x - 1 } else { @x }
    spec y = if direction is :south { @y + 1 } else if direction is :north { @y - 1 } else { @y }
    if 0 <= x < width and 0 <= y < height {
      result is some(next) and next.x == x and next.y == y
    } else {
      result is none
    }
  }

  spot_at(@x + direction.dx, @y + direction.dy)
}

// The number of steps to the other spot, if nothing is in the way.
pub fn Spot.distance(self, other: Spot) -> Int { (@x - other.x).abs() + (@y - other.y).abs() }

// `hours` is how long it takes her to step onto the ground, or none if she can't.
pub table Ground | title: Str         | hours: Int? {
  meadow         | "meadow"           | 1
  salt_pan       | "salt pan"         | 1
  mud            | "mud"              | 2
  stream         | "streambed"        | 2
  gravel         | "gravel bar"       | 1
  pool           | "deep pool"        | none
  thicket        | "thorn thicket"    | none
  forest         | "evergreen forest" | 1
}

pub data Tile { ground: Ground, plant: Plant? = none, stones: List<Stone> = [] }

// A stream runs from north to south. `course` has its western edge in each row, and `bar` is the
// middle of its gravel bar, if it has one.
pub data Stream { rock: Rock, course: List<Int>, bar: Spot? = none }

pub data Floodplain { tiles: List<Tile>, streams: List<Stream> = [] }
  where tiles.size == width * height

// Where she sets out, and the first column of the forest that she has to reach.
pub const start = Spot { x: 2, y: height / 2 }
pub const forest_edge = width - 4

// Bare meadow, as far as the forest.
pub fn Floodplain.new() -> Floodplain {
  Floodplain {
    tiles: List.filled_by(width * height, at => Tile {
      ground: if at % width < forest_edge { :meadow } else { :forest },
    }),
  }
}

pub fn Floodplain.tile(self, spot: Spot) -> edit Tile { @tiles[spot.y * width + spot.x] }

pub fn all_spots() -> List<Spot> {
  List.filled_by(width * height, at => Spot { x: at % width, y: at / width })
}
