// The stones that she can swallow.
import ./digestion { bite_of }

// How rough a stone still is, from perfectly smooth to `fresh_edge`.
pub const fresh_edge = 1000
pub type Edge = Int where 0 <= it <= fresh_edge

// `bite` is the grinding that a fresh stone does in an hour, and `softness` is how fast it wears.
pub table Rock | room: Int | weight: Int | bite: Int | softness: Int {
  mudstone     | 1         | 1           | 3         | 12
  sandstone    | 1         | 1           | 5         | 8
  quartz       | 1         | 1           | 8         | 3
  granite      | 2         | 3           | 18        | 2
}

// Good stones bite hard and last. They lie only on gravel bars.
pub fn Rock.is_good(self) -> Bool { self is :quartz | :granite }

pub data Stone { rock: Rock, edge: Edge }

// The grinding that the stone does in an hour.
pub fn Stone.bite(self) -> Int {
  claim result == bite_of(self) and 0 <= result <= @rock.bite
  claim (result == 0) == (@edge == 0)

  (@rock.bite * @edge).ceil_div(fresh_edge)
}

// The stone after an hour of grinding a plant with this much grit.
pub fn Stone.worn(self, grit: Int) -> Stone {
  require grit >= 0
  claim result.rock == @rock and result.edge <= @edge
  claim (result.edge < @edge) == (grit > 0 and @edge > 0)

  Stone { ..self, edge: max(@edge - grit * @rock.softness, 0) }
}

test "a stone wears until it's smooth, and no further" {
  expect Stone { rock: :sandstone, edge: 1000 }.worn(2).edge == 984
  expect Stone { rock: :sandstone, edge: 5 }.worn(2).edge == 0
}

test "a stone's bite follows its edge" {
  expect Stone { rock: :quartz, edge: 1000 }.bite() == 8
  expect Stone { rock: :quartz, edge: 500 }.bite() == 4
  expect Stone { rock: :quartz, edge: 1 }.bite() == 1
  expect Stone { rock: :quartz, edge: 0 }.bite() == 0
}
