// Where she can walk, for claims about the land. None of this is built.
import ./floodplain { Floodplain, Spot, forest_edge, start }

pub spec data Route { spots: List<Spot> }

pub spec fn is_open(plain: Floodplain, spot: Spot) -> Bool {
  plain.tile(spot).ground is not :pool | :thicket
}

// There's no step out of the forest, since her journey ends there.
pub spec fn can_step(plain: Floodplain, from: Spot, to: Spot) -> Bool {
  from.x < forest_edge and (from.x - to.x).abs() + (from.y - to.y).abs() == 1 and is_open(plain, to)
}

pub spec fn leads_to(plain: Floodplain, route: Route, goal: Spot) -> Bool {
  route.spots.first() == start
    and route.spots.last() == goal
    and every at in 1..route.spots.size { can_step(plain, route.spots[at - 1], route.spots[at]) }
}

// This is about the ground alone, and not whether her time and energy would last.
pub spec fn can_reach(plain: Floodplain, goal: Spot) -> Bool {
  opaque
  any route: Route { leads_to(plain, route, goal) }
}

pub proof fn reaches_start(plain: Floodplain) {
  claim can_reach(plain, start)

  prove leads_to(plain, Route { spots: [start] }, start)
}

// One more step, or none.
pub proof fn reaches_next(plain: Floodplain, from: Spot, to: Spot) {
  require can_reach(plain, from), from == to or can_step(plain, from, to)
  claim can_reach(plain, to)

  if from != to {
    prove every route: Route {
      if leads_to(plain, route, from) { can_reach(plain, to) }
    } by {
      prove leads_to(plain, Route { spots: route.spots + [to] }, to)
    }
  }
}
