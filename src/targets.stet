// The spot under the cursor while she inspects or plans, and what's known of a trip there.
import extra/tui { Run }
import ./floodplain { Spot }
import ./game { Game }
import ./trips { Plan }
import ./ways { Way }

pub type Outlook = unplanned | no_way | planned(Plan)

// `refusal` says why she didn't go. Moving the cursor makes a new Target, which has none.
pub data Target { spot: Spot, outlook: Outlook, refusal: Run? = none }

pub fn for_planning(journey: Game, spot: Spot) -> Target {
  plan = trips.plan(journey, spot) else return Target { spot, outlook: :no_way }
  Target { spot, outlook: :planned(plan) }
}

// Inspecting tells of the walk only to a living plant that isn't at her feet. A plan takes three
// searches of the plain, so none is made for any other spot.
pub fn for_inspecting(journey: Game, spot: Spot) -> Target {
  has_walk = journey.plant_at(spot) is not none and spot != journey.spot
  if has_walk { for_planning(journey, spot) } else { Target { spot, outlook: :unplanned } }
}

pub fn Target.plan(self) -> read Plan? {
  if @outlook is :planned(plan) { plan } else { none }
}

// Returns none if there's no way. It only searches if no plan was made.
pub fn Target.way(self, journey: Game) -> Way? {
  if @outlook is :unplanned { ways.find(journey.plain, journey.spot, @spot) } else { @plan()?.way }
}
