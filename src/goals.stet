// When a goal is kept, and when it's dropped. A kept goal is held as the way to it from where she
// stands.
import ./game { Game }
import ./moves { Move }
import ./ways { Way }

// All that can change a kept goal.
pub type Occasion =
  | chosen(Way?)  // The player leaves a plan by Esc. The way is none if there isn't one.
  | canceled
  | moved(Move)

// The goal that she has afterward. The journey is as the occasion left it.
pub fn kept_after(kept: Way?, occasion: Occasion, journey: Game) -> Way? {
  match occasion {
    // A goal with no way, or on her own spot, leaves her with the one that she had.
    :chosen(way) => still_ahead(way) else kept
    :canceled | :moved(:trip(_)) => none
    :moved(move) if is_passed(kept, move) => none

    // The way is worked out afresh, and the goal is dropped if she has stopped on it.
    :moved(_) => still_ahead(ways.find(journey.plain, journey.spot, try kept?.to))
  }
}

// Whether a trip to eat takes her over the goal and ends elsewhere. That counts as reaching it, as
// it would by hand.
pub fn is_passed(kept: Way?, move: Move) -> Bool {
  move is :trip_to_eat(way) and kept?.to is some(goal) and goal != way.to and way.leads_over(goal)
}

fn still_ahead(found: Way?) -> Way? {
  way = try found
  if way.steps.is_empty() { none } else { way }
}
