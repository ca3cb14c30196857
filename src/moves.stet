// The kinds of move that the player can have her make, all of which take time.
import ./floodplain { Direction }
import ./game { Action, Game }
import ./trips
import ./ways { Way }

// Only an action can lose the journey. The others are refused if they would.
pub type Move = action(Action) | step_to_goal(Direction) | trip(Way) | trip_to_eat(Way)

// If she's refused, this fails with the reason and changes nothing.
pub fn Move.make(self, edit journey: Game) {
  match self {
    :action(action) => journey.act(action)
    :step_to_goal(_) | :trip(_) => trips.go(edit journey, @steps())
    :trip_to_eat(_) => _ = trips.go_and_eat(edit journey, @steps())
  }
}

pub fn Move.steps(self) -> List<Direction> {
  match self {
    :action(:walk(step)) | :step_to_goal(step) => [step]
    :action(_) => []
    :trip(way) | :trip_to_eat(way) => way.steps
  }
}
