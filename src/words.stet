// The sentences of the news, the refusals and a plan, and the phrases that other files share.
// What's said of a spot is in inspect.stet, and the help and the endings are in dialogs.stet.
import extra/tui { Run }
import ./floodplain { Spot, forest_edge }
import ./forecast
import ./game { Event, Refusal }
import ./looks { colored, plain }
import ./plants { Plant }
import ./stones { Edge, Stone }
import ./trips { Hindrance, Loss, Onward, Plan, Prospect }

pub fn hours(count: Int) -> Text { count.with_noun("hour", "hours") }

pub fn steps_to_forest(from: Spot) -> Text { (forest_edge - from.x).with_noun("step", "steps") }

table edge_word(edge: Edge) -> Str {
  0         => "smooth"
  1..=349   => "dull"
  350..=699 => "worn"
  else      => "rough"
}

pub fn stone_name(stone: Stone) -> Text { "{edge_word(stone.edge)} {stone.rock.name}" }

pub fn first_hint() -> Run {
  plain("First, she needs stones. Stand on one (●) in the stream ahead, and press g.")
}

const wore_smooth = "A stone has worn smooth. It's only dead weight now."

fn warning(text: Str) -> Run { colored(text, looks.orange) }

pub fn for_event(event: Event) -> Run {
  match event {
    :ate(plant) => plain("She eats the {plant.title}.")
    :gulped(stone) => plain("She gulps down the {stone_name(stone)}.")
    :coughed(stone) => plain("She coughs up the {stone_name(stone)}.")
    :wore_smooth => warning(wore_smooth)
    :digested(meal, wasted) => {
      verdict = forecast.verdict(meal)
      waste = if wasted > 0 { " She's too full for {wasted} of it." } else { "" }
      colored(
        "The {meal.plant.title} is {verdict.name} ground: +{meal.energy()} energy.{waste}",
        looks.verdict_color(verdict),
      )
    }
  }
}

pub fn for_refusal(refusal: Refusal) -> Run {
  plain(match refusal {
    :journey_is_over => "Her journey is over."
    :off_the_plain => "The floodplain ends here. The forest is to the east."
    :blocked(ground) => "She can't get through the {ground.title}."
    :no_plant_here => "There's nothing to eat here. Walk onto a plant first."
    :no_stone_here => "There's no stone here. Look in the streambeds."
    :needs_room(room) => "That needs {room} room. Wait for food to pass, or cough up a stone."
    :not_a_stone => "She has no stone to cough up."
  })
}

fn for_loss(loss: Loss) -> Text {
  fate = if loss.ending is :starved { "starve" } else { "run out of time" }
  "she'd {fate} after {hours(loss.hours)}"
}

// What both inspecting and planning say of a walk. The plan is none if there's no way.
pub fn for_walk(found: Plan?) -> Run {
  plan = found else return colored("There's no way there on foot.", looks.red)
  walk = "The walk takes {hours(plan.way.hours)}"
  match plan.arrival {
    :with_energy(energy) => plain("{walk}, and she'd arrive with {energy} energy.")
    :lost(loss) => colored("{walk}, but {for_loss(loss)}.", looks.red)
  }
}

// The most lines that `for_plan` gives.
pub const plan_lines = 3

pub fn for_plan(found: Plan?) -> List<Run> {
  var lines: List<Run> = [for_walk(found)]
  plan = found else return lines
  lines.push(for_onward(plan.onward))
  if plan.plant is some((plant, prospect)) { lines.push(for_prospect(plant, prospect)) }
  lines
}

fn for_onward(found: Onward?) -> Run {
  onward = found else return colored("There's no way on from there to the forest.", looks.red)
  detour = if onward.detour == 0 { "No detour" } else { "A detour of {hours(onward.detour)}" }
  if onward.hours_to_spare >= 0 {
    plain("{detour}, with {hours(onward.hours_to_spare)} to spare at the forest.")
  } else {
    colored(
      "{detour}, and she'd be {hours(-onward.hours_to_spare)} short of the forest.",
      looks.red,
    )
  }
}

fn for_prospect(plant: Plant, prospect: Prospect) -> Run {
  match prospect {
    :yields(energy) =>
      plain("Her stones would get {energy} of the {plant.title}'s {plant.energy} energy.")
    :no_room => colored("Her stones leave no room for the {plant.title}.", looks.red)
    :withered => colored("The {plant.title} will have withered when she arrives.", looks.red)
  }
}

pub fn for_refused_trip(loss: Loss) -> Run { plain("She won't go: {for_loss(loss)}.") }

pub fn for_hindrance(hindrance: Hindrance) -> Run {
  match hindrance {
    :lost(loss) => for_refused_trip(loss)
    :no_plant => plain("She won't go: no plant is growing there.")
    :withers(plant) => plain("She won't go: the {plant.title} will have withered when she arrives.")
    :wont_fit(plant) => plain("She won't go: she'd have no room in her gut for the {plant.title}.")
  }
}

pub fn no_way() -> Run { plain("She can't go: there's no way there.") }

pub fn no_goal() -> Run {
  plain("She has no goal. Press t to choose one, and Esc to keep it.")
}

// The news has two rows. The first tells of the trip and all of its meals, and any warnings share
// the second.
pub fn for_trip(hours_taken: Int, events: [Event], passed_goal: Bool) -> List<Run> {
  energy = events.sum(event => if event is :digested(meal, _) { meal.energy() } else { 0 })
  summary = plain(match events.first_where(event => event is :ate(_)) {
    some(:ate(plant)) => "She eats the {plant.title}: {hours(hours_taken)} in all, and {energy} energy from earlier meals."
    else => "She walks for {hours(hours_taken)}, and her meals yield {energy} energy on the way."
  })

  var warnings = List<Str>()
  if events.has(:wore_smooth) { warnings.push(wore_smooth) }
  if passed_goal { warnings.push("She passed her goal.") }
  if warnings.is_empty() { [summary] } else { [summary, warning(warnings.join(" "))] }
}

// Where one spot is from another, as in "4 east, 2 north".
pub fn bearing(from: Spot, to: Spot) -> Text {
  var parts = List<Text>()
  if to.x != from.x {
    parts.push("{(to.x - from.x).abs()} {if to.x > from.x { "east" } else { "west" }}")
  }

  if to.y != from.y {
    parts.push("{(to.y - from.y).abs()} {if to.y > from.y { "south" } else { "north" }}")
  }

  if parts.is_empty() { "here" } else { parts.join(", ") }
}
