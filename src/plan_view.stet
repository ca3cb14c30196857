// Puts a trip's plan into words.
import extra/term_ui as ui
import extra/tui { Run }
import ./game { Game }
import ./inspect
import ./looks { colored, plain }
import ./plants { Plant }
import ./targets { Target }
import ./trips { Onward, Plan, Prospect }
import ./words { hours }

// This takes just the rows that the report and the news do, so that her gut still fits.
pub fn show(journey: Game, target: Target) {
  place = inspect.report(journey, target.plan()?.way.to else target.spot).title
  ui.panel("Trip to {place}", height: :fixed(5), padding: (1, 0), () => {
    for line in lines(target.plan()) { ui.styled_text([line], wraps: false) }
  })

  ui.column(height: :fixed(1), padding: (1, 0), () => {
    if target.refusal is some(line) { ui.styled_text([line], wraps: false) }
  })
}

fn lines(found: Plan?) -> List<Run> {
  var shown: List<Run> = [words.for_walk(found)]
  plan = found else return shown
  shown.push(onward_line(plan.onward))
  if plan.plant is some((plant, prospect)) { shown.push(plant_line(plant, prospect)) }
  shown
}

fn onward_line(found: Onward?) -> Run {
  onward = found else return colored("There's no way on from there to the forest.", looks.red)
  detour = if onward.detour == 0 { "No detour" } else { "A detour of {hours(onward.detour)}" }
  if onward.hours_to_spare >= 0 {
    plain("{detour}, with {hours(onward.hours_to_spare)} to spare at the forest.")
  } else {
    colored(
      "{detour}, and she'd be {hours(-onward.hours_to_spare)} short of the forest.",
      looks.red,
    )
  }
}

fn plant_line(plant: Plant, prospect: Prospect) -> Run {
  match prospect {
    :yields(energy) =>
      plain("Her stones would get {energy} of the {plant.title}'s {plant.energy} energy.")
    :no_room => colored("Her stones leave no room for the {plant.title}.", looks.red)
    :withered => colored("The {plant.title} will have withered when she arrives.", looks.red)
  }
}
