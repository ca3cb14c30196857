// Draws the rows below the map: a box with a report or a plan, and under it the news or a refusal.
import extra/term_ui as ui
import extra/tui { Run }
import ./app { App, news_lines }
import ./game { Game }
import ./inspect { Report }
import ./targets { Target }
import ./words

const border_rows = 2
const report_lines = 2

// These rows are always this many, so that her gut fits above them. A box with more lines than a
// report's takes them from the news.
const total_rows = border_rows + report_lines + news_lines

pub fn show(state: App) {
  journey = state.journey
  match state.mode {
    :overview => {}
    :planning(target, _) => show_plan(journey, target)
    :inspecting(target) => show_report(
      inspect.report(journey, target.spot),
      if target.outlook is :unplanned { [] } else { [words.for_walk(target.plan())] },
      if target.refusal is some(reason) { [reason] } else { state.news },
    )
    :choosing_from_pile(at) => show_report(inspect.pile_report(journey, at), [], state.news)
    :roaming | :help | :confirming_quit | :ended(_) | :choosing_stone(_) =>
      show_report(inspect.report(journey, journey.spot), [], state.news)
  }
}

fn show_report(report: Report, walk: [Run], notes: [Run]) {
  box_and_notes(
    report.title,
    [report.finding, report.detail] + walk,
    report_lines + walk.size,
    notes,
  )
}

// The box keeps its height as the goal moves, and the news isn't shown.
fn show_plan(journey: Game, target: Target) {
  place = inspect.report(journey, target.plan()?.way.to else target.spot).title
  notes: List<Run> = if target.refusal is some(reason) { [reason] } else { [] }
  box_and_notes("Trip to {place}", words.for_plan(target.plan()), words.plan_lines, notes)
}

// The box has room for `line_rows` lines, and the latest notes get the rows that are left.
fn box_and_notes(title: Str, lines: [Run], line_rows: Int, notes: [Run]) {
  box_rows = border_rows + line_rows
  note_rows = total_rows - box_rows
  ui.panel(title, height: :fixed(box_rows), padding: (1, 0), () => show_lines(lines))
  ui.column(
    height: :fixed(note_rows),
    padding: (1, 0),
    () => show_lines(notes.last_items(note_rows)),
  )
}

fn show_lines(lines: [Run]) {
  for line in lines { ui.styled_text([line], wraps: false) }
}
