// The whole floodplain at once, for planning detours.
import extra/tui { Frame, Run, Style }
import ./app { App }
import ./floodplain { Ground, Spot, forest_edge, height, spot_at, width }
import ./game { Game }
import ./looks
import ./marks { Mark }

// One row from west to east: the drought, her, each stream's stones and the forest.
pub fn draw_route(edit frame: Frame, journey: Game) {
  for column in 0..frame.columns {
    x = column * width / frame.columns
    look = if x >= forest_edge {
      looks.colored("▲", looks.ground_look(:forest).color)
    } else if x < journey.dry_columns() {
      looks.colored("▒", looks.dust)
    } else {
      looks.faint("·")
    }

    frame.put(column, 0, look.text, look.style)
  }

  for stream in journey.plain.streams {
    look = looks.colored(looks.rock_symbol(stream.rock).trim(), looks.rock_color(stream.rock))
    x = stream.bar?.x else stream.course[height / 2]
    frame.put(x * frame.columns / width, 0, look.text, look.style)
  }

  frame.put(journey.spot.x * frame.columns / width, 0, "@", looks.her_style)
}

// Each cell stands for a block of tiles, as small as lets the plain fit.
pub fn draw_map(edit frame: Frame, state: App) {
  journey = state.journey
  if frame.columns == 0 or frame.rows == 0 { return }
  (across, down) = (width.ceil_div(frame.columns), height.ceil_div(frame.rows))
  sheet = Sheet {
    left: (frame.columns - width.ceil_div(across)) / 2,
    marked: Map.of(
      marks.along(state.way()),
      ((spot, mark)) => ((spot.x / across, spot.y / down), mark),
    ),
    cursor: state.cursor().map(spot => (spot.x / across, spot.y / down)),
  }

  for row in 0..height.ceil_div(down) {
    for column in 0..width.ceil_div(across) {
      block = List.filled_by(
        across * down,
        at => spot_at(column * across + at % across, row * down + at / across),
      )
      look = block_look(journey, block.filter_map(spot => spot), sheet.marked.get((column, row)))
      sheet.put(edit frame, column, row, look)
    }
  }

  // Poor stones lie all along their stream.
  for stream in journey.plain.streams {
    if stream.bar is not none { continue }
    style = Style {
      color: looks.rock_color(stream.rock),
      background: looks.ground_look(:stream).background,
    }

    for y in 3..height by 8 {
      sheet.write(
        edit frame,
        stream.course[y] / across,
        y / down,
        looks.rock_symbol(stream.rock).trim(),
        style,
      )
    }
  }

  // The bars' names go on top. One that would run into the next bar goes to the west of its own.
  bars = journey.plain.streams.filter_map(stream => stream.bar)
  for stream in journey.plain.streams {
    bar = stream.bar else continue
    (symbol, name) = (looks.rock_symbol(stream.rock).trim(), stream.rock.name)
    (column, row) = (bar.x / across, bar.y / down)
    style = Style {
      color: looks.rock_color(stream.rock),
      background: looks.ground_look(:gravel).background,
      bold: true,
    }

    if bars.any(next => next.y / down == row and 0 < next.x / across - column <= name.size + 1) {
      sheet.write(edit frame, column - name.size - 1, row, "{name} {symbol}", style)
    } else {
      sheet.write(edit frame, column, row, "{symbol} {name}", style)
    }
  }

  sheet.write(edit frame, journey.spot.x / across, journey.spot.y / down, "@", looks.her_style)
}

// Where the map begins on the screen, and the columns and rows of it that are marked.
data Sheet { left: Int, marked: Map<(Int, Int), Mark>, cursor: (Int, Int)? }

fn Sheet.put(self, edit frame: Frame, column: Int, row: Int, look: Run) {
  style = if @cursor == (column, row) { looks.cursor_style } else { look.style }
  frame.put(@left + column, row, look.text, style)
}

// The text stays whole, and the marks under it show through.
fn Sheet.write(self, edit frame: Frame, column: Int, row: Int, text: Str, style: Style) {
  for at, char in text.char_list() {
    look = marks.on_thing(Run { text: "{char}", style }, @marked.get((column + at, row)))
    @put(edit frame, column + at, row, look)
  }
}

// A stream always shows, though it may be only a corner of the block.
fn block_look(journey: Game, block: [Spot], mark: Mark?) -> Run {
  grounds = block.map(spot => journey.plain.tile(spot).ground)
  commonest = Ground.all.max_by(ground => grounds.count(other => other == ground))
    else panic("there are kinds of ground")
  ground = if grounds.has(:stream) { Ground.stream } else { commonest }
  look = looks.ground_look(ground)
  is_dry = block[0].x < journey.dry_columns()
  background = if is_dry { looks.parched } else { look.background }

  // A block of several tiles that's drawn as other ground shows that ground, and not its plants.
  shows_plants = block.size == 1 or ground is :meadow | :mud
  if shows_plants and block.any(spot => journey.plant_at(spot) is not none) {
    return marks.on_thing(Run { text: "\"", style: Style { color: looks.leaf, background } }, mark)
  }

  color = if is_dry { looks.dust } else { look.color }
  marks.on_ground(
    Run { text: "{look.marks[0].char_list()[0]}", style: Style { color, background } },
    mark,
  )
}
