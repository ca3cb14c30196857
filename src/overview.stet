// The whole floodplain at once, for planning detours.
import extra/tui { Frame, Run, Style }
import ./floodplain { Ground, Spot, forest_edge, height, spot_at, width }
import ./game { Game }
import ./looks

// One row from west to east: the drought, her, each stream's stones and the forest.
pub fn draw_route(edit frame: Frame, journey: Game) {
  for column in 0..frame.columns {
    x = column * width / frame.columns
    look = if x >= forest_edge {
      looks.colored("▲", looks.ground_look(:forest).color)
    } else if x < journey.dry_columns() {
      looks.colored("▒", looks.dust)
    } else {
      looks.faint("·")
    }

    frame.put(column, 0, look.text, look.style)
  }

  for stream in journey.plain.streams {
    look = looks.colored(looks.rock_symbol(stream.rock).trim(), looks.rock_color(stream.rock))
    x = stream.bar?.x else stream.course[height / 2]
    frame.put(x * frame.columns / width, 0, look.text, look.style)
  }

  frame.put(journey.spot.x * frame.columns / width, 0, "@", looks.her_style)
}

// Each cell stands for a block of tiles, as small as lets the plain fit.
pub fn draw_map(edit frame: Frame, journey: Game) {
  if frame.columns == 0 or frame.rows == 0 { return }
  (across, down) = (width.ceil_div(frame.columns), height.ceil_div(frame.rows))
  left = (frame.columns - width.ceil_div(across)) / 2

  for row in 0..height.ceil_div(down) {
    for column in 0..width.ceil_div(across) {
      block = List.filled_by(
        across * down,
        at => spot_at(column * across + at % across, row * down + at / across),
      )
      look = block_look(journey, block.filter_map(spot => spot))
      frame.put(left + column, row, look.text, look.style)
    }
  }

  // Poor stones lie all along their stream.
  for stream in journey.plain.streams {
    if stream.bar is not none { continue }
    style = Style {
      color: looks.rock_color(stream.rock),
      background: looks.ground_look(:stream).background,
    }

    for y in 3..height by 8 {
      frame.put(
        left + stream.course[y] / across,
        y / down,
        looks.rock_symbol(stream.rock).trim(),
        style,
      )
    }
  }

  // The bars' names go on top. One that would run into the next bar goes to the west of its own.
  bars = journey.plain.streams.filter_map(stream => stream.bar)
  for stream in journey.plain.streams {
    bar = stream.bar else continue
    (symbol, name) = (looks.rock_symbol(stream.rock).trim(), stream.rock.name)
    (column, row) = (bar.x / across, bar.y / down)
    style = Style {
      color: looks.rock_color(stream.rock),
      background: looks.ground_look(:gravel).background,
      bold: true,
    }

    if bars.any(next => next.y / down == row and 0 < next.x / across - column <= name.size + 1) {
      frame.put(left + column - name.size - 1, row, "{name} {symbol}", style)
    } else {
      frame.put(left + column, row, "{symbol} {name}", style)
    }
  }

  frame.put(left + journey.spot.x / across, journey.spot.y / down, "@", looks.her_style)
}

// A stream always shows, though it may be only a corner of the block.
fn block_look(journey: Game, block: [Spot]) -> Run {
  grounds = block.map(spot => journey.plain.tile(spot).ground)
  commonest = Ground.all.max_by(ground => grounds.count(other => other == ground))
    else panic("there are kinds of ground")
  ground = if grounds.has(:stream) { Ground.stream } else { commonest }
  look = looks.ground_look(ground)
  is_dry = block[0].x < journey.dry_columns()
  background = if is_dry { looks.parched } else { look.background }

  if ground is :meadow and block.any(spot => journey.plant_at(spot) is not none) {
    return Run { text: "\"", style: Style { color: looks.leaf, background } }
  }

  color = if is_dry { looks.dust } else { look.color }
  Run { text: "{look.marks[0].char_list()[0]}", style: Style { color, background } }
}
