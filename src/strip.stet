// The strip above the near map, which shows the whole plain in one row from west to east.
import extra/tui { Frame }
import ./floodplain { forest_edge, height, width }
import ./game { Game }
import ./looks

// It has the drought, the forest, each stream's stones and her.
pub fn draw(edit frame: Frame, journey: Game) {
  for column in 0..frame.columns {
    x = column * width / frame.columns
    look = if x >= forest_edge {
      looks.colored("▲", looks.ground_look(:forest).color)
    } else if x < journey.dry_columns() {
      looks.colored("▒", looks.dust)
    } else {
      looks.faint("·")
    }

    frame.put(column, 0, look.text, look.style)
  }

  for stream in journey.plain.streams {
    look = looks.colored(looks.rock_symbol(stream.rock).trim(), looks.rock_color(stream.rock))
    x = stream.bar?.x else stream.course[height / 2]
    frame.put(x * frame.columns / width, 0, look.text, look.style)
  }

  frame.put(journey.spot.x * frame.columns / width, 0, "@", looks.her_style)
}
