// How both maps mark the goal and the way to it.
import extra/tui { Run, Style }
import ./floodplain { Direction, Spot }
import ./looks
import ./ways { Way }

// A step is marked with the direction that she leaves it in.
pub type Mark = step(Direction) | goal

// The spots that she'd step onto, in order.
pub fn along(found: Way?) -> List<(Spot, Mark)> {
  way = found else return []
  var marks = List<(Spot, Mark)>(), spot = way.from
  for step in way.steps {
    if spot != way.from { marks.push((spot, :step(step))) }
    spot = spot.toward(step) else panic("a way stays on the plain")
  }

  marks + [(way.to, Mark.goal)]
}

table symbol(mark: Mark) -> Str {
  :step(:north) => "↑"
  :step(:south) => "↓"
  :step(:west)  => "←"
  :step(:east)  => "→"
  :goal         => "X"
}

// Bare ground takes the mark's symbol, and keeps its background.
pub fn on_ground(look: Run, found: Mark?) -> Run {
  mark = found else return look
  Run {
    text: symbol(mark).pad_end(look.text.char_count()),
    style: Style { ..look.style, color: looks.way_color, bold: true, reverse: mark is :goal },
  }
}

// Anything else keeps its text and its color.
pub fn on_thing(look: Run, found: Mark?) -> Run {
  mark = found else return look
  Run {
    ..look,
    style: Style { ..look.style, underline: true, reverse: look.style.reverse or mark is :goal },
  }
}
