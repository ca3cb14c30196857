// The whole floodplain at once, for planning detours.
import extra/tui { Frame, Run, Style }
import ./app { App }
import ./floodplain { Ground, Spot, Stream, height, spot_at, width }
import ./game { Game }
import ./looks
import ./marks { Mark }
import ./stones { Rock }

// Poor stones lie all along their stream, but drawing them in every row would hide the water. These
// give five of them, spread from north to south.
const first_stone_row = 3
const rows_between_stones = 8

// Each layer covers those before it.
pub fn draw(edit frame: Frame, state: App) {
  if frame.columns == 0 or frame.rows == 0 { return }
  sheet = Sheet.new(frame, state)
  journey = state.journey
  sheet.draw_land(edit frame, journey)
  sheet.draw_poor_stones(edit frame, journey.plain.streams)
  sheet.draw_bars(edit frame, journey.plain.streams)
  sheet.write(edit frame, sheet.scale.cell_of(journey.spot), "@", looks.her_style)
}

// A place on the map, counted from its northwest corner.
data Cell { column: Int, row: Int }

// Each cell stands for a block of this many tiles.
data Scale { across: Int, down: Int }

fn Scale.columns(self) -> Int { width.ceil_div(@across) }
fn Scale.rows(self) -> Int { height.ceil_div(@down) }

fn Scale.cell_of(self, spot: Spot) -> Cell {
  Cell { column: spot.x / @across, row: spot.y / @down }
}

// A block at the plain's edge may have fewer tiles than the others.
fn Scale.block_of(self, cell: Cell) -> List<Spot> {
  (west, north) = (cell.column * @across, cell.row * @down)
  List
    .filled_by(@across * @down, at => spot_at(west + at % @across, north + at / @across))
    .filter_map(spot => spot)
}

// The map as it's laid on the screen. It begins in column `left`.
data Sheet { scale: Scale, left: Int, marked: Map<Cell, Mark>, cursor: Cell? }

// The blocks are as small as lets the plain fit, and the map is centered.
fn Sheet.new(frame: Frame, state: App) -> Sheet {
  scale = Scale { across: width.ceil_div(frame.columns), down: height.ceil_div(frame.rows) }
  Sheet {
    scale,
    left: (frame.columns - scale.columns()) / 2,
    marked: Map.of(marks.along(state.way()), ((spot, mark)) => (scale.cell_of(spot), mark)),
    cursor: state.cursor().map(spot => scale.cell_of(spot)),
  }
}

fn Sheet.put(self, edit frame: Frame, cell: Cell, look: Run) {
  style = if @cursor == cell { looks.cursor_style } else { look.style }
  frame.put(@left + cell.column, cell.row, look.text, style)
}

// The text stays whole, and the marks under it show through.
fn Sheet.write(self, edit frame: Frame, first: Cell, text: Str, style: Style) {
  for at, char in text.char_list() {
    cell = Cell { ..first, column: first.column + at }
    @put(edit frame, cell, marks.on_thing(Run { text: "{char}", style }, @marked.get(cell)))
  }
}

fn Sheet.draw_land(self, edit frame: Frame, journey: Game) {
  for row in 0..@scale.rows() {
    for column in 0..@scale.columns() {
      cell = Cell { column, row }
      @put(edit frame, cell, block_look(journey, @scale.block_of(cell), @marked.get(cell)))
    }
  }
}

// A stream always shows, though it may be only a corner of the block.
fn block_look(journey: Game, block: [Spot], mark: Mark?) -> Run {
  grounds = block.map(spot => journey.plain.tile(spot).ground)
  commonest = Ground.all.max_by(ground => grounds.count(other => other == ground))
    else panic("there are kinds of ground")
  ground = if grounds.has(:stream) { Ground.stream } else { commonest }
  look = looks.land_look(ground, is_dry: block[0].x < journey.dry_columns())

  // A block of several tiles that's drawn as other ground shows that ground, and not its plants.
  shows_plants = block.size == 1 or ground is :meadow | :mud
  if shows_plants and block.any(spot => journey.plant_at(spot) is not none) {
    style = Style { ..look.style(), color: looks.leaf }
    return marks.on_thing(Run { text: "\"", style }, mark)
  }

  marks.on_ground(Run { text: "{look.marks[0].char_list()[0]}", style: look.style() }, mark)
}

fn Sheet.draw_poor_stones(self, edit frame: Frame, streams: [Stream]) {
  for stream in streams {
    if stream.bar is not none { continue }
    symbol = looks.rock_symbol(stream.rock).trim()
    for y in first_stone_row..height by rows_between_stones {
      cell = @scale.cell_of(Spot { x: stream.course[y], y })
      @write(edit frame, cell, symbol, rock_style(stream.rock, :stream))
    }
  }
}

// A name that would run into the next bar goes to the west of its own.
fn Sheet.draw_bars(self, edit frame: Frame, streams: [Stream]) {
  bars = streams.filter_map(stream => stream.bar).map(bar => @scale.cell_of(bar))
  for stream in streams {
    cell = @scale.cell_of(stream.bar else continue)
    (symbol, name) = (looks.rock_symbol(stream.rock).trim(), stream.rock.name)
    style = Style { ..rock_style(stream.rock, :gravel), bold: true }
    reach = name.size + 1  // There's a space between the symbol and the name.
    if bars.any(next => next.row == cell.row and 0 < next.column - cell.column <= reach) {
      @write(edit frame, Cell { ..cell, column: cell.column - reach }, "{name} {symbol}", style)
    } else {
      @write(edit frame, cell, "{symbol} {name}", style)
    }
  }
}

fn rock_style(rock: Rock, ground: Ground) -> Style {
  Style { color: looks.rock_color(rock), background: looks.ground_look(ground).background }
}
