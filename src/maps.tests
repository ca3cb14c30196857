// The maps have to show the land as it is, since the player plans her way by them.
import extra/tui { Frame, Run }
import ./app { App, Seed }
import ./floodplain { Floodplain, Ground, Spot, Stream, spot_at }
import ./looks
import ./marks
import ./screens { frame_after, rests }
import ./setups { to_the_quartz }
import ./stones { Rock }

// The screen by rows, with a Run for each character.
fn cells_of(frame: Frame) -> List<List<Run>> {
  frame.runs().map(row => row.flat_map(run => run.text.char_list()
    .map(char => Run { text: "{char}", style: run.style })))
}

fn text_of(cells: [Run]) -> Text { cells.map(cell => cell.text).join("") }

// Somewhere east of the start, after some 80 hours, with the drought in sight behind her.
fn well_under_way(seed: Seed) -> App {
  var state = App.new(seed)
  _ = frame_after(edit state, "dwds".repeat(6))
  while state.journey.hour < 76 { _ = frame_after(edit state, " ") }
  expect state.mode is :roaming
  state
}

test "each tile around her shows its own plant, stone or ground, and whether it's dry" {
  var state = well_under_way(Seed(each(0..10)))
  journey = state.journey
  rows = cells_of(frame_after(edit state, ""))[2..17].map(row => copy row[..48])
  her_row = rows.find_where(row => row.any(cell => cell.text == "@")) else panic("she's in view")
  her_column = (rows[her_row].find_where(cell => cell.text == "@") else panic("she's here")) / 2

  for row, cells in rows {
    for column in 0..24 {
      spot = spot_at(journey.spot.x + column - her_column, journey.spot.y + row - her_row)
        else panic("the map goes off the plain")
      if spot == journey.spot { continue }
      tile = journey.plain.tile(spot)
      ground = looks.ground_look(tile.ground)
      is_dry = journey.hour >= 66 + 2 * spot.x
      shown = text_of(cells[2 * column..2 * column + 2])
      expect cells[2 * column].style.background
        == if is_dry { looks.parched } else { ground.background }
      if tile.plant is some(plant) and not is_dry {
        expect shown == looks.plant_symbol(plant)
      } else if tile.stones is [stone] {
        expect shown == looks.rock_symbol(stone.rock)
      } else {
        expect ground.marks.has(shown)
      }
    }
  }
}

test "the cursor marks the spot that's being inspected" {
  var state = App.on(Floodplain.new(), 1)
  rows = cells_of(frame_after(edit state, "iddw"))
  row = rows.find_where(cells => cells.any(cell => cell.style == looks.cursor_style))
    else panic("there's a cursor")
  expect rows[row].find_where(cell => cell.style == looks.cursor_style) == 2 * 4
  expect text_of(rows[row + 1][2 * 2..2 * 3]) == "~@"
}

// On a screen of this size, a cell of the whole map is one tile.
const roomy = (140, 43)

test "the whole map has her, each gravel bar and each stream where they really are" {
  var state = well_under_way(Seed(each(0..10)))
  journey = state.journey
  rows = copy cells_of(frame_after(edit state, "m", roomy))[1..]
  expect rows[journey.spot.y][journey.spot.x].text == "@"
  for stream in journey.plain.streams {
    symbol = looks.rock_symbol(stream.rock)
    if stream.bar is some(bar) {
      expect text_of(rows[bar.y][bar.x..]).starts_with("{symbol}{stream.rock.name}")
    } else {
      expect rows[3][stream.course[3]].text == symbol.trim()
    }

    expect rows[0][stream.course[0]].text == "~"
  }
}

test "the whole map names every gravel bar, and looking at it takes no time" {
  var state = App.new(u32(each(0..10)))
  screen = frame_after(edit state, "m").text()
  bars = state.journey.plain.streams.count(stream => stream.bar is not none)
  expect screen.count("◆ quartz") + screen.count("■ granite") == bars and screen.contains("@")
  expect frame_after(edit state, "d").text().contains("134 steps to go · 336 hours left")
}

test "a small screen shows the bars in the same places, scaled down" {
  var state = App.new(Seed(each(0..10)))
  rows = copy cells_of(frame_after(edit state, "m"))[1..]
  for stream in state.journey.plain.streams {
    bar = stream.bar else continue
    expect text_of(rows[bar.y / 2][5 + bar.x / 2..]).starts_with(looks.rock_symbol(stream.rock))
  }
}

test "the strip at the top has the drought, her and the forest" {
  var state = App.on(Floodplain.new(), 1)
  strip = cells_of(frame_after(edit state, "{"d".repeat(10)}{rests(60)}", roomy))[1]
  expect text_of(strip) == "{"▒".repeat(3)}{"·".repeat(9)}@{"·".repeat(123)}{"▲".repeat(4)}"
}

test "a bar's name isn't garbled by the next stream's stones, or by its bar" {
  var state = App.new(each(202, 1375))
  screen = frame_after(edit state, "m").text()
  expect screen.count("granite") == 1 and screen.count("quartz") == 2
}

// Neighboring streams are from 12 to 32 tiles apart in any row.
test "each bar is marked in its place and named in full beside it, however near the next stream is" {
  rocks = [each(Rock.quartz, Rock.granite), each(Rock.all)]
  (gap, row) = (each(12, 15, 16, 17, 18, 32), each(3, 11, 28, 35))
  var land = Floodplain.new()
  for at, rock in rocks {
    x = 126 - gap + at * gap
    bar = if rock.is_good() { Spot { x, y: row } } else { none }
    land.streams.push(Stream { rock, course: List.filled(41, x), bar })
  }

  var state = App.on(land, 1)
  rows = copy cells_of(frame_after(edit state, "m"))[1..]
  for stream in land.streams {
    bar = stream.bar else continue
    (cells, column) = (rows[bar.y / 2], 5 + bar.x / 2)
    symbol = looks.rock_symbol(stream.rock).trim()
    expect text_of(cells[column..]).starts_with("{symbol} {stream.rock.name}")
      or text_of(cells[..column + 1]).ends_with("{stream.rock.name} {symbol}")
  }
}

test "the strip at the top has each stream's rock, where its bar or its middle is" {
  var state = App.new(Seed(each(0..10)))
  strip = cells_of(frame_after(edit state, "", roomy))[1]
  for stream in state.journey.plain.streams {
    expect strip[stream.bar?.x else stream.course[20]].text == looks.rock_symbol(stream.rock).trim()
  }
}

// The spots after the start that the keys lead through, each with the mark that it has when bare.
fn marks_for(keys: Str) -> Map<Spot, Text> {
  var marks = Map<Spot, Text>(), spot = floodplain.start
  for key in keys.bytes {
    (dx, dy, arrow) = match key {
      'd' => (1, 0, "→")
      'w' => (0, -1, "↑")
      's' => (0, 1, "↓")
      else => (-1, 0, "←")
    }

    if spot != floodplain.start { marks[spot] = arrow }
    spot = Spot { x: spot.x + dx, y: spot.y + dy }
  }

  marks[spot] = "X"
  marks
}

// Compares a place on a map with how it looked before there was a goal.
fn check_mark(before: [Run], after: [Run], mark: Text?) {
  symbol = mark else {
    expect after == before
    return
  }

  is_thing = before[0].style.bold
    or before[0].text == "\""
    or Rock.all.any(rock => looks.rock_symbol(rock).trim() == before[0].text)
  expect text_of(after) == if is_thing { text_of(before) } else { symbol.pad_end(before.size) }
  expect after[0].style.background == before[0].style.background
  if is_thing {
    expect after[0].style.color == before[0].style.color and after[0].style.underline
  }

  expect after[0].style.reverse == (symbol == "X" or before[0].text == "@")
}

test "the near map marks just the way to a kept goal, and hides no plant or stone" {
  // This screen shows all of the way, from the plain's northwest corner.
  size = (140, 49)
  var state = App.new(42)
  before = copy cells_of(frame_after(edit state, "", size))[2..]
  after = copy cells_of(frame_after(edit state, "t\x1b", size))[2..]
  marks = marks_for(to_the_quartz)
  for y in 0..41 {
    for x in 0..54 {
      check_mark(before[y][2 * x..][..2], after[y][2 * x..][..2], marks.get(Spot { x, y }))
    }
  }
}

test "the whole map marks just the way to a kept goal, at either scale" {
  (size, scale, left) = each((roomy, 1, 0), ((80, 24), 2, 5))
  var state = App.new(42)
  before = copy cells_of(frame_after(edit state, "m", size))[1..]
  after = copy cells_of(frame_after(edit state, "t\x1bm", size))[1..]
  var marks = Map<(Int, Int), Text>()
  for spot, mark in marks_for(to_the_quartz) {
    marks[(left + spot.x / scale, spot.y / scale)] = mark
  }

  for row in 0..41 / scale {
    for column in left..left + 140 / scale {
      check_mark([before[row][column]], [after[row][column]], marks.get((column, row)))
    }
  }
}

test "both maps have arrows in each direction, and an X for a bare goal" {
  var state = App.on(Floodplain.new(), 1)
  (keys, arrow) = each(("wwwwww", "↑"), ("ssssss", "↓"), ("dddddd", "→"), ("aaaaaa", "←"))
  _ = frame_after(edit state, "dddddddddi{keys}t")
  rows = cells_of(frame_after(edit state, each("", "m", "\x1b", "\x1bm")))
  map = rows[1..17].map(row => text_of(row)).join("")
  expect map.contains(arrow) and map.count("X") == 1 and map.contains("@")
}

test "the way is still on the map after a step off it, and is gone once the goal is" {
  var state = App.new(42)
  map = each("", "m")
  expect frame_after(edit state, "t\x1b...w{map}").text().count("→") > 10
  expect frame_after(edit state, "tx{map}").text().count("→") <= 1  // The key line may have one.
}

test "the cursor marks the goal that's being planned, even if there's no way to it" {
  (keys, text) = each(("t", "◆ "), ("tm", "◆"), ("iwat", "≈≈"), ("iwatm", " "), ("iwt", "~@"))
  var state = App.new(42)
  cells = cells_of(frame_after(edit state, keys)).flat_map(row => row)
  expect text_of(cells.filter(cell => cell.style == looks.cursor_style)) == text
}

test "no way hides her or a bar's name on the smaller map above a plan" {
  var state = App.new(Seed(each(each(0..20), 202, 1375)))
  bars = state.journey.plain.streams.filter(stream => stream.bar is not none)
  _ = frame_after(edit state, "m")
  for _ in 0..=bars.size {
    map = frame_after(edit state, "t").text().lines()[1..17].join("\n")
    expect map.contains("@")
    for rock in [Rock.quartz, :granite] {
      expect map.count(rock.name) == bars.count(stream => stream.rock == rock)
    }
  }
}

// The whole map of floodplain 42 after these keys, by rows. It has a cell for each tile, even above
// a plan.
fn large_map_after(keys: Str) -> List<List<Run>> {
  var state = App.new(42)
  copy cells_of(frame_after(edit state, keys, (140, 50)))[1..42]
}

test "the whole map shows a plant in mud until she has eaten it" {
  expect large_map_after("m")[21][2].text == "\""
  bare = large_map_after("iewm")[21][2]
  expect bare.text == "-" and bare.style.background == looks.ground_look(:mud).background
}

test "a goal on a plant in mud is highlighted, and isn't an X" {
  rows = large_map_after(each("itm", "it\x1bm"))
  expect rows[21][2].text == "\"" and rows[21][2].style.reverse
  expect not rows.any(row => text_of(row).contains("X"))
}

test "a goal on a plant is highlighted in a cell of mud that stands for several tiles" {
  var state = App.new(42)
  frame = frame_after(edit state, "iwwwdddtm")
  expect frame.text().contains("Trip to horsetail, 3 east, 2 north")
  expect not frame.text().contains("X")
  cells = cells_of(frame).flat_map(row => row)
  expect text_of(cells.filter(cell => cell.style == looks.cursor_style)) == "\""
}

fn is_under_a_name(land: Floodplain, spot: Spot) -> Bool {
  land.streams.any(
    stream => stream.bar is some(bar)
      and spot.y == bar.y
      and 0 <= spot.x - bar.x < 2 + stream.rock.name.size
  )
}

// The keys end on the whole map, where the plants have to be just those that are alive.
fn check_plants(take state: App, keys: Str) {
  rows = copy cells_of(frame_after(edit state, keys, (140, 50)))[1..42]
  journey = state.journey
  marked = Map.of_pairs(marks.along(state.way()))
  for spot in floodplain.all_spots() {
    if spot == journey.spot or is_under_a_name(journey.plain, spot) { continue }
    cell = rows[spot.y][spot.x]
    is_alive = journey.plain.tile(spot).plant is not none and journey.hour < 66 + 2 * spot.x
    expect (cell.text == "\"") == is_alive
    if is_alive {
      expect cell.style.underline == (marked.has(spot) or state.cursor() == spot)
      expect cell.style.reverse == (state.way()?.to == spot or state.cursor() == spot)
    }
  }
}

test "with a cell for each tile, the whole map shows and marks just the living plants" (
  seed: u32,
  rests: u8,
  view: u8,
) {
  set_time_limit(120s)
  var state = App.new(seed)
  for _ in 0..Int(rests) % 134 { state.press(:char(' ')) }
  keys = ["m", "itm", "it\x1bm", "tttm", "tttt\x1bm"]
  check_plants(state, keys[Int(view) % keys.size])
}

// All of the plain but the forest has this ground, with moss scattered over it.
fn mossy(ground: Ground) -> App {
  var land = Floodplain.new()
  for spot in floodplain.all_spots() {
    if spot.x >= 136 { continue }
    land.tile(spot).ground = ground
    if (spot.x + 3 * spot.y) % 11 == 0 { land.tile(spot).plant = :moss }
  }

  App.on(land, 1)
}

test "with a cell for each tile, the whole map shows and marks plants on any ground" {
  check_plants(mossy(each(Ground.all)), each("m", "itm"))
}

// Each cell of the screen that's a plant, with how it's marked.
fn plants_on(take state: App, keys: Str, size: (Int, Int)) -> List<List<(Bool, Bool)?>> {
  cells_of(frame_after(edit state, keys, size)).map(row => row.map(cell => if cell.text == "\"" {
    (cell.style.underline, cell.style.reverse)
  } else {
    none
  }))
}

test "at any size, mud shows and marks its plants as meadow does" (
  wider: u8,
  taller: u8,
  view: u8,
) {
  set_time_limit(120s)
  size = (80 + Int(wider) % 80, 24 + Int(taller) % 30)
  far_moss = "i{"d".repeat(22)}t"
  keys = ["m", "{far_moss}m", "{far_moss}\x1bm"][Int(view) % 3]
  expect plants_on(mossy(:mud), keys, size) == plants_on(mossy(:meadow), keys, size)
}
