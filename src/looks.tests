// A terminal with few colors shows the nearest that it has, so two of ours can become one.
import colors { ColorSupport }
import extra/tui { Frame }
import ./app { App }
import ./floodplain { Floodplain, Spot, Tile, start }
import ./screens { frame_after, rests }
import ./stones { Stone }

// The marks on the screen that such a terminal draws in the color of their background.
fn invisible_marks(frame: Frame, palette: ColorSupport) -> List<Text> {
  frame.runs()
    .flat_map(row => row)
    .filter(run => {
      ink = tui.format_runs([colored("x", run.style.color)], palette)
      paper = tui.format_runs([colored("x", run.style.background)], palette)
      not run.text.is_blank() and run.style.color != :usual and ink == paper
    })
    .map(run => run.text)
}

test "with 16 colors, pools and thickets still show once the drought has reached them" {
  var state = App.new(1)
  frame = frame_after(edit state, rests(100))
  expect frame.text().contains("≈≈") and frame.text().contains("##")
  expect not invisible_marks(frame, :ansi16)
    .any(marks => marks.contains("≈") or marks.contains("#"))
}

test "every ground, stone and plant shows on both maps, wet or dry, however few the colors" {
  // Each ground has two rows, which are bare at first, and then have each stone and plant.
  var land = Floodplain.new()
  for spot in floodplain.all_spots() {
    ground = Ground.all.get((spot.y - 13) / 2) else continue
    if spot == start { continue }
    land.tile(spot) = Tile { ground }
    if Rock.all.get(spot.x - 10) is some(rock) {
      land.tile(spot).stones.push(Stone { rock, edge: 1000 })
    }

    land.tile(spot).plant = Plant.all.get(spot.x - 14)
  }

  var state = App.on(land, 1)
  frame = frame_after(edit state, rests(each(0, 110)) + each("", "m"))
  expect invisible_marks(frame, each(ColorSupport.ansi16, :ansi256, :true_color)) == []
}

test "the whole map's plants show on meadow and mud, however few the colors" {
  var state = App.new(42)
  frame = frame_after(edit state, "m", (140, 50))
  expect invisible_marks(frame, each(ColorSupport.ansi16, :ansi256, :true_color)) == []
}

test "the way and the goal show on every ground, wet or dry, however few the colors" {
  var land = Floodplain.new()
  ground = each(Ground.all.filter(kind => kind.hours is not none))
  for spot in floodplain.all_spots() { land.tile(spot).ground = ground }
  var state = App.on(land, 1)
  frame = frame_after(edit state, "{rests(each(0, 110))}idddddddt\x1b{each("", "m")}")
  expect frame.text().contains("X") and frame.text().count("→") > 1
  expect invisible_marks(frame, each(ColorSupport.ansi16, :ansi256, :true_color)) == []
}
