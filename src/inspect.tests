// Inspecting, by the keys and on a screen of 80 by 24: where the cursor goes, what's said of a
// spot, and the walk there. promises.tests sets what's said of a plant beside what her gut really
// does.
import ./app { App }
import ./floodplain { Floodplain, Stream, start }
import ./screens { after, esc, frame_after, look_at, picnic_after, playing, rests, sees }
import ./setups { Morsel, crowded_gut, in_a_fix, midway }

test "inspecting goes around the nearest things, or anywhere with the arrows" {
  expect picnic_after("ii").contains("fern and rough granite, at her feet")
  expect picnic_after("id").contains("deep pool, 2 east")
  expect picnic_after("iwaaaaaaa").contains("meadow, 2 west, 1 north")
  expect picnic_after("ei\x1b").contains("Adds 18 to her grind, and 3 to the cost")
}

test "i and Tab go through the plants and stones up to 12 steps away, and then start again" {
  key = each("i", "\t")
  var state = App.new(42)
  sees(edit state, key, ["horsetail, 1 south"])
  sees(edit state, key.repeat(33), ["╭ fern, 1 east, 11 south"])
  sees(edit state, key, ["horsetail, 1 south"])

  // This is the stone that's a step too far.
  expect state.journey.best_stone_at(Spot { x: 11, y: 16 })?.rock == :sandstone
}

test "the plant at her feet is judged by her present stones" {
  expect picnic_after("").contains("fern and rough granite, at her feet")
  expect picnic_after("").contains("Far too tough for her: 15 of its 120 energy, in 6 hours.")
  expect picnic_after("gg").contains("She can handle it: 120 of its 120 energy, in 6 hours.")
}

test "what inspecting says about a plant is what she gets" {
  screen = picnic_after("ggi")
  expect screen.contains("cycad, 1 east") and screen.contains("335 hours left")
  expect screen.contains("Too tough for her stones: 166 of its 300 energy, in 10 hours.")
  expect picnic_after("ggde{rests(9)}").contains("The cycad is poorly ground: +166 energy.")
}

test "inspecting gives a worn stone's real grind, and the hours of a step" {
  expect picnic_after("egg").contains("dull mudstone, at her feet")
  expect picnic_after("egg").contains("Adds 1 to her grind, and 1 to the cost")
  expect picnic_after("w").contains("A step takes 1 hour.")
  expect picnic_after("id").contains("She can't get through.")

  var land = Floodplain.new()
  land.tile(start).ground = :mud
  var state = App.on(land, 1)
  expect frame_after(edit state, "").text().contains("A step takes 2 hours.")
}

test "she's pointed to the next gravel bar, until she has left it well behind" {
  var land = Floodplain.new()
  for (rock, x, y) in [(Rock.quartz, 5, 10), (:granite, 20, 32)] {
    land.streams.push(Stream { rock, course: List.filled(41, x), bar: Spot { x, y } })
  }

  var state = App.on(land, 1)
  expect frame_after(edit state, "").text().contains("Gravel bar with quartz: 3 east, 10 north.")
  expect frame_after(edit state, "d".repeat(9))
    .text()
    .contains("Gravel bar with quartz: 6 west, 10 north.")
  expect frame_after(edit state, "d").text().contains("Gravel bar with granite: 8 east, 12 south.")
  expect frame_after(edit state, "d".repeat(15))
    .text()
    .contains("There are no more gravel bars ahead.")
}

test "inspecting a plant tells of the walk that e would take" {
  var state = App.new(86)
  sees(edit state, "i", [
    "moss, 2 east, 4 north",
    "She can handle it: 15 of its 15 energy, in 3 hours.",
    "The walk takes 31 hours, and she'd arrive with 245 energy.",
    " 400 ",
    "336 hours left",
  ])
  sees(edit state, "e", [" 242 ", "304 hours left"])
}

test "inspecting a plant says if there's no way there" {
  var state = App.new(186)
  sees(edit state, "ii", ["horsetail, 2 west, 3 north", "There's no way there on foot."])
}

test "inspecting a plant says if she'd starve on the way, and a refusal shows too" {
  walk = "The walk takes 2 hours, but she'd starve after 2 hours."
  var state = after("t\r{rests(50)}")
  sees(edit state, "id", ["horsetail, 2 east", walk])
  sees(edit state, "e", [walk, "She won't go: she'd starve after 2 hours."])
}

// The screen's line about a walk, without the box around it.
fn walk_on(screen: Str) -> Text? {
  line = try screen.lines()
    .first_where(row => row.contains("The walk takes") or row.contains("no way there on foot"))
  line.replace("│", "").trim()
}

fn gut_on(screen: Str) -> List<List<Char>> {
  screen.lines()[2..17].map(row => copy row.char_list().last_items(32))
}

test "inspecting gives the plan's walk to any plant for free, and e takes that walk or says why not" (
  seed: u32,
  swallowed: List<Morsel>,
) {
  before = in_a_fix(seed, swallowed)
  spot = Spot { x: min(before.spot.x - 2 + Int(seed) % 7, 139), y: 3 + Int(seed) / 7 % 5 }
  var state = playing(before)
  gut = gut_on(frame_after(edit state, "").text())
  look_at(edit state, spot)
  screen = frame_after(edit state, "").text()
  expect state.journey == before and gut_on(screen) == gut and not screen.contains("…")
  if before.plant_at(spot) is none or spot == before.spot {
    expect walk_on(screen) is none
    return
  }

  walk = walk_on(screen) else panic("inspecting doesn't tell of the walk")
  var planning = copy state
  expect walk_on(frame_after(edit planning, "t").text()) == walk

  state.press(:char('e'))
  if state.journey == before {
    sees(edit state, "", [walk, "'t go: "])
  } else {
    expect walk.starts_with(
      "The walk takes {words.hours(state.journey.hour - before.hour - 1)}, and"
    )
  }
}

test "inspecting's walk takes the row of the older news, and only while it shows" {
  (older, latest) = ("First, she needs stones.", "She walks for 48 hours")
  var state = after("t\r")
  screen = frame_after(edit state, "id").text()
  expect screen.contains("The walk takes") and screen.contains(latest)
  expect not screen.contains(older)
  sees(edit state, each("a", esc), [older, latest])
}

test "a long line about a walk is uncut, beside a full gut" {
  var land = Floodplain.new(), stomach = crowded_gut()
  expect stomach.swallow_plant(:fern)
  far = Spot { x: 135, y: 0 }
  land.tile(far).plant = :tree_fern
  var full = playing(midway(land, start, 600, 20, stomach))
  gut = gut_on(frame_after(edit full, "").text())
  look_at(edit full, far)
  sees(edit full, "e", [
    "The walk takes 153 hours, but she'd run out of time after 20 hours.",
    "She won't go: she'd run out of time after 20 hours.",
    "Gut 12/12",
  ])
  expect gut_on(frame_after(edit full, "").text()) == gut
}
