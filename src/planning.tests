// Planning a trip, by the keys and on a screen of 80 by 24: where the goal goes, what the plan
// says, and which map it's on.
import ./app { App }
import ./floodplain { Floodplain, Spot, Tile, start }
import ./gut { Gut }
import ./landscape
import ./screens { after, esc, frame_after, playing, rests, sees }
import ./setups { granite, midway, nearly_there, quartz_bar, to_a_first_meal }

test "t plans a trip to the first bar, from roaming or the whole map" {
  var state = after(each("", "m"))
  sees(edit state, "t", [
    "Trip to rough quartz, 30 east, 14 south",
    "The walk takes 48 hours, and she'd arrive with 160 energy.",
    "A detour of 2 hours, with 174 hours to spare at the forest.",
  ])
}

test "t goes on to each bar, then the forest, and then the first bar again" {
  var state = after("t")
  sees(edit state, "t", [
    "Trip to rough granite",
    "The walk takes 126 hours, but she'd starve after 80 hours.",
    "A detour of 1 hour, with 175 hours to spare",
  ])
  sees(edit state, "t", ["The walk takes 147 hours", "A detour of 8 hours"])
  sees(edit state, "t", [
    "Trip to evergreen forest, 134 east",
    "The walk takes 160 hours",
    "No detour, with 176 hours to spare",
  ])
  sees(edit state, "t", ["30 east, 14 south"])
}

test "the next bar is east of the goal, wherever she is" {
  expect after("tat").cursor() == quartz_bar
  expect after("tst").cursor() == after("tt").cursor()
  expect after("ttttat").cursor() == after("tttt").cursor()
}

test "the goal starts on the inspected spot, or else on the kept goal" {
  expect after("tdd{esc}{each("", "m", "d ")}t").cursor() == Spot { x: 34, y: 34 }
  expect after("tdd{esc}it").cursor() == after("i").cursor()
}

test "the goal starts on the bar that inspecting the ground names, or else on the forest" {
  land = landscape.generate(42)
  bars = land.streams.filter_map(stream => stream.bar)
  (x, goal) = each((38, bars[0]), (39, bars[1]))
  var state = playing(midway(land, Spot { x, y: 34 }, 400, 200, Gut.new()))
  sees(edit state, "t", [])
  expect state.cursor() == goal

  var bare = App.on(Floodplain.new(), 1)
  sees(edit bare, each("t", "tt"), ["Trip to evergreen forest, 134 east ", "takes 134 hours"])
}

test "the walking keys move the goal within the plain, and i goes through what's near her" {
  expect after("td\x1b[Bjh").cursor() == Spot { x: 32, y: 36 }
  expect after("t{"s".repeat(9)}").cursor() == Spot { x: 32, y: 40 }
  expect after(each("ti\ti", "itii")).cursor() == after("iii").cursor()
}

test "anywhere in the forest is the nearest forest" {
  var state = App.on(Floodplain.new(), 1)
  sees(edit state, "tddww", ["Trip to evergreen forest, 134 east ", "takes 134 hours"])
  sees(edit state, "aaa", ["Trip to meadow, 133 east, 2 north", "takes 135 hours"])
}

test "the plan allows for her stones and her meals" {
  var state = after(to_a_first_meal)
  expect state.journey.energy == 277 and state.journey.stomach.stones().size == 3
  sees(edit state, "t", [
    "32 hours",
    "arrive with 66 energy",
    "of 2 hours, with 166 hours to spare",
  ])
}

test "the plan gives a plant's energy, unless it will have withered" {
  var in_time = after(rests(67)), too_late = after(rests(68))
  sees(edit in_time, "it", [
    "Trip to horsetail, 1 south",
    "The walk takes 2 hours, and she'd arrive with 189 energy.",
    "Her stones would get 11 of the horsetail's 45 energy.",
  ])
  sees(edit too_late, "i", ["11 of its 45 energy"])
  sees(edit too_late, "t", ["The horsetail will have withered when she arrives."])
  expect not frame_after(edit too_late, "").text().contains("would get")
}

test "the plan says if her stones leave no room for a plant" {
  var land = Floodplain.new()
  land.tile(start).stones = List.filled(5, granite)
  land.tile(Spot { x: 3, y: 20 }).plant = :cycad
  var state = App.on(land, 1)
  sees(edit state, "{"g".repeat(9)}it", ["Her stones leave no room for the cycad."])
}

test "the plan says if she'd starve in the hour that she arrives, or there's no way" {
  var just = after(rests(53)), not_quite = after(rests(54))
  sees(edit just, "t", ["she'd arrive with 1 energy"])
  sees(edit not_quite, "t", ["The walk takes 48 hours, but she'd starve after 48 hours."])
  sees(edit not_quite, "xiwat", ["Trip to deep pool, 1 west", "There's no way there on foot."])
}

test "the plan says when she'd run out of time, and by how much she'd be short" {
  var state = playing(nearly_there(100, 2))
  sees(edit state, "t", ["she'd run out of time after 2 hours.", "she'd be 1 hour short"])
}

test "she can plan a trip where she's cut off from the forest" {
  var land = Floodplain.new()
  for y in 0..41 { land.tile(Spot { x: 10, y }) = Tile { ground: :thicket } }
  var state = App.on(land, 1)
  sees(edit state, "t", ["Trip to evergreen forest", "There's no way there on foot."])
  sees(edit state, "xidt", [
    "The walk takes 1 hour,",
    "There's no way on from there to the forest.",
  ])
}

test "planning is free" {
  keys = "wasdegcit\tm ?qx.\x1b"
  at = each(0..keys.size)
  expect after("t{keys[at..at + 1]}").journey == App.new(42).journey
}

test "m switches maps, and planning begins on the map that she was on" {
  (keys, is_whole) = each(("t", false), ("tm", true), ("tmm", false), ("mt", true), ("mtdat", true))
  var state = after(keys)
  screen = frame_after(edit state, "").text()
  expect screen.contains("◆ quartz") == is_whole and screen.contains("Gut 0/12") != is_whole
  expect screen.contains("Trip to") and not screen.contains("…")
  sees(edit state, each("x", esc), ["Gut 0/12"])
}

test "the whole map has room for all of the plan, and for a refusal" {
  var state = after("{rests(67)}itm")
  sees(edit state, "", ["Trip to horsetail", "189 energy", "to spare", "11 of the horsetail's 45"])
  sees(edit state, "tt\r", ["Trip to rough granite", "She won't go: she'd starve after 40 hours."])
}
