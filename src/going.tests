// Going on a trip by Enter, on a screen of 80 by 24: where it leaves her, its news and its
// refusals.
import ./app { App }
import ./floodplain { Floodplain, Spot, start }
import ./screens { after, frame_after, is_alike, playing, rests, sees }
import ./setups {
  gut_of, midway, nearly_full, nearly_there, quartz_bar, to_a_first_meal, to_the_quartz,
}
import ./stones { Stone }

test "Enter takes her to the bar, just as the walking keys would" {
  var state = after("t")
  sees(edit state, "\r", [
    " 160   104 steps to go · 288 hours left",
    "rough quartz, at her feet",
    "She walks for 48 hours, and her meals yield 0 energy",
  ])
  expect is_alike(state, after(to_the_quartz))
}

test "a trip leaves her facing the way that she last went" {
  var sent = App.on(Floodplain.new(), 1), by_hand = copy sent
  sees(edit sent, "iaast\r", ["@~"])
  sees(edit by_hand, "saa", [])
  expect is_alike(sent, by_hand)
}

test "a trip can leave her with her last unit of energy" {
  journey = after("{rests(53)}t\r").journey
  expect journey.energy == 1 and journey.spot == quartz_bar
}

test "after a trip, she finds the plant as the plan said" {
  var in_time = after(rests(67)), too_late = after(rests(68))
  sees(edit in_time, "it\re", ["She eats the horsetail."])
  sees(edit in_time, "  ", ["+11 energy"])
  sees(edit too_late, "it\re", ["There's nothing to eat here."])
  expect too_late.journey.energy == 186 and too_late.journey.spot == Spot { x: 2, y: 21 }
}

test "a trip to her own spot costs nothing" {
  var state = after("iwt")
  sees(edit state, "", ["at her feet", "The walk takes 0 hours"])
  sees(edit state, "\r", ["She walks for 0 hours"])
  expect is_alike(state, App.new(42))
}

test "a trip that takes her last hour has none to spare, and wins" {
  var state = playing(nearly_there(100, 3))
  sees(edit state, "t", [
    "The walk takes 3 hours, and she'd arrive with 85 energy.",
    "No detour, with 0 hours to spare at the forest.",
  ])
  sees(edit state, "\r", ["She made it"])
}

test "a trip into the forest wins with her last hour and energy, and not with less" {
  (energy, hours_left, outcome) = each(
    (15, 3, "She made it"),
    (10, 3, "She won't go: she'd starve after 2 hours."),
    (100, 2, "She won't go: she'd run out of time after 2 hours."),
  )
  var state = playing(nearly_there(energy, hours_left))
  sees(edit state, "t\r", [outcome])
}

test "a trip's news gives the hours and the meals' yield" {
  var state = after("{to_a_first_meal}t")
  sees(edit state, "\r", [
    "280 hours left",
    "She walks for 32 hours, and her meals yield 45 energy",
  ])
  expect state.journey.energy == 66
}

test "a trip's news counts the energy that she was too full for" {
  var state = playing(nearly_full())
  sees(edit state, "idddt", ["The walk takes 3 hours, and she'd arrive with 586 energy."])
  sees(edit state, "\r", ["her meals yield 120 energy"])
  expect state.journey.energy == 586
}

test "a trip's news adds up several meals, and tells of a stone that wore smooth" {
  stomach = gut_of([Stone { rock: :mudstone, edge: 1 }], [:horsetail, :moss])
  var state = playing(midway(Floodplain.new(), start, 400, 300, stomach))

  // The horsetail gets 7 of the 24 grinding that it needs, which yields 13. The moss yields 15.
  sees(edit state, "iddddddt\r", ["her meals yield 28 energy", "A stone has worn smooth."])
}

test "a trip that can't be made is refused with the reason, and planning goes on" {
  (keys, reason) = each(
    ("tt", "She won't go: she'd starve after 80 hours."),
    ("{rests(54)}t", "She won't go: she'd starve after 48 hours."),
    ("iwat", "She can't go: there's no way there."),
  )
  var state = after(keys)
  sees(edit state, "\r", [reason])
  expect state.journey == after(keys).journey and state.cursor() == after(keys).cursor()

  // The reason isn't left under the plan for another goal.
  expect not frame_after(edit state, each("d", "t", "xt")).text().contains(reason)
}
