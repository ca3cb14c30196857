// Going to eat a plant by e, on a screen of 80 by 24: where it leaves her, its news and its
// refusals.
import ./app { App }
import ./gut { Gut }
import ./plants { Plant }
import ./screens { after, esc, frame_after, is_alike, playing, rests, sees }
import ./setups { crowded_gut, gut_of, near, nearly_there, to_a_first_meal }
import ./stones { Stone }

test "e takes her to the plant and she eats it, from inspecting or planning on either map" {
  var state = after(each("i", "it", "itm"))
  sees(edit state, "e", [
    " 387 ",
    "333 hours left",
    "horsetail +11 in 2h",
    "She eats the horsetail: 3 hours in all, and 0 energy from earlier meals.",
  ])
  expect is_alike(state, after("se"))
}

test "on a trip to eat she eats only the chosen plant, and the news counts the meal that left" {
  var state = after(to_a_first_meal)
  sees(edit state, "iii", ["moss, 3 west, 1 south", "15 of its 15 energy"])
  sees(edit state, "e", [
    " 271 ",
    "305 hours left",
    "@~",
    "She eats the moss: 7 hours in all, and 45 energy from earlier meals.",
  ])
  stomach = state.journey.stomach
  expect stomach.stones().map(stone => stone.rock) == [:sandstone, :sandstone, :sandstone]
  expect stomach.foods().map(food => food.plant) == [:moss]
  sees(edit state, "  ", ["The moss is fully ground: +15 energy."])
}

test "a trip to eat a plant at her feet needs no walk" {
  var state = playing(near(:fern, 0, 400, 300, Gut.new())), by_hand = copy state
  sees(edit state, each("ie", "ite"), ["She eats the fern: 1 hour in all, and 0 energy"])
  sees(edit by_hand, "e", ["She eats the fern."])
  expect is_alike(state, by_hand)
}

test "the news counts a meal and a smooth stone from the hour of eating" {
  stomach = gut_of([Stone { rock: :mudstone, edge: 100 }], [:horsetail])
  var state = playing(near(:moss, 2, 400, 300, stomach))

  // The stone loses 48 an hour, and the horsetail gets 9 of the 24 grinding that it needs.
  sees(edit state, "ie", ["3 hours in all, and 16 energy", "A stone has worn smooth."])
}

test "the longest news of a trip to eat is uncut" {
  stomach = gut_of([], List.filled(2, Plant.cycad) + List.filled(6, Plant.moss))
  var state = playing(near(:tree_fern, 100, 600, 300, stomach))
  sees(edit state, "i{"d".repeat(100)}e", [
    "She eats the tree fern: 101 hours in all, and 122 energy from earlier meals.",
  ])
}

// Presses e, and expects nothing to change but that the reason shows until the cursor moves.
fn is_refused(take state: App, reason: Str) {
  before = copy state
  sees(edit state, "e", [reason])
  expect app.in_mode(state, before.mode) == before and state.cursor() == before.cursor()
  expect (state.mode is :planning(_, _)) == (before.mode is :planning(_, _))
  expect state.shows_whole_map() == before.shows_whole_map()
  expect not frame_after(edit state, "d").text().contains(reason)
}

test "she gets a plant in the last hour before it withers, and won't go after that" {
  var in_time = after(rests(67))
  sees(edit in_time, "ie", ["She eats the horsetail", " 186 ", "266 hours left"])

  var too_late = after(rests(68))
  sees(edit too_late, "ie", ["horsetail, 1 south", "will have withered", " 196 ", "268 hours left"])
  is_refused(
    after("{rests(68)}{each("i", "it", "itm")}"),
    "She won't go: the horsetail will have withered when she arrives.",
  )
}

test "e is refused where Enter would be, or if nothing grows there, and a kept goal stays" {
  (keys, reason) = each(
    ("t", "She won't go: no plant is growing there."),
    ("tm", "She won't go: no plant is growing there."),
    ("iw", "She won't go: no plant is growing there."),
    ("texiwa", "She can't go: there's no way there."),
    ("iwat", "She can't go: there's no way there."),
    ("tt", "She won't go: she'd starve after 80 hours."),
  )
  state = after("{each("", "t{esc}")}{keys}")
  expect state.journey == App.new(42).journey
  is_refused(state, reason)
}

test "nothing grows where the drought has been, and e doesn't take her into the forest" {
  var withered = playing(near(:fern, 1, 400, 200, Gut.new()))
  sees(edit withered, "id", ["The drought has withered every plant here."])
  is_refused(withered, "no plant is growing there.")

  var at_the_edge = playing(nearly_there(100, 50))
  sees(edit at_the_edge, each("t", "iddd"), ["evergreen forest, 3 east"])
  is_refused(at_the_edge, "no plant is growing there.")
}

test "she doesn't wait for room, but a meal that leaves during the walk makes some" {
  keys = each("i", "it")
  var one_away = playing(near(:cycad, 1, 300, 300, crowded_gut()))
  sees(edit one_away, keys, ["horsetail +45 in 2h"])
  is_refused(one_away, "She won't go: she'd have no room in her gut for the cycad.")

  var two_away = playing(near(:cycad, 2, 300, 300, crowded_gut()))
  sees(edit two_away, "{keys}e", ["She eats the cycad", " 314 ", "Gut 12/12"])
}

test "e is refused if she'd starve on the walk, or in the hour of eating" {
  (energy, hours) = each((10, 2), (15, 3), (18, 4))
  var state = playing(near(:fern, 3, energy, 300, Gut.new()))
  sees(edit state, each("i", "it"), ["fern, 3 east"])
  is_refused(state, "She won't go: she'd starve after {hours} hours.")
}

test "while she roams, e still takes even a fatal hour" {
  var state = playing(near(:fern, 0, 3, 300, Gut.new()))
  sees(edit state, "ie", ["She won't go: she'd starve after 1 hour."])
  sees(edit state, "xe", ["Too hungry"])
}
