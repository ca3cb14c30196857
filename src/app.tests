// Planning, going, keeping a goal and going to eat, by the keys and on a screen of 80 by 24.
import ./floodplain { start }
import ./gut { Gut }
import ./plants { Plant }
import ./screens { after, esc, frame_after, is_alike, look_at, playing, rests, sees }
import ./setups {
  Morsel, crowded_gut, gut_of, in_a_fix, midway, near, nearly_full, nearly_there, to_a_first_meal,
}

// Only this file may fill in an App's fields, so the other tests have it do that.
pub fn from_fields(seed: Seed, journey: Game) -> App { App { seed, journey } }
pub fn without_news(state: App) -> App { App { ..state, news: [] } }
pub fn without_goal(state: App) -> App { App { ..state, kept: none } }
pub fn in_mode(state: App, mode: Mode) -> App { App { ..state, mode } }

test "so does the ending's share of the energy" {
  var state = playing(nearly_full())
  sees(edit state, " ", ["+120 energy. She's too full for 107 of it."])
  sees(edit state, rests(200), ["Too hungry", "From 1 meal, she got 100% of the energy."])
}

test "the help or the key line shows each key for trips" {
  (keys, texts) = each(
    ("?", "Press t to plan a trip.|each . takes one step"),
    ("?", "While inspecting or|planning, e sends her to eat the plant there."),
    ("i", "e go and eat|t plan a trip|esc back"),
    ("m", "t trip"),
    ("t", "←↑↓→ move|i nearby|t next bar|m map|enter go|esc keep goal|x no goal"),
  )
  var state = App.new(42)
  sees(edit state, keys, texts.split('|').list())
}

test "e takes her to the plant and she eats it, from inspecting or planning on either map" {
  var state = after(each("i", "it", "itm"))
  sees(edit state, "e", [
    " 387 ",
    "333 hours left",
    "horsetail +11 in 2h",
    "She eats the horsetail: 3 hours in all, and 0 energy from earlier meals.",
  ])
  expect is_alike(state, after("se"))
}

test "she eats only the chosen plant, and the news counts the meal that left" {
  var state = after(to_a_first_meal)
  sees(edit state, "iii", ["moss, 3 west, 1 south", "15 of its 15 energy"])
  sees(edit state, "e", [
    " 271 ",
    "305 hours left",
    "@~",
    "She eats the moss: 7 hours in all, and 45 energy from earlier meals.",
  ])
  stomach = state.journey.stomach
  expect stomach.stones().map(stone => stone.rock) == [:sandstone, :sandstone, :sandstone]
  expect stomach.foods().map(food => food.plant) == [:moss]
  sees(edit state, "  ", ["The moss is fully ground: +15 energy."])
}

test "a plant at her feet needs no walk" {
  var state = playing(near(:fern, 0, 400, 300, Gut.new())), by_hand = copy state
  sees(edit state, each("ie", "ite"), ["She eats the fern: 1 hour in all, and 0 energy"])
  sees(edit by_hand, "e", ["She eats the fern."])
  expect is_alike(state, by_hand)
}

test "the news counts a meal and a smooth stone from the hour of eating" {
  stomach = gut_of([Stone { rock: :mudstone, edge: 100 }], [:horsetail])
  var state = playing(near(:moss, 2, 400, 300, stomach))

  // The stone loses 48 an hour, and the horsetail gets 9 of the 24 grinding that it needs.
  sees(edit state, "ie", ["3 hours in all, and 16 energy", "A stone has worn smooth."])
}

test "the longest news of a trip to eat is uncut" {
  stomach = gut_of([], List.filled(2, Plant.cycad) + List.filled(6, Plant.moss))
  var state = playing(near(:tree_fern, 100, 600, 300, stomach))
  sees(edit state, "i{"d".repeat(100)}e", [
    "She eats the tree fern: 101 hours in all, and 122 energy from earlier meals.",
  ])
}

// Presses e, and expects nothing to change but that the reason shows until the cursor moves.
fn is_refused(take state: App, reason: Str) {
  before = copy state
  sees(edit state, "e", [reason])
  expect in_mode(state, before.mode) == before and state.cursor() == before.cursor()
  expect (state.mode is :planning(_)) == (before.mode is :planning(_))
  expect state.shows_whole_map() == before.shows_whole_map()
  expect not frame_after(edit state, "d").text().contains(reason)
}

test "she gets a plant in the last hour before it withers, and won't go after that" {
  var in_time = after(rests(67))
  sees(edit in_time, "ie", ["She eats the horsetail", " 186 ", "266 hours left"])

  var too_late = after(rests(68))
  sees(edit too_late, "ie", ["horsetail, 1 south", "will have withered", " 196 ", "268 hours left"])
  is_refused(
    after("{rests(68)}{each("i", "it", "itm")}"),
    "She won't go: the horsetail will have withered when she arrives.",
  )
}

test "e is refused where Enter would be, or if nothing grows there, and a kept goal stays" {
  (keys, reason) = each(
    ("t", "She won't go: no plant is growing there."),
    ("tm", "She won't go: no plant is growing there."),
    ("iw", "She won't go: no plant is growing there."),
    ("texiwa", "She can't go: there's no way there."),
    ("iwat", "She can't go: there's no way there."),
    ("tt", "She won't go: she'd starve after 80 hours."),
  )
  state = after("{each("", "t{esc}")}{keys}")
  expect state.journey == App.new(42).journey
  is_refused(state, reason)
}

test "nothing grows where the drought has been, and e doesn't take her into the forest" {
  var withered = playing(near(:fern, 1, 400, 200, Gut.new()))
  sees(edit withered, "id", ["The drought has withered every plant here."])
  is_refused(withered, "no plant is growing there.")

  var at_the_edge = playing(nearly_there(100, 50))
  sees(edit at_the_edge, each("t", "iddd"), ["evergreen forest, 3 east"])
  is_refused(at_the_edge, "no plant is growing there.")
}

test "she doesn't wait for room, but a meal that leaves during the walk makes some" {
  keys = each("i", "it")
  var one_away = playing(near(:cycad, 1, 300, 300, crowded_gut()))
  sees(edit one_away, keys, ["horsetail +45 in 2h"])
  is_refused(one_away, "She won't go: she'd have no room in her gut for the cycad.")

  var two_away = playing(near(:cycad, 2, 300, 300, crowded_gut()))
  sees(edit two_away, "{keys}e", ["She eats the cycad", " 314 ", "Gut 12/12"])
}

test "e is refused if she'd starve on the walk, or in the hour of eating" {
  (energy, hours) = each((10, 2), (15, 3), (18, 4))
  var state = playing(near(:fern, 3, energy, 300, Gut.new()))
  sees(edit state, each("i", "it"), ["fern, 3 east"])
  is_refused(state, "She won't go: she'd starve after {hours} hours.")
}

test "while she roams, e still takes even a fatal hour" {
  var state = playing(near(:fern, 0, 3, 300, Gut.new()))
  sees(edit state, "ie", ["She won't go: she'd starve after 1 hour."])
  sees(edit state, "xe", ["Too hungry"])
}

test "inspecting a plant tells of the walk that e would take" {
  var state = App.new(86)
  sees(edit state, "i", [
    "moss, 2 east, 4 north",
    "She can handle it: 15 of its 15 energy, in 3 hours.",
    "The walk takes 31 hours, and she'd arrive with 245 energy.",
    " 400 ",
    "336 hours left",
  ])
  sees(edit state, "e", [" 242 ", "304 hours left"])
}

test "inspecting a plant says if there's no way there" {
  var state = App.new(186)
  sees(edit state, "ii", ["horsetail, 2 west, 3 north", "There's no way there on foot."])
}

test "inspecting a plant says if she'd starve on the way, and a refusal shows too" {
  walk = "The walk takes 2 hours, but she'd starve after 2 hours."
  var state = after("t\r{rests(50)}")
  sees(edit state, "id", ["horsetail, 2 east", walk])
  sees(edit state, "e", [walk, "She won't go: she'd starve after 2 hours."])
}

// The screen's line about a walk, without the box around it.
fn walk_on(screen: Str) -> Text? {
  line = try screen.lines()
    .first_where(row => row.contains("The walk takes") or row.contains("no way there on foot"))
  line.replace("│", "").trim()
}

fn gut_on(screen: Str) -> List<List<Char>> {
  screen.lines()[2..17].map(row => copy row.char_list().last_items(32))
}

test "inspecting gives the plan's walk to any plant for free, and e takes that walk or says why not" (
  seed: u32,
  swallowed: List<Morsel>,
) {
  before = in_a_fix(seed, swallowed)
  spot = Spot { x: min(before.spot.x - 2 + Int(seed) % 7, 139), y: 3 + Int(seed) / 7 % 5 }
  var state = playing(before)
  gut = gut_on(frame_after(edit state, "").text())
  look_at(edit state, spot)
  screen = frame_after(edit state, "").text()
  expect state.journey == before and gut_on(screen) == gut and not screen.contains("…")
  if before.plant_at(spot) is none or spot == before.spot {
    expect walk_on(screen) is none
    return
  }

  walk = walk_on(screen) else panic("inspecting doesn't tell of the walk")
  var planning = copy state
  expect walk_on(frame_after(edit planning, "t").text()) == walk

  state.press(:char('e'))
  if state.journey == before {
    sees(edit state, "", [walk, "'t go: "])
  } else {
    expect walk.starts_with(
      "The walk takes {words.hours(state.journey.hour - before.hour - 1)}, and"
    )
  }
}

test "the walk takes the row of the older news, and only while it shows" {
  (older, latest) = ("First, she needs stones.", "She walks for 48 hours")
  var state = after("t\r")
  screen = frame_after(edit state, "id").text()
  expect screen.contains("The walk takes") and screen.contains(latest)
  expect not screen.contains(older)
  sees(edit state, each("a", esc), [older, latest])
}

test "a long line about a walk is uncut, beside a full gut" {
  var land = Floodplain.new(), stomach = crowded_gut()
  expect stomach.swallow_plant(:fern)
  far = Spot { x: 135, y: 0 }
  land.tile(far).plant = :tree_fern
  var full = playing(midway(land, start, 600, 20, stomach))
  gut = gut_on(frame_after(edit full, "").text())
  look_at(edit full, far)
  sees(edit full, "e", [
    "The walk takes 153 hours, but she'd run out of time after 20 hours.",
    "She won't go: she'd run out of time after 20 hours.",
    "Gut 12/12",
  ])
  expect gut_on(frame_after(edit full, "").text()) == gut
}
