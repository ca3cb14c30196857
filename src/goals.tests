// Keeping a goal, following it and dropping it, by the keys and on a screen of 80 by 24.
import extra/tui { Key }
import ./app { App }
import ./floodplain { Floodplain, Spot, Tile, start }
import ./gut { Gut }
import ./landscape
import ./plants { Plant }
import ./screens { after, esc, frame_after, is_alike, look_at, playing, rests, sees }
import ./setups { gut_of, key_for, midway, near, nearly_there, quartz_bar, to_a_first_meal }
import ./stones { Stone }
import ./ways

const no_goal = "She has no goal."
const passed_goal = "She passed her goal."

test "a kept goal is followed a step at a time, and its way is worked out afresh" {
  var state = after("t{esc}")
  sees(edit state, "...", [" 375 ", "331 hours left"])
  expect state.journey == after("dss").journey
  sees(edit state, "w", [])
  expect state.kept?.from == state.journey.spot and state.kept?.hours == 44
  sees(edit state, "t", ["The walk takes 44 hours, and she'd arrive with 145 energy."])
}

test "the steps to a kept goal are just those by hand, news and all" {
  var state = after("{to_a_first_meal}t{esc}"), by_hand = after(to_a_first_meal)
  while state.kept is some(way) {
    sees(edit by_hand, key_for(way.steps[0]), [])
    sees(edit state, ".", [])
    expect app.without_goal(state) == by_hand
  }

  expect state.journey == after("{to_a_first_meal}t\r").journey
}

test "she turns to face a kept goal" {
  var state = App.on(Floodplain.new(), 1)
  sees(edit state, "iaat{esc}.", ["@~"])
}

test "a kept forest is whichever is nearest now" {
  var state = App.on(Floodplain.new(), 1)
  sees(edit state, "t{esc}ww", [])
  expect state.kept?.to == Spot { x: 136, y: 18 } and state.kept?.hours == 134
}

test "a step to a kept goal is refused if it would lose, but a walking key takes it" {
  (energy, hours_left, reason, ending) = each(
    (10, 3, "she'd starve after 1 hour.", "Too hungry"),
    (100, 2, "she'd run out of time after 1 hour.", "Too late"),
  )
  var state = playing(nearly_there(energy, hours_left))
  sees(edit state, "t{esc}.", ["2 steps to go"])
  before = copy state
  sees(edit state, ".", [reason])
  expect is_alike(state, before)
  sees(edit state, "d", [ending])
}

test "the last step to a kept forest wins with her last hour and energy" {
  var state = playing(nearly_there(15, 3))
  sees(edit state, "t{esc}...", ["She made it"])
  expect state.kept is none
}

test "only a key for her own action can lose, and a kept way is the way now" (
  energy: u8,
  choices: List<u8>,
) {
  set_time_limit(120s)
  journey = midway(landscape.generate(42), start, 1 + Int(energy) % 100, 236, Gut.new())
  var state = playing(journey, 42)
  keys = "wasdeeiitttm....\r\rx{esc}{esc}"
  for choice in choices.first_items(30) {
    key = keys[Int(choice) % keys.size..][..1]
    was_roaming = state.mode is :roaming
    sees(edit state, key, ["Energy"])
    if state.mode is :ended(_) {
      expect was_roaming and "wasde".contains(key)
      return
    }

    if state.kept is some(way) {
      expect ways.find(state.journey.plain, state.journey.spot, way.to) == way
    }
  }
}

test "she has no goal at first, or after x, only one with no way, reaching it or Enter" {
  keys = each(
    "",
    "t{esc}tx",
    "t{esc}iwatx",
    "t{esc}iwtx",
    "{rests(54)}t\rxiwat{esc}",
    "iwt{esc}",
    "it{esc}.",
    "it{esc}sw",
    "t{esc}it\r",
    "t{esc}iwt\r",
  )
  var state = after(keys)
  sees(edit state, ".", [no_goal])
  expect is_alike(state, after(keys))
}

test "Esc on a goal with no way leaves her with the goal that she had kept" {
  var state = after("t{esc}")
  sees(edit state, "iwat", ["Trip to deep pool", "There's no way there on foot."])
  sees(edit state, esc, [])
  expect state == after("t{esc}")
  sees(edit state, ".", [" 390 ", "133 steps to go · 334 hours left"])
}

test "Esc on her own spot leaves her with the goal that she had kept" {
  var state = after("t{esc}")
  sees(edit state, "iwt", ["at her feet", "esc keep goal"])
  sees(edit state, esc, [])
  expect state.kept?.to == quartz_bar and state == after("t{esc}")
  expect frame_after(edit state, "").text().count("→") > 10
  sees(edit state, ".", [" 390 ", "133 steps to go · 334 hours left"])
}

test "a goal outlasts her other actions and screens, but not a new start" {
  var state = after("t{esc}se ?xmxixqn")
  expect state.kept?.to == quartz_bar
  sees(edit state, "{rests(140)}{each("r", "n")}.", [no_goal])
}

test "a kept goal outlasts a trip to eat, so that she can forage and go on" {
  var state = after("t{esc}{each("i", "it", "itm")}")
  sees(edit state, "e", ["She eats the horsetail"])
  expect is_alike(state, after("t{esc}se"))
  expect frame_after(edit state, "").text().count("→") > 10
  sees(edit state, "t", ["quartz, 30 east, 13 south", "46 hours, and she'd arrive with 168 energy"])
  sees(edit state, "{esc}.", [])
  expect state.journey.spot == Spot { x: 3, y: 21 }
}

test "a trip to eat drops a kept goal just if she reaches it, as the same keys by hand would" {
  (to_goal, is_kept) = each(("a", false), ("", false), ("d", true), ("aw", true))
  var state = playing(near(:fern, 2, 400, 300, Gut.new()))
  sees(edit state, "i{to_goal}t{esc}", [])
  expect state.kept is not none

  var by_hand = copy state
  sees(edit state, "ie", ["She eats the fern"])
  sees(edit by_hand, "dde", [])
  expect is_alike(state, by_hand) and (state.kept is not none) == is_kept
}

test "the news says if a trip to eat passes over her goal, but not if it ends there" {
  (to_goal, is_passed) = each(("tdw{esc}tds", true), ("tdd{esc}t", false))
  var state = after(to_goal)
  sees(edit state, "e", [
    " 147 ",
    "285 hours left",
    "She eats the horsetail: 51 hours in all, and 0 energy from earlier meals.",
  ])
  expect frame_after(edit state, "").text().contains(passed_goal) == is_passed
  sees(edit state, ".", [no_goal])
}

test "the news has room for the plant, the hours, the meals, a smooth stone and a passed goal" {
  foods = List.filled(2, Plant.cycad) + List.filled(5, Plant.moss)
  stomach = gut_of([Stone { rock: :mudstone, edge: 1 }], foods)
  var state = playing(near(:tree_fern, 100, 600, 300, stomach))
  sees(edit state, "idt{esc}i{"d".repeat(100)}e", [
    "She eats the tree fern: 101 hours in all, and 108 energy from earlier meals.",
    "A stone has worn smooth. It's only dead weight now.",
    passed_goal,
  ])
}

// She's shut in with 14 other tiles, so that her ways often cross. All have moss but one, a pool.
fn in_a_clearing() -> App {
  var land = Floodplain.new()
  for spot in floodplain.all_spots() {
    is_inside = spot.x < 5 and (spot.y - start.y).abs() <= 1
    land.tile(spot) = if is_inside {
      Tile { ground: :meadow, plant: :moss }
    } else {
      Tile { ground: :thicket }
    }
  }

  land.tile(Spot { x: 1, y: 19 }) = Tile { ground: :pool }
  App.on(land, 1)
}

// Presses the key, and expects her to have the goal that the player would think she has.
fn check_goal(edit state: App, key: Key) {
  (mode, spot, hour) = (copy state.mode, state.journey.spot, state.journey.hour)
  var goal = state.kept?.to
  state.press(key)
  if mode is :planning(target, _) and state.mode is :roaming {
    if key is :escape and target.plan() is not none and target.spot != spot { goal = target.spot }

    if key is :char('x') | :enter { goal = none }
  }

  if goal == state.journey.spot { goal = none }
  is_told = state.journey.hour > hour
    and state.news.any(line => not line.style.dim and line.text.contains(passed_goal))
  if is_told {
    expect goal is not none
    sees(edit state, "", [passed_goal])
    goal = none
  }

  expect state.kept?.to == goal
}

fn check_goal_through(edit state: App, keys: Str) {
  for char in keys.char_list() {
    check_goal(edit state, match char {
      '\x1b' => :escape
      '\r' => :enter
      else => :char(char)
    })
  }
}

// What the player may type while inspecting a spot.
const uses: List<Text> = ["t{esc}", "e", "te", "tm{esc}", "t\r", "tx", "x"]

test "whatever is done with one spot, a goal on another stays unless the player knows" {
  var state = in_a_clearing()
  check_goal_through(edit state, "it{esc}")
  expect state.kept?.to == Spot { x: 3, y: 20 }
  look_at(edit state, Spot { x: each(1..5), y: each(19, 20) })
  check_goal_through(edit state, each(uses))
}

type Input = look(column: u8, row: u8, use: u8) | key(u8)

test "a kept goal goes only if it's canceled, replaced, stopped on or said to be passed" (
  inputs: List<Input>,
) {
  set_time_limit(120s)
  var state = in_a_clearing()
  check_goal_through(edit state, "idt{esc}")
  for input in inputs.first_items(12) {
    match input {
      :look(column, row, use) => {
        if state.mode is not :roaming { check_goal(edit state, :escape) }
        look_at(edit state, Spot { x: Int(column) % 5, y: 19 + Int(row) % 3 })
        check_goal_through(edit state, uses[Int(use) % uses.size])
      }
      :key(choice) =>
        check_goal_through(edit state, "..wasdegcitm ?x\r{esc}"[Int(choice) % 17..][..1])
    }

    if state.mode is :ended(_) { return }
  }
}
