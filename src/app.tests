// The keys for her own actions, and for quitting and starting again. The other keys are tested in
// inspect.tests, planning.tests, going.tests, going_to_eat.tests and goals.tests.
import ./floodplain { start }
import ./screens { after, frame_after, is_alike, picnic_after, rests, sees }
import ./setups { granite, picnic, quartz, sandstone }

// Only this file may fill in an App's fields, so the other tests have it do that.
pub fn from_fields(seed: Seed, journey: Game) -> App { App { seed, journey } }
pub fn without_news(state: App) -> App { App { ..state, news: [] } }
pub fn without_goal(state: App) -> App { App { ..state, kept: none } }
pub fn in_mode(state: App, mode: Mode) -> App { App { ..state, mode } }

const right = "\x1b[C"

test "arrows and letters walk, and she faces the way that she last went" {
  expect picnic_after(each(right, "d", "l")).contains("133 steps to go · 335 hours left")
  expect picnic_after("da").contains("@~")
}

test "each key for a direction walks that way" {
  (keys, dx, dy) = each(
    (["\x1b[A", "w", "k"], 0, -1),
    (["\x1b[B", "s", "j"], 0, 1),
    (["\x1b[D", "a", "h"], -1, 0),
    ([right, "d", "l"], 1, 0),
  )
  var state = picnic()
  _ = frame_after(edit state, keys[each(0..3)])
  expect state.journey.spot == Spot { x: start.x + dx, y: start.y + dy }
}

test "a step off the western edge is refused for free" {
  var state = App.new(2)
  sees(edit state, "aa", [" 390 ", "334 hours left"])
  at_the_edge = copy state
  sees(edit state, "a", ["The floodplain ends here. The forest is to the east."])
  expect state.journey.spot.x == 0 and is_alike(state, at_the_edge)
}

test "c offers the poorest stone, and another can be chosen" {
  expect picnic_after("gggc").contains(">o  mudstone")
  expect picnic_after("gggcc").contains("She coughs up the dull mudstone.")
  expect picnic_after("gggcj\r").contains("She coughs up the rough granite.")
}

test "backing out of a cough takes no time and no stone" {
  screen = picnic_after("gggc\x1b")
  expect screen.contains("Gut 3/12") and screen.contains("334 hours left")
}

test "at a pile, g offers the stone that grinds the most, and describes each in turn" {
  expect picnic_after("g").contains("rough granite, 1 of 2 at her feet")
  screen = picnic_after(each("gj", "gk"))
  expect screen.contains("dull mudstone, 2 of 2 at her feet") and screen.contains("Adds 1 to her")
  expect picnic_after("gj\r").contains("She gulps down the dull mudstone.")
  expect picnic_after("ggccg").contains("rough granite, 2 of 2 at her feet")
}

test "backing out of a pile takes no time and no stone" {
  screen = picnic_after("gj\x1b")
  expect screen.contains("Gut 0/12") and screen.contains("336 hours left")
}

// She stands on the pile, and has gulped the other stones on her way to it.
fn at_a_pile(swallowed: [Stone], pile: [Stone]) -> App {
  var land = Floodplain.new()
  for at, stone in swallowed {
    land.tile(Spot { ..start, x: start.x + at }).stones.push(stone)
  }

  land.tile(Spot { ..start, x: start.x + swallowed.size }).stones = pile
  var state = App.on(land, 1)
  _ = frame_after(edit state, "gd".repeat(swallowed.size))
  state
}

test "the poorest stone is the one that grinds the least for its weight" {
  var state = at_a_pile([quartz, Stone { rock: :granite, edge: 500 }, quartz], [])
  expect frame_after(edit state, "cc").text().contains("She coughs up the worn granite.")
}

test "a stone that she coughs up can be swallowed again, from under one that doesn't fit" {
  var state = at_a_pile(List.filled(5, granite) + [quartz, sandstone], [granite])
  expect frame_after(edit state, "cc").text().contains("She coughs up the rough sandstone.")
  expect frame_after(edit state, "gjg").text().contains("She gulps down the rough sandstone.")
}

test "a worn granite that she coughs up doesn't keep her from the quartz that she came for" {
  var state = at_a_pile([Stone { rock: :granite, edge: 500 }], [quartz])
  _ = frame_after(edit state, "ccgjg")
  expect state.journey.stomach.stones() == [quartz]
}

// Each stone that she can get into her gut in her next hour, by up to `presses` keys.
fn stones_within_reach(state: App, presses: Int) -> Set<Stone> {
  var found = Set<Stone>()
  if presses == 0 { return found }
  for key in [Key.char('g'), :down] {
    var next = copy state
    next.press(key)
    if next.journey.hour == state.journey.hour {
      found.add_all(stones_within_reach(next, presses - 1))
    } else if next.journey.history.get(state.journey.history.size) is some(:gulped(stone)) {
      found.add(stone)
    }
  }

  found
}

type Pile = List<Stone> where it.size <= 4

test "she can swallow any stone at her feet that fits, and no other" (pile: Pile) {
  room = each(0, 1, 2, 12)
  state = at_a_pile(List.filled((12 - room) / 2, granite) + List.filled(room % 2, quartz), pile)
  expect state.journey.stomach.free_room() == room
  expect stones_within_reach(state, 5) == Set.of(pile.filter(stone => stone.rock.room <= room))
}

test "no key in the help, the map, inspecting or the question costs her anything, but e to eat" {
  var state = picnic()
  _ = frame_after(edit state, "gg")
  before = copy state.journey
  keys = "wasdegci\t\rm ?qyn\x1bt."
  at = each(0..keys.size)
  typed = "{each("?", "m", "i", "q")}{keys[at..at + 1]}"
  _ = frame_after(edit state, typed)
  expect (state.journey == before) == (typed != "ie")
}

test "quitting a journey that has begun takes a second key" {
  var state = picnic()
  expect frame_after(edit state, "dq").text().contains("won't be saved")
  _ = frame_after(edit state, "nq")
  expect not state.has_quit
  _ = frame_after(edit state, "q")
  expect state.has_quit
}

test "y also answers the question about quitting" {
  expect not after("aaaq", 2).has_quit and after("aaaqy", 2).has_quit
}

test "the ending stays until another journey is chosen" {
  var state = picnic()
  screen = frame_after(edit state, "gges{"d".repeat(200)}e ").text()
  expect screen.contains("Too hungry") and screen.contains("From 1 meal, she got 100%")
  (key, seed) = each(("r", 1), ("n", 2))
  _ = frame_after(edit state, key)
  expect state.seed == seed and state.journey == Game.new(landscape.generate(seed))
}

test "floodplain 0 comes after the last one" {
  var state = App.new(4294967295)
  expect not frame_after(edit state, rests(133)).text().contains("Too hungry")
  expect frame_after(edit state, " ").text().contains("Too hungry · floodplain 4294967295 ")
  (key, seed) = each(("n", 0), ("r", 4294967295))
  _ = frame_after(edit state, key)
  expect state == App.new(u32(seed))
  expect frame_after(edit state, "?").text().contains("Stones for Supper · floodplain {seed} ")
}

test "the screen is still drawn after any keys" (choices: List<u8>) {
  var state = picnic()
  keys = "wasdddeeggcci\t\rm ?x\x1btt."
  for choice in choices.first_items(40) {
    at = Int(choice) % keys.size
    expect frame_after(edit state, keys[at..at + 1]).text().contains("Energy")
  }
}
