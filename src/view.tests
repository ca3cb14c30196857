// A Session runs the view with no terminal.
import extra/tui { Key }
import ./floodplain { Floodplain, Spot, start }
import ./landscape
import ./screens { frame_after, picnic_after, rests }
import ./setups { granite, picnic, quartz, sandstone }
import ./stones { Stone }

const right = "\x1b[C"

test "the screen shows her, the clock and the way to go" {
  screen = picnic_after("")
  expect screen.contains("~@") and screen.contains("Day 1/14")
  expect screen.contains("134 steps to go · 336 hours left")
  expect screen.contains("First, she needs stones.")
}

test "arrows and letters walk, and she faces the way that she last went" {
  expect picnic_after(each(right, "d", "l")).contains("133 steps to go · 335 hours left")
  expect picnic_after("da").contains("@~")
}

test "the gut lists what she swallowed in order, with what each meal will yield" {
  screen = picnic_after("ggeg")
  expect screen.contains("Gut 5/12") and screen.contains("Grind 21   Walking -9/hour")
  rows = ["granite   ━━━━━━ grind 18", "fern      +120 in 4h", "mudstone  ━━──── grind 1"]
  places = rows.filter_map(row => screen.find_bytes(row))
  expect places.size == 3 and places.is_sorted()
}

test "a meal is announced with its grinding and its energy" {
  expect picnic_after("e     ").contains("The fern is barely ground: +15 energy.")
  expect picnic_after("gge     ").contains("The fern is fully ground: +120 energy.")
}

test "c offers the poorest stone, and another can be chosen" {
  expect picnic_after("gggc").contains(">o  mudstone")
  expect picnic_after("gggcc").contains("She coughs up the dull mudstone.")
  expect picnic_after("gggcj\r").contains("She coughs up the rough granite.")
}

test "backing out of a cough takes no time and no stone" {
  screen = picnic_after("gggc\x1b")
  expect screen.contains("Gut 3/12") and screen.contains("334 hours left")
}

test "at a pile, g offers the stone that grinds the most, and describes each in turn" {
  expect picnic_after("g").contains("rough granite, 1 of 2 at her feet")
  screen = picnic_after(each("gj", "gk"))
  expect screen.contains("dull mudstone, 2 of 2 at her feet") and screen.contains("Adds 1 to her")
  expect picnic_after("gj\r").contains("She gulps down the dull mudstone.")
  expect picnic_after("ggccg").contains("rough granite, 2 of 2 at her feet")
}

test "backing out of a pile takes no time and no stone" {
  screen = picnic_after("gj\x1b")
  expect screen.contains("Gut 0/12") and screen.contains("336 hours left")
}

// She stands on the pile, and has gulped the other stones on her way to it.
fn at_a_pile(swallowed: [Stone], pile: [Stone]) -> App {
  var land = Floodplain.new()
  for at, stone in swallowed {
    land.tile(Spot { ..start, x: start.x + at }).stones.push(stone)
  }

  land.tile(Spot { ..start, x: start.x + swallowed.size }).stones = pile
  var state = App.on(land, 1)
  _ = frame_after(edit state, "gd".repeat(swallowed.size))
  state
}

test "the poorest stone is the one that grinds the least for its weight" {
  var state = at_a_pile([quartz, Stone { rock: :granite, edge: 500 }, quartz], [])
  expect frame_after(edit state, "cc").text().contains("She coughs up the worn granite.")
}

test "a stone that she coughs up can be swallowed again, from under one that doesn't fit" {
  var state = at_a_pile(List.filled(5, granite) + [quartz, sandstone], [granite])
  expect frame_after(edit state, "cc").text().contains("She coughs up the rough sandstone.")
  expect frame_after(edit state, "gjg").text().contains("She gulps down the rough sandstone.")
}

test "a worn granite that she coughs up doesn't keep her from the quartz that she came for" {
  var state = at_a_pile([Stone { rock: :granite, edge: 500 }], [quartz])
  _ = frame_after(edit state, "ccgjg")
  expect state.journey.stomach.stones() == [quartz]
}

// Each stone that she can get into her gut in her next hour, by up to `presses` keys.
fn stones_within_reach(state: App, presses: Int) -> Set<Stone> {
  var found = Set<Stone>()
  if presses == 0 { return found }
  for key in [Key.char('g'), :down] {
    var next = copy state
    next.press(key)
    if next.journey.hour == state.journey.hour {
      found.add_all(stones_within_reach(next, presses - 1))
    } else if next.journey.history.get(state.journey.history.size) is some(:gulped(stone)) {
      found.add(stone)
    }
  }

  found
}

type Pile = List<Stone> where it.size <= 4

test "she can swallow any stone at her feet that fits, and no other" (pile: Pile) {
  room = each(0, 1, 2, 12)
  state = at_a_pile(List.filled((12 - room) / 2, granite) + List.filled(room % 2, quartz), pile)
  expect state.journey.stomach.free_room() == room
  expect stones_within_reach(state, 5) == Set.of(pile.filter(stone => stone.rock.room <= room))
}

test "she says why she can't do something" {
  expect picnic_after("dd").contains("She can't get through the deep pool.")
  expect picnic_after("ee").contains("There's nothing to eat here.")
  expect picnic_after("dg").contains("There's no stone here.")
  expect picnic_after("c").contains("She has no stone to cough up.")
}

test "the map names every gravel bar, and looking at it takes no time" {
  var state = App.new(u32(each(0..10)))
  screen = frame_after(edit state, "m").text()
  bars = state.journey.plain.streams.count(stream => stream.bar is not none)
  expect screen.count("◆ quartz") + screen.count("■ granite") == bars and screen.contains("@")
  expect frame_after(edit state, "d").text().contains("134 steps to go · 336 hours left")
}

test "the help and the keys fit on a screen of 80 by 24" {
  expect not picnic_after(each("", "?", "m", "i", "g", "ggc")).contains("…")
  expect picnic_after("?").contains("She can't chew")
}

test "quitting a journey that has begun takes a second key" {
  var state = picnic()
  expect frame_after(edit state, "dq").text().contains("won't be saved")
  _ = frame_after(edit state, "nq")
  expect not state.has_quit
  _ = frame_after(edit state, "q")
  expect state.has_quit
}

test "the ending stays until another journey is chosen" {
  var state = picnic()
  screen = frame_after(edit state, "gges{"d".repeat(200)}e ").text()
  expect screen.contains("Too hungry") and screen.contains("From 1 meal, she got 100%")
  (key, seed) = each(("r", 1), ("n", 2))
  _ = frame_after(edit state, key)
  expect state.seed == seed and state.journey == Game.new(landscape.generate(seed))
}

test "floodplain 0 comes after the last one" {
  var state = App.new(4294967295)
  expect not frame_after(edit state, rests(133)).text().contains("Too hungry")
  expect frame_after(edit state, " ").text().contains("Too hungry · floodplain 4294967295 ")
  (key, seed) = each(("n", 0), ("r", 4294967295))
  _ = frame_after(edit state, key)
  expect state == App.new(u32(seed))
  expect frame_after(edit state, "?").text().contains("Stones for Supper · floodplain {seed} ")
}

test "no keys can upset it" (choices: List<u8>) {
  var state = picnic()
  keys = "wasdddeeggcci\t\rm ?x\x1btt."
  for choice in choices.first_items(40) {
    at = Int(choice) % keys.size
    expect frame_after(edit state, keys[at..at + 1]).text().contains("Energy")
  }
}

test "a screen of any size can be drawn" (columns: u8, rows: u8) {
  var state = App.new(1)
  expect frame_after(edit state, each("", "m", "?", "t", "tm", "t\x1bm"), (Int(columns), Int(rows)))
      .text()
      .lines().size
    <= max(rows, 1)
}

test "the top line follows her energy and the days" {
  expect picnic_after(rests(23)).contains("Day 1/14   Energy ━━━━━━━━━────── 331 ")
  expect picnic_after(rests(24)).contains("Day 2/14   Energy ━━━━━━━━━────── 328 ")
}

test "each key for a direction walks that way" {
  (keys, dx, dy) = each(
    (["\x1b[A", "w", "k"], 0, -1),
    (["\x1b[B", "s", "j"], 0, 1),
    (["\x1b[D", "a", "h"], -1, 0),
    ([right, "d", "l"], 1, 0),
  )
  var state = picnic()
  _ = frame_after(edit state, keys[each(0..3)])
  expect state.journey.spot == Spot { x: start.x + dx, y: start.y + dy }
}

test "no key in the help, the map, inspecting or the question costs her anything, but e to eat" {
  var state = picnic()
  _ = frame_after(edit state, "gg")
  before = copy state.journey
  keys = "wasdegci\t\rm ?qyn\x1bt."
  at = each(0..keys.size)
  typed = "{each("?", "m", "i", "q")}{keys[at..at + 1]}"
  _ = frame_after(edit state, typed)
  expect (state.journey == before) == (typed != "ie")
}

// She has two fresh granites, and cycads grow all the way to the forest.
fn at_a_feast() -> App {
  var land = Floodplain.new()
  for x in start.x..forest_edge { land.tile(Spot { ..start, x }).plant = :cycad }
  land.tile(start).stones = List.filled(2, granite)
  var state = App.on(land, 1)
  _ = frame_after(edit state, "ggg")
  state
}

test "she says how much room she lacks, and how much of a meal was wasted" {
  var state = at_a_feast()
  expect frame_after(edit state, "edede").text().contains("That needs 3 room.")

  // She has 400 less 2 steps at 11 and 10 other hours at 3 when the first 300 come.
  expect frame_after(edit state, rests(6))
    .text()
    .contains("+300 energy. She's too full for 48 of it.")
}

test "a well-fed dawdler is too late" {
  var state = at_a_feast()
  _ = frame_after(edit state, "{"ddddde      ".repeat(15)}{rests(160)}")
  expect state.journey.hour == 336 and state.journey.energy > 0
  expect frame_after(edit state, "").text().contains("Too late")
}
