// What the screen shows apart from the maps: the top line, her gut, the news, the help and the
// endings.
import ./floodplain { Floodplain, Spot, start }
import ./screens { frame_after, picnic_after, playing, rests, sees }
import ./setups { granite, nearly_full }

test "the screen shows her, the clock and the way to go" {
  screen = picnic_after("")
  expect screen.contains("~@") and screen.contains("Day 1/14")
  expect screen.contains("134 steps to go · 336 hours left")
  expect screen.contains("First, she needs stones.")
}

test "the top line follows her energy and the days" {
  expect picnic_after(rests(23)).contains("Day 1/14   Energy ━━━━━━━━━────── 331 ")
  expect picnic_after(rests(24)).contains("Day 2/14   Energy ━━━━━━━━━────── 328 ")
}

test "the gut lists what she swallowed in order, with what each meal will yield" {
  screen = picnic_after("ggeg")
  expect screen.contains("Gut 5/12") and screen.contains("Grind 21   Walking -9/hour")
  rows = ["granite   ━━━━━━ grind 18", "fern      +120 in 4h", "mudstone  ━━──── grind 1"]
  places = rows.filter_map(row => screen.find_bytes(row))
  expect places.size == 3 and places.is_sorted()
}

test "a meal is announced with its grinding and its energy" {
  expect picnic_after("e     ").contains("The fern is barely ground: +15 energy.")
  expect picnic_after("gge     ").contains("The fern is fully ground: +120 energy.")
}

test "she says why she can't do something" {
  expect picnic_after("dd").contains("She can't get through the deep pool.")
  expect picnic_after("ee").contains("There's nothing to eat here.")
  expect picnic_after("dg").contains("There's no stone here.")
  expect picnic_after("c").contains("She has no stone to cough up.")
}

// She has two fresh granites, and cycads grow all the way to the forest.
fn at_a_feast() -> App {
  var land = Floodplain.new()
  for x in start.x..forest_edge { land.tile(Spot { ..start, x }).plant = :cycad }
  land.tile(start).stones = List.filled(2, granite)
  var state = App.on(land, 1)
  _ = frame_after(edit state, "ggg")
  state
}

test "she says how much room she lacks, and how much of a meal was wasted" {
  var state = at_a_feast()
  expect frame_after(edit state, "edede").text().contains("That needs 3 room.")

  // She has 400 less 2 steps at 11 and 10 other hours at 3 when the first 300 come.
  expect frame_after(edit state, rests(6))
    .text()
    .contains("+300 energy. She's too full for 48 of it.")
}

test "the help and the keys fit on a screen of 80 by 24" {
  expect not picnic_after(each("", "?", "m", "i", "g", "ggc")).contains("…")
  expect picnic_after("?").contains("She can't chew")
}

test "the help or the key line shows each key for trips" {
  (keys, texts) = each(
    ("?", "Press t to plan a trip.|each . takes one step"),
    ("?", "While inspecting or|planning, e sends her to eat the plant there."),
    ("i", "e go and eat|t plan a trip|esc back"),
    ("m", "t trip"),
    ("t", "←↑↓→ move|i nearby|t next bar|m map|enter go|esc keep goal|x no goal"),
  )
  var state = App.new(42)
  sees(edit state, keys, texts.split('|').list())
}

test "a well-fed dawdler is too late" {
  var state = at_a_feast()
  _ = frame_after(edit state, "{"ddddde      ".repeat(15)}{rests(160)}")
  expect state.journey.hour == 336 and state.journey.energy > 0
  expect frame_after(edit state, "").text().contains("Too late")
}

test "the ending's share of the energy counts what she was too full for" {
  var state = playing(nearly_full())
  sees(edit state, " ", ["+120 energy. She's too full for 107 of it."])
  sees(edit state, rests(200), ["Too hungry", "From 1 meal, she got 100% of the energy."])
}

test "a screen of any size can be drawn" (columns: u8, rows: u8) {
  var state = App.new(1)
  expect frame_after(edit state, each("", "m", "?", "t", "tm", "t\x1bm"), (Int(columns), Int(rows)))
      .text()
      .lines().size
    <= max(rows, 1)
}
