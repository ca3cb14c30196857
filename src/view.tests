// What the screen shows apart from the maps: the top line, her gut, the news, the help and the
// endings.
import ./floodplain { Floodplain, Spot, forest_edge, start }
import ./gut { Gut }
import ./screens { after, frame_after, picnic_after, playing, rests, sees }
import ./setups { granite, midway, nearly_full, quartz }
import ./stones { Edge, Stone }

test "the screen shows her, the clock and the way to go" {
  screen = picnic_after("")
  expect screen.contains("~@") and screen.contains("Day 1/14")
  expect screen.contains("134 steps to go · 336 hours left")
  expect screen.contains("First, she needs stones.")
}

test "README.md's first meal goes as it says" {
  var state = App.new(42)
  state.show_help()
  sees(edit state, " ", ["~@", "Gut 0/12"])
  sees(edit state, "i", [
    "horsetail, 1 south",
    "Far too tough for her: 11 of its 45 energy, in 3 hours.",
    "Needs grind 8 for 3 hours. Takes 1 room. Hard on stones.",
    "The walk takes 2 hours, and she'd arrive with 390 energy.",
  ])
  sees(edit state, "e  ", [
    "She eats the horsetail: 3 hours in all, and 0 energy from earlier meals.",
    "The horsetail is barely ground: +11 energy.",
  ])
  expect state.journey.energy == 400 + 11 - 19
}

test "the top line follows her energy and the days" {
  expect picnic_after(rests(23)).contains("Day 1/14   Energy ━━━━━━━━━────── 331 ")
  expect picnic_after(rests(24)).contains("Day 2/14   Energy ━━━━━━━━━────── 328 ")
}

test "the energy's gauge turns yellow below 200, and red below 100" {
  (energy, color) =
    each((200, looks.green), (199, looks.yellow), (100, looks.yellow), (99, looks.red))
  var state = playing(midway(Floodplain.new(), start, energy, 300, Gut.new()))
  top_line = frame_after(edit state, "").runs()[0]
  expect top_line.first_where(run => run.text.contains("━"))?.style.color == color
}

test "the gut lists what she swallowed in order, with what each meal will yield" {
  screen = picnic_after("ggeg")
  expect screen.contains("Gut 5/12") and screen.contains("Grind 21   Walking -9/hour")
  rows = ["granite   ━━━━━━ grind 18", "fern      +120 in 4h", "mudstone  ━━──── grind 1"]
  places = rows.filter_map(row => screen.find_bytes(row))
  expect places.size == 3 and places.is_sorted()
}

// She stands on a quartz with this edge.
fn on_a_quartz(edge: Edge) -> App {
  var land = Floodplain.new()
  land.tile(start).stones.push(Stone { ..quartz, edge })
  App.on(land, 1)
}

test "a stone is rough, worn, dull or smooth by its edge" {
  (edge, word) =
    each((700, "rough"), (699, "worn"), (350, "worn"), (349, "dull"), (1, "dull"), (0, "smooth"))
  var state = on_a_quartz(edge)
  sees(edit state, "", ["{word} quartz, at her feet"])
}

test "a smooth stone's row in her gut says so in place of its grind" {
  var state = on_a_quartz(0)
  sees(edit state, "g", ["quartz    ────── smooth "])
  expect not frame_after(edit state, "").text().contains("grind 0")
}

test "a meal is announced with its grinding and its energy" {
  expect picnic_after("e     ").contains("The fern is barely ground: +15 energy.")
  expect picnic_after("gge     ").contains("The fern is fully ground: +120 energy.")
}

test "she says why she can't do something" {
  expect picnic_after("dd").contains("She can't get through the deep pool.")
  expect picnic_after("ee").contains("There's nothing to eat here.")
  expect picnic_after("dg").contains("There's no stone here.")
  expect picnic_after("c").contains("She has no stone to cough up.")
}

// She has two fresh granites, and cycads grow all the way to the forest.
fn at_a_feast() -> App {
  var land = Floodplain.new()
  for x in start.x..forest_edge { land.tile(Spot { ..start, x }).plant = :cycad }
  land.tile(start).stones = List.filled(2, granite)
  var state = App.on(land, 1)
  _ = frame_after(edit state, "ggg")
  state
}

test "she says how much room she lacks, and how much of a meal was wasted" {
  var state = at_a_feast()
  expect frame_after(edit state, "edede").text().contains("That needs 3 room.")

  // She has 400 less 2 steps at 11 and 10 other hours at 3 when the first 300 come.
  expect frame_after(edit state, rests(6))
    .text()
    .contains("+300 energy. She's too full for 48 of it.")
}

test "the help and the keys fit on a screen of 80 by 24" {
  expect not picnic_after(each("", "?", "m", "i", "g", "ggc")).contains("…")
  expect picnic_after("?").contains("She can't chew")
}

test "the help or the key line shows each key for trips" {
  (keys, texts) = each(
    ("?", "Press t to plan a trip.|each . takes one step"),
    ("?", "While inspecting or|planning, e sends her to eat the plant there."),
    ("i", "e go and eat|t plan a trip|esc back"),
    ("m", "t trip"),
    ("t", "←↑↓→ move|i nearby|t next bar|m map|enter go|esc keep goal|x no goal"),
  )
  var state = App.new(42)
  sees(edit state, keys, texts.split('|').list())
}

test "she ends on the mud if the first hour of a step into it starves her, and the ending says so" {
  var state = after(rests(133))
  sees(edit state, "d", [
    "202 hours left",
    "Her legs fold under her, 133 steps from the ",  // It wraps here.
    "│   forest. ",
    "She swallowed 0 stones and coughed up 0.",
    "She never finished a meal.",
  ])
  journey = state.journey
  expect journey.spot == Spot { x: 3, y: 20 } and journey.plain.tile(journey.spot).ground is :mud
}

test "a well-fed dawdler is too late" {
  var state = at_a_feast()
  _ = frame_after(edit state, "{"ddddde      ".repeat(15)}{rests(160)}")
  expect state.journey.hour == 336 and state.journey.energy > 0
  expect frame_after(edit state, "").text().contains("Too late")
}

test "the ending's share of the energy counts what she was too full for" {
  var state = playing(nearly_full())
  sees(edit state, " ", ["+120 energy. She's too full for 107 of it."])
  sees(edit state, rests(200), ["Too hungry", "From 1 meal, she got 100% of the energy."])
}

test "a screen of any size can be drawn" (columns: u8, rows: u8) {
  var state = App.new(1)
  expect frame_after(edit state, each("", "m", "?", "t", "tm", "t\x1bm"), (Int(columns), Int(rows)))
      .text()
      .lines().size
    <= max(rows, 1)
}
