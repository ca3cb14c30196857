// Planning, going, keeping a goal and going to eat, by the keys and on a screen of 80 by 24.
import ./floodplain { start }
import ./screens { after, esc, frame_after, look_at, playing, rests, sees }
import ./setups { Morsel, crowded_gut, in_a_fix, midway, nearly_full }

// Only this file may fill in an App's fields, so the other tests have it do that.
pub fn from_fields(seed: Seed, journey: Game) -> App { App { seed, journey } }
pub fn without_news(state: App) -> App { App { ..state, news: [] } }
pub fn without_goal(state: App) -> App { App { ..state, kept: none } }
pub fn in_mode(state: App, mode: Mode) -> App { App { ..state, mode } }

test "so does the ending's share of the energy" {
  var state = playing(nearly_full())
  sees(edit state, " ", ["+120 energy. She's too full for 107 of it."])
  sees(edit state, rests(200), ["Too hungry", "From 1 meal, she got 100% of the energy."])
}

test "the help or the key line shows each key for trips" {
  (keys, texts) = each(
    ("?", "Press t to plan a trip.|each . takes one step"),
    ("?", "While inspecting or|planning, e sends her to eat the plant there."),
    ("i", "e go and eat|t plan a trip|esc back"),
    ("m", "t trip"),
    ("t", "←↑↓→ move|i nearby|t next bar|m map|enter go|esc keep goal|x no goal"),
  )
  var state = App.new(42)
  sees(edit state, keys, texts.split('|').list())
}

test "inspecting a plant tells of the walk that e would take" {
  var state = App.new(86)
  sees(edit state, "i", [
    "moss, 2 east, 4 north",
    "She can handle it: 15 of its 15 energy, in 3 hours.",
    "The walk takes 31 hours, and she'd arrive with 245 energy.",
    " 400 ",
    "336 hours left",
  ])
  sees(edit state, "e", [" 242 ", "304 hours left"])
}

test "inspecting a plant says if there's no way there" {
  var state = App.new(186)
  sees(edit state, "ii", ["horsetail, 2 west, 3 north", "There's no way there on foot."])
}

test "inspecting a plant says if she'd starve on the way, and a refusal shows too" {
  walk = "The walk takes 2 hours, but she'd starve after 2 hours."
  var state = after("t\r{rests(50)}")
  sees(edit state, "id", ["horsetail, 2 east", walk])
  sees(edit state, "e", [walk, "She won't go: she'd starve after 2 hours."])
}

// The screen's line about a walk, without the box around it.
fn walk_on(screen: Str) -> Text? {
  line = try screen.lines()
    .first_where(row => row.contains("The walk takes") or row.contains("no way there on foot"))
  line.replace("│", "").trim()
}

fn gut_on(screen: Str) -> List<List<Char>> {
  screen.lines()[2..17].map(row => copy row.char_list().last_items(32))
}

test "inspecting gives the plan's walk to any plant for free, and e takes that walk or says why not" (
  seed: u32,
  swallowed: List<Morsel>,
) {
  before = in_a_fix(seed, swallowed)
  spot = Spot { x: min(before.spot.x - 2 + Int(seed) % 7, 139), y: 3 + Int(seed) / 7 % 5 }
  var state = playing(before)
  gut = gut_on(frame_after(edit state, "").text())
  look_at(edit state, spot)
  screen = frame_after(edit state, "").text()
  expect state.journey == before and gut_on(screen) == gut and not screen.contains("…")
  if before.plant_at(spot) is none or spot == before.spot {
    expect walk_on(screen) is none
    return
  }

  walk = walk_on(screen) else panic("inspecting doesn't tell of the walk")
  var planning = copy state
  expect walk_on(frame_after(edit planning, "t").text()) == walk

  state.press(:char('e'))
  if state.journey == before {
    sees(edit state, "", [walk, "'t go: "])
  } else {
    expect walk.starts_with(
      "The walk takes {words.hours(state.journey.hour - before.hour - 1)}, and"
    )
  }
}

test "the walk takes the row of the older news, and only while it shows" {
  (older, latest) = ("First, she needs stones.", "She walks for 48 hours")
  var state = after("t\r")
  screen = frame_after(edit state, "id").text()
  expect screen.contains("The walk takes") and screen.contains(latest)
  expect not screen.contains(older)
  sees(edit state, each("a", esc), [older, latest])
}

test "a long line about a walk is uncut, beside a full gut" {
  var land = Floodplain.new(), stomach = crowded_gut()
  expect stomach.swallow_plant(:fern)
  far = Spot { x: 135, y: 0 }
  land.tile(far).plant = :tree_fern
  var full = playing(midway(land, start, 600, 20, stomach))
  gut = gut_on(frame_after(edit full, "").text())
  look_at(edit full, far)
  sees(edit full, "e", [
    "The walk takes 153 hours, but she'd run out of time after 20 hours.",
    "She won't go: she'd run out of time after 20 hours.",
    "Gut 12/12",
  ])
  expect gut_on(frame_after(edit full, "").text()) == gut
}
