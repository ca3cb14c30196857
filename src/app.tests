// Planning, going, keeping a goal and going to eat, by the keys and on a screen of 80 by 24.
import ./screens { playing, rests, sees }
import ./setups { nearly_full }

// Only this file may fill in an App's fields, so the other tests have it do that.
pub fn from_fields(seed: Seed, journey: Game) -> App { App { seed, journey } }
pub fn without_news(state: App) -> App { App { ..state, news: [] } }
pub fn without_goal(state: App) -> App { App { ..state, kept: none } }
pub fn in_mode(state: App, mode: Mode) -> App { App { ..state, mode } }

test "so does the ending's share of the energy" {
  var state = playing(nearly_full())
  sees(edit state, " ", ["+120 energy. She's too full for 107 of it."])
  sees(edit state, rests(200), ["Too hungry", "From 1 meal, she got 100% of the energy."])
}

test "the help or the key line shows each key for trips" {
  (keys, texts) = each(
    ("?", "Press t to plan a trip.|each . takes one step"),
    ("?", "While inspecting or|planning, e sends her to eat the plant there."),
    ("i", "e go and eat|t plan a trip|esc back"),
    ("m", "t trip"),
    ("t", "←↑↓→ move|i nearby|t next bar|m map|enter go|esc keep goal|x no goal"),
  )
  var state = App.new(42)
  sees(edit state, keys, texts.split('|').list())
}
