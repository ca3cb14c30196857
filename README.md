# Stones for Supper

A foraging game for the terminal, whose inventory is a stomach. Lead a young dinosaur east across a generated floodplain before the dry season. She can't chew, so her food waits in line in her gut to be ground by the stones that she has swallowed. Stones take room, weigh her down and wear smooth, and the good ones lie on gravel bars far off her way.

## Playing

    stet build
    tmp/main        # a random floodplain
    tmp/main 42     # floodplain 42, which is always the same

It needs a UTF-8 terminal of at least 80 by 24, and shows more of the land in a larger one.

| Key | What she does |
|-|-|
| arrows, `wasd` or `hjkl` | walks |
| `e` | eats the plant at her feet |
| `g` | gulps down the best stone at her feet |
| `c` | offers her poorest stone. `↑` and `↓` choose another, and `c` or Enter coughs it up |
| space | rests for an hour |
| `i` or Tab | inspects the nearest plant or stone, and then the next. The arrows look anywhere |
| `m`, `?`, `q` | shows the whole floodplain, shows the help, quits |

A plant's color shows how well her present stones would grind it, from green to red, and inspecting it gives the exact energy. Swallow two or three sandstones at the first stream, and then look at the map for quartz or granite. Keep some food in her gut for the bare stretches, and cough up a stone once it grinds too little for its weight.

## What's proved
- Stones and food never take more than her stomach's 12 units of room, and the gut accepts whatever fits.
- Food joins the back of the queue, and only the oldest is ground or leaves. Coughing up a stone disturbs nothing else in the gut.
- A meal is credited with exactly the grinding that her stomach and stones gave it, hour by hour, and yields that share of the plant's energy. More grinding never yields less, and no meal yields more than the plant holds.
- In each hour she gains just the energy of the meal that leaves, less the hour's cost, within her limits of 0 and 600. What each action costs is only tested.
- A stone in her gut never gets rougher, and wears only while there's food to grind.
- An action that's refused changes nothing, and every action is refused once the journey is over.

## What's only tested
- What inspecting says comes true, for generated stones and meals.
- How much each stone grinds and wears, and the effects of walking, eating, gulping and coughing, agree with a separate, plain model of the rules.
- On 60 floodplains, she can reach the forest and every streambed, and good stones lie only on gravel bars.
- Simple automatic players can win each of the first 200 floodplains. That isn't promised for every one. Of 40, they win none without stones, and more if they detour for good ones.
- The screens and the keys, and one whole journey in the built program.

Indexes and arithmetic that aren't proved safe are checked at run time.
