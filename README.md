# Stones for Supper

Stones for Supper is a foraging game for the terminal, whose inventory is a stomach. You lead a young dinosaur east across a generated floodplain, and you win if she reaches the forest within 14 days, before the dry season, without starving.

She can't chew, so her food waits in line in her gut to be ground by the stones that she has swallowed. The better a plant is ground, the more energy it gives. But stones take room, weigh her down and wear smooth, and the good ones lie on gravel bars far off her way.

## Building and starting
The game is written in Stet. Build it from this folder, and then start it in one of two ways.

    stet build
    tmp/main        # a random floodplain
    tmp/main 42     # floodplain 42, which is always the same

Floodplains are numbered from 0 to 4294967295. The game needs a UTF-8 terminal of at least 80 by 24, and shows more of the land in a larger one. With only 16 colors, the plants that she'd grind poorly and barely are the same red.

## A first meal
Start `tmp/main 42`, and press space to close the help. She's the `~@` on the map, and her empty gut is on the right. Press `i` to inspect the nearest plant, and the box below the map says:

    horsetail, 1 south
    Far too tough for her: 11 of its 45 energy, in 3 hours.
    Needs grind 8 for 3 hours. Takes 1 room. Hard on stones.
    The walk takes 2 hours, and she'd arrive with 390 energy.

Press `e` to go and eat it anyway, and then press space twice to rest while she digests it. The news below the box says:

    She eats the horsetail: 3 hours in all, and 0 energy from earlier meals.
    The horsetail is barely ground: +11 energy.

That meal gave 11 energy and cost 19, so she needs stones. Swallow two or three sandstones (`●`) at the first stream to the east, and then look at the whole map for quartz or granite. Keep some food in her gut for the bare stretches, and cough up a stone once it grinds too little for its weight.

## Playing
Time passes only when she acts.

| Key | What she does |
|-|-|
| arrows, `wasd` or `hjkl` | walks |
| `e` | eats the plant at her feet. While inspecting or planning, she goes to the plant there and eats it |
| `g` | gulps down the stone at her feet. If there are several, it offers the one that grinds the most. `↑` and `↓` choose another, and `g` or Enter gulps it |
| `c` | offers her poorest stone. `↑` and `↓` choose another, and `c` or Enter coughs it up |
| space | rests for an hour |
| `i` or Tab | inspects the nearest plant or stone that isn't at her feet, and then the next, up to 12 steps away. The arrows look anywhere |
| `t` | plans a trip, also from inspecting or the whole map |
| `.` | takes one step toward the kept goal |
| `m`, `?`, `q` | shows the whole floodplain, shows the help, quits |

A plant's color shows how well her present stones would grind it, from green to red, and inspecting it gives the exact energy. If it isn't at her feet, inspecting also tells of the walk, as a plan would: its hours and her energy on arrival, or when she'd starve or run out of time, or that there's no way.

The whole map shows the living plants of meadow and mud as `"`, unless she or a bar's name covers them. It has a cell for each tile in a terminal of 140 by 43, or 140 by 49 above a plan. In a smaller one a cell stands for several tiles, and if it's drawn as some other ground, such as a stream, it leaves its plants out.

### Trips
A plan gives the hours of the quickest way to its goal, her energy on arrival, the detour, the hours that she'd have to spare at the forest, and what a plant there would yield. The maps show the way with arrows and the goal with an X. Where a map shows a plant, a stone or a name on the way, that's underlined instead, and one at the goal is highlighted.

| Key | While planning |
|-|-|
| arrows, `wasd` or `hjkl` | moves the goal a tile |
| `i` or Tab | moves it through the nearby plants and stones |
| `t` | moves it to the next gravel bar east, then the forest, and then the first bar |
| `m` | switches maps |
| Enter | walks her all the way, eating nothing, unless she'd starve or run out of time |
| `e` | walks her to the plant at the goal, and she eats it |
| Esc | leaves and keeps the goal, so that she can forage on the way. If there's no way to it, or it's her own spot, she keeps the one that she had |
| `x` | leaves with no goal |

Enter cancels a kept goal, but `e` doesn't, so she can forage with `i` and `e` and then go on with `.`. The exception is a trip to eat that reaches the goal, which drops it. If the trip passes over the goal and ends elsewhere, the news says so. She won't go and eat if the plant will have withered or won't fit when she arrives, or if she wouldn't last the walk and the hour of eating. The plan's figures leave that hour out.

## What's proved
`stet prove --thorough` proves the statements in this part for every input. They're about the game's own workings, and leave the keys and the drawing of the screen to the next part. The claims compare the code with rules that are written apart from it, in src/digestion.stet, src/game_rules.stet, src/landscape_rules.stet, src/routes.stet, src/way_rules.stet and src/trip_rules.stet. Both read the same tables of plants and rocks, so no proof says that the numbers in those are right. The proofs are about calls that return, and don't rule out a panic. Indexes and arithmetic that aren't proved safe are checked at run time.

**Her gut**
- Stones and food never take more than her stomach's 12 units of room, and the gut accepts whatever fits.
- All that she has eaten has left her gut or is still in it, in the order that she ate it. Only the oldest food is ground or leaves. Coughing up a stone disturbs nothing else in the gut.
- A meal is credited with exactly the grinding that her stomach and stones gave it, hour by hour, and yields that share of the plant's energy. More grinding never yields less, and no meal yields more than the plant holds.
- A stone in her gut never gets rougher, and wears only while there's food to grind, by the plant's grit and its own softness.

**Her actions**
- An action is refused just when the rules say, and for their reason. So she can swallow any stone at her feet that fits, can't eat a withered plant, and can do nothing once the journey is over. One that's refused changes nothing.
- What she swallows is what left the tile at her feet, and what she coughs up lands there as worn as it was. No other tile changes.
- An accepted action takes one hour, or two for a step into mud or a stream unless the first was her last. Her gut churns once in each. In each she gains just the energy of the meal that leaves, less 3, or less 5 and her stones' weight if she's walking, within her limits of 0 and 600.
- The journey ends just when she's in the forest, has no energy or has used her 14 days.

**Inspecting**
- The line about the meal from a living plant gives the verdict, the energy and the hours that the rules of digestion lead to, or says that her stones leave no room for it. A withered plant gets no such line.
- The energy comes true. She may walk and rest before she eats the plant, and walk, rest and eat afterward. If she neither gulps nor coughs, the meal that leaves in its turn is the one that was forecast (src/proofs/inspecting.stet). Nothing is promised if the plant withers or the journey ends first, and energy that would take her over 600 is wasted.
- That line's hours are those that the food ahead still needs, plus the plant's own. They leave out the walk, so the meal can come much later if she has to go to the plant.
- The forecast for the meals in her gut gives each its real grinding and hour, if she keeps the same stones.

**Trips**
- The way that's found takes her to the goal in the hours that it says, and no walk is quicker. If none is found, there's none.
- If she goes as soon as she has planned, she arrives at the goal in the plan's hours with its energy. The plant there is as the plan said: withered, too large to fit beside her stones, or worth the energy that it gave (src/proofs/trips.stet). If the plan says that she'd starve or run out of time, she would, just when it says, and the trip is refused.
- The detour and the hours to spare go by the quickest walks to the forest.
- A trip by Enter, or a step toward a kept goal, leaves her place, energy, hour, stones, food and meals as the same steps by hand would, and the land as it was. If there's a way, it's refused just when those steps would lose the journey, and then it changes nothing.
- A trip to eat leaves her place, energy, hour, stones, food and meals as walking there and eating by hand would, and the chosen plant is all that's gone from the land. If there's a way, it's refused just when she wouldn't last the walk or the hour of eating, or would find no living plant or no room for it. A refusal costs her nothing.
- A trip to eat takes the way's hours and one more, and adds just that plant to her meals. If she then neither gulps nor coughs, the meal that leaves in its turn is the one that was forecast before she set out (src/proofs/inspecting.stet).

**Every floodplain**
- There's a way on foot from the start to the forest, and to every tile of every streambed. That's about the ground alone, and not whether her time and energy would last.
- At the start, stones lie only in streambeds, and quartz and granite only on a gravel bar of that rock.
- There are six streams, and the first is marked as sandstone. Two or three have a gravel bar, at least 8 rows north or south of where she starts, with a rough stone of its rock on it.

## What's only tested
`stet test --thorough --scripts` tries the statements in this part on chosen and generated cases. None of them is proved.

**The journey and the land**
- The whole game agrees with a separate, plain model, on all kinds of ground, through the drought and to each ending. That also covers the place that a stone keeps among the food as the gut churns.
- The streams that have no gravel bar really have the stones that they're marked with. Plants are tougher in the east, and a floodplain's number always gives the same floodplain.
- Simple automatic players can win each of the first 200 floodplains. Of 40, they win none without stones, and more if they detour for good ones. A search that was run once, and isn't kept, found a win on all of the 100,000 floodplains that a random start draws from. A win isn't promised for every floodplain.

**Inspecting and her gut on the screen**
- The gut's rows, the plants' colors and what inspecting says agree with what her gut then really does, for generated stones and meals. That covers the words for each verdict, showing the line for the spot under the cursor, and showing each forecast beside the right meal.
- The hours that inspecting gives for a meal come true even when she has to wait for room.
- Inspecting a plant tells of the same walk as the plan, and `e` then takes it or is refused, for generated journeys. At 80 by 24 that line is uncut, and her gut and a refusal still show.

**Trips and goals**
- The way agrees with a separate, plain search, step for step, including her choice among equally quick steps.
- For every kind of trip, the keys send her by that way to the goal that was chosen, and a refusal gives the right reason. A trip also leaves the order in her gut, and the way that she faces, as the walking keys would.
- A goal is chosen, kept and dropped as this page says, and a refused `e` leaves the kept one alone. For generated keys, a kept goal goes only if it's canceled, replaced or stopped on, or the news says that she passed it.
- The screen shows the plan's words and the news of a trip uncut at 80 by 24, even with a goal that she passed.

**The maps**
- The maps show each tile, the drought, the streams, the bars and her where they are, on 10 floodplains. The bars' names stay whole beside a near stream, and every mark shows with 16 colors.
- With a cell for each tile, the whole map shows and marks just the living plants, on generated floodplains. At generated sizes, mud shows them as meadow does.
- Both maps mark just the way and the goal, and the marks hide no plant, stone or name.

**The keys and the program**
- The keys do what the tables say, they let her choose any stone of a pile that fits, and looking costs her nothing. The tests also read the messages and the rest of the screens, and play the first meal above.
- The built program plays one whole journey and both kinds of trip on a terminal.
