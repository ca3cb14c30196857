# Notes

## Open questions about the spec
None.

## Rules that must always hold
1. Stones and food together never take more room than her stomach has, and whatever fits can be swallowed.
2. Food leaves in the order that she ate it. No mouthful is lost, and none jumps the queue.
3. A meal yields energy for the grinding that it really got. More grinding never yields less, and no meal yields more than the plant holds.
4. Inspecting tells the truth: if she eats that plant next and keeps the same stones, it yields what was said.
5. Stones only ever get smoother, and only by grinding food.
6. Every floodplain has a way across, and its good stones lie only in certain streambeds, where she can reach them.
7. Something that she can't do costs her nothing, and once the journey is over nothing changes.
8. The plan tells the truth. If she goes now, she arrives in those hours with that energy, and finds the plant as it said.
9. A trip leaves everything just as the same steps by hand would, and never loses the journey.
10. No way on foot is quicker than the one shown, and "no way" means that there's none.
11. On a trip to eat, she eats the chosen plant and nothing else, and with the same stones it yields what inspecting said.
12. A refused trip to eat costs her nothing, and leaves her kept goal as it was.
13. What inspecting says of the walk is what the plan says for that spot, and looking costs her nothing.
14. With a cell for each tile, the whole map shows every living plant that she or a bar's name doesn't cover, and no others.
15. During a journey, a kept goal goes only when the player cancels or replaces it, when she stops on it, or when the news says that she passed it.

## Other rules
- Time passes only when she acts. Eating, gulping, coughing and resting each take an hour and 3 energy. Inspecting, planning, the map and the help are free.
- A step takes an hour, or two into mud or a stream. Each of those hours costs 5 energy plus the weight of her stones. Food weighs nothing. If the first of two hours ends her journey, the second isn't spent.
- She can't enter deep pools or thorn thickets.
- She starts with 400 energy and an empty gut. She can store 600, and the part of a meal that's over that is wasted.
- She starves when her energy reaches 0, even with food in her gut. A meal that leaves in that same hour saves her.
- She has 14 days of 24 hours. A step into the forest wins even if it takes her last hour or her last energy.
- The drought spreads from the west, a column every two hours, and reaches the forest as her time runs out. It withers every plant that it passes, but leaves the stones and doesn't hurt her.
- Stones keep their place in the queue until she coughs them up, and food slips past them.
- Only the oldest food is ground, by all of her stones, while the rest waits.
- Each kind of plant is ground for a fixed number of hours, however good her stones are. Her bare stomach gives 2 grinding an hour, which is enough for moss.
- Every stone wears in each hour of grinding, by the plant's grit and its own softness, even if fewer stones would have done the job.
- Inspecting's line about the meal judges only her stones. It gives the energy even if the drought will take the plant before she gets there, or she'll starve or run out of time first.
- The hours in that line suppose that she eats the plant as soon as it fits, and leave out the walk to it. The energy is the meal's whole yield, even if she'll be too full to store it.
- Inspecting's line about the walk leaves out the hour of eating. While it shows, the news has only its latest line.
- Plants don't grow back.
- A stone that she coughs up lands at her feet, and can be swallowed again. Food can't be coughed up.
- A floodplain needs a way across, but needn't be winnable.
- There are six streams. The first has sandstone, and two or three of the others have a gravel bar of quartz or granite. The map shows them all from the start.
- The ending's share of the energy judges her grinding, so it counts what she was too full to store.
- Alt with a letter acts as Esc and then that letter. The exception is a capital O, since Esc and O begin some terminals' arrow keys.
- Nothing is saved. After an ending, the next floodplain is the one with the next number, and 0 comes after 4294967295.
- A plan's goal starts on the inspected spot, else on the kept goal, else on the gravel bar that inspecting the ground names, else on the forest. Planning that starts from the whole map stays on it. Keys that planning doesn't use do nothing.
- The way takes the fewest hours. Where steps are equally quick she prefers east, then north, south and west. Any goal in the forest means the nearest forest, and no other way enters it.
- The plan says that she'd starve or run out of time even if that's in the hour that she arrives, unless she arrives in the forest. If both come in the same hour, she'd starve.
- The detour is the walk's hours, plus the fewest from the goal to the forest, less the fewest from her to the forest. The hours to spare count only walking.
- Whether a plant will have withered goes by the hours of the whole walk, even if she wouldn't last it. One that has already withered isn't mentioned, and a plan with no way says only that.
- On a trip by Enter she eats and gulps nothing. The news gives its hours and the whole yield of the meals that left, even what she was too full to store, and says if a stone wore smooth.
- A trip with no way, or on which she'd starve or run out of time, is refused with the reason, and planning goes on. The reason shows below the plan, in place of the news, until the goal moves. A trip to her own spot costs nothing.
- A trip to eat takes the quickest way, and ends with the usual hour of eating. Afterward she's roaming. Its news names the plant, and is otherwise a trip's, with the hour of eating counted. The plan's figures are those of the walk alone.
- A trip to eat is refused for the first of these that applies: Enter would be refused, no plant is growing there, the plant will have withered when she arrives, it won't fit in her gut then, or the hour of eating would lose the journey. She doesn't wait for room, but a meal that leaves during the walk makes some. Inspecting or planning goes on, and the reason shows in place of the news until the spot or the goal moves.
- That last refusal applies even to a plant at her feet, and the reason's hours include it. `e` while she roams takes even a fatal hour.
- A goal is kept only if there's a way to it and she isn't on it. Esc on a goal with no way, or on her own spot, leaves her with the one that she had kept before, if any.
- A kept goal's way is worked out afresh after each action. The goal is dropped when she reaches it, even in passing on a trip to eat, and when she goes on a trip by Enter or starts again.
- A step toward a kept goal is refused if it would lose the journey. The walking keys take even a fatal step.
