# Notes

## Rules that must always hold
1. Stones and food together never take more room than her stomach has, and whatever fits can be swallowed.
2. Food leaves in the order that she ate it. No mouthful is lost, and none jumps the queue.
3. A meal yields energy for the grinding that it really got. More grinding never yields less, and no meal yields more than the plant holds.
4. Inspecting tells the truth. If she eats that plant next, by hand or on a trip, and keeps the same stones, it yields what was said. On a trip to eat she eats nothing else.
5. Stones only ever get smoother, and only by grinding food.
6. Every floodplain has a way across, and its good stones lie only in certain streambeds, where she can reach them.
7. Inspecting, planning, the map and the help cost her nothing. Nor does an action or a trip that's refused, which also leaves her kept goal as it was. Once the journey is over, nothing changes.
8. The plan tells the truth, and inspecting tells of the same walk. If she goes now, she arrives in those hours with that energy, and finds the plant as the plan said.
9. A trip leaves everything just as the same steps by hand would, and never loses the journey.
10. No way on foot is quicker than the one shown, and "no way" means that there's none.
11. With a cell for each tile, the whole map shows every living plant that she or a bar's name doesn't cover, and no others.
12. During a journey, a kept goal goes only when the player cancels or replaces it, when she stops on it, or when the news says that she passed it.

## Other rules
These are the rules that neither SPEC.md nor README.md gives.

### The journey
- She starts with 400 energy and an empty gut.
- She can't enter deep pools or thorn thickets.
- She starves at 0 energy even with food in her gut, but a meal that leaves in that same hour saves her. A step into the forest wins even if it takes her last hour or her last energy.
- The drought spreads from the west, a column every two hours, and reaches the forest as her time runs out. It withers every plant that it passes, but leaves the stones and doesn't hurt her.
- Plants don't grow back.
- The whole map shows every stream and gravel bar from the start.
- The ending's share of the energy judges her grinding, so it counts what she was too full to store.
- Nothing is saved. After an ending, the next floodplain is the one with the next number, and 0 comes after the last.
- Alt with a letter acts as Esc and then that letter. The exception is a capital O, since Esc and O begin some terminals' arrow keys.

### Her gut
- Stones keep their place in the queue until she coughs them up, and food slips past them. Food can't be coughed up.
- Each kind of plant is ground for a fixed number of hours, however good her stones are. Her bare stomach gives 2 grinding an hour, which is enough for moss.
- All of her stones grind the oldest food, and each wears in every hour of it, even if fewer would have done the job.

### Inspecting
- The line about the meal judges only her stones. It gives the meal's whole yield even if she'll be too full to store it, the drought will take the plant before she gets there, or she'll starve or run out of time first. Its hours suppose that she eats the plant as soon as it fits.
- The line about the walk leaves out the hour of eating. While it shows, the news has only its latest line.

### Plans
- A plan's goal starts on the inspected spot, else on the kept goal, else on the gravel bar that inspecting the ground names, else on the forest. Planning that starts from the whole map stays on it. Keys that planning doesn't use do nothing.
- Where steps are equally quick she prefers east, then north, south and west. Any goal in the forest means the nearest forest, and no other way enters it.
- The plan says that she'd starve or run out of time even if that's in the hour that she arrives, unless she arrives in the forest. If both come in the same hour, she'd starve.
- The detour is the walk's hours, plus the fewest from the goal to the forest, less the fewest from her to the forest. The hours to spare count only walking.
- Whether a plant will have withered goes by the hours of the whole walk, even if she wouldn't last it. One that has already withered isn't mentioned, and a plan with no way says only that.

### Trips
- After a trip she's roaming. The news gives its hours and the whole yield of the meals that left, even what she was too full to store, and says if a stone wore smooth. After a trip to eat, it also names the plant, and counts the hour of eating. A trip by Enter to her own spot costs nothing.
- A trip is refused for the first of these reasons that applies: there's no way, or she'd starve or run out of time on the walk. A trip to eat has four more: no plant is growing there, it will have withered when she arrives, it won't fit in her gut then, or the hour of eating would lose the journey. She doesn't wait for room, but a meal that leaves during the walk makes some. The last reason applies even to a plant at her feet, and its hours include the hour of eating.
- After a refused trip, inspecting or planning goes on, and the reason shows in place of the news until the cursor moves.
- While she roams, the keys for her own actions, such as walking and `e`, take even a fatal hour. Only `.` is refused for that.
- The way to a kept goal is worked out afresh after each action. The goal is dropped when she reaches it, and a new journey starts with none.
