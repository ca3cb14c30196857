# Notes

## Open questions about the spec
- Do stones pass through the queue as food does? Here they don't. They keep their place in it until she coughs them up, and food slips past them.
- Is all of the food ground at once? Here only the oldest is, by all of her stones, while the rest waits. So what she eats later can't change what an earlier meal yields.
- Should inspecting warn her when a meal can't do her any good? Here it only judges her stones. It gives the energy even if the drought will take the plant before she gets there, or she'll starve, run out of time or be too full when the meal leaves. It could say so instead.
- Does every floodplain have to be winnable? Here it only has to have a way across, and nothing checks that her food would last. The game could pass over a floodplain that an automatic player can't win, which is about 1 in 500, though a better player can win those.

## Rules that must always hold
1. Stones and food together never take more room than her stomach has, and whatever fits can be swallowed.
2. Food leaves in the order that she ate it. No mouthful is lost, and none jumps the queue.
3. A meal yields energy for the grinding that it really got. More grinding never yields less, and no meal yields more than the plant holds.
4. Inspecting tells the truth: if she eats that plant next and keeps the same stones, it yields what was said.
5. Stones only ever get smoother, and only by grinding food.
6. Every floodplain has a way across, and its good stones lie only in certain streambeds, where she can reach them.
7. Something that she can't do costs her nothing, and once the journey is over nothing changes.

## Other rules
- Time passes only when she acts. Eating, gulping, coughing and resting each take an hour and 3 energy. Inspecting, the map and the help are free.
- A step takes an hour, or two into mud or a stream. Each of those hours costs 5 energy plus the weight of her stones. Food weighs nothing. If the first of two hours ends her journey, the second isn't spent.
- She can't enter deep pools or thorn thickets.
- She starts with 400 energy and an empty gut. She can store 600, and the part of a meal that's over that is wasted.
- She starves when her energy reaches 0, even with food in her gut. A meal that leaves in that same hour saves her.
- She has 14 days of 24 hours. A step into the forest wins even if it takes her last hour or her last energy.
- The drought spreads from the west, a column every two hours, and reaches the forest as her time runs out. It withers every plant that it passes, but leaves the stones and doesn't hurt her.
- Each kind of plant is ground for a fixed number of hours, however good her stones are. Her bare stomach gives 2 grinding an hour, which is enough for moss.
- Every stone wears in each hour of grinding, by the plant's grit and its own softness, even if fewer stones would have done the job.
- The hours that inspecting gives suppose that she eats the plant as soon as it fits, and leave out the walk to it. The energy is the meal's whole yield, even if she'll be too full to store it.
- Plants don't grow back.
- A stone that she coughs up lands at her feet, and can be swallowed again. Food can't be coughed up.
- There are six streams. The first has sandstone, and two or three of the others have a gravel bar of quartz or granite. The map shows them all from the start.
- Nothing is saved. After an ending, the next floodplain is the one with the next number.
