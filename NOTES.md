# Notes

## Open questions about the spec
- Do stones pass through the queue as food does? Here they don't. They keep their place in it until she coughs them up, and food slips past them.
- Is all of the food ground at once? Here only the oldest is, by all of her stones, while the rest waits. So what she eats later can't change what an earlier meal yields.

## Rules that must always hold
1. Stones and food together never take more room than her stomach has, and whatever fits can be swallowed.
2. Food leaves in the order that she ate it. No mouthful is lost, and none jumps the queue.
3. A meal yields energy for the grinding that it really got. More grinding never yields less, and no meal yields more than the plant holds.
4. Inspecting tells the truth: if she eats the plant and keeps her stones, she gets what it said.
5. Stones only ever get smoother, and only by grinding food.
6. Every floodplain has a way across, and its good stones lie only in certain streambeds, where she can reach them.
7. Something that she can't do costs her nothing, and once the journey is over nothing changes.
