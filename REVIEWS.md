# Reviews

## 2027-01-07, after "Go and eat it with one key" (6e99919)
**No bug was found.**

### What was tried
- The built program was played at 80 by 24 beside a separate model of the rules: 436 journeys on floodplains 0 to 299, to each of the three endings. About 100,000 screens were compared, for her energy, hours and gut, what inspecting and the plan say, the news, and each reason for refusing a trip. They include about 4,000 trips to eat, from inspecting and from planning on both maps, and steps to a kept goal. No figure differed. Once, "She gulps down…" never showed, since two more lines of news came in the same hour.
- Keys pressed twice (`iee`, `ieie`, Esc Esc), Esc with another key right behind it, pasted text, keys that it doesn't use, and 1,000 moves of the goal at once (2 seconds, or 4 at 400 by 100).
- Resizing from 1 by 1 to 500 by 200 while planning, `NO_COLOR`, no terminal, a hangup, the largest floodplain number and bad ones.

### For the owner to decide
Each of these is as NOTES.md says, but could hurt a player. The keys start on a fresh floodplain, with the help closed.

1. **`e` from inspecting can cost far more than the screen suggests.** On floodplain 86, `i` shows a moss 2 east and 4 north: "She can handle it: 15 of its 15 energy, in 3 hours." `e` then takes 32 hours and 158 energy, since the way goes a long way round. Inspecting's hours leave out the walk, and only `t` shows it. Should inspecting give the walk's hours, now that `e` takes that walk?
2. **A trip to eat drops a kept goal that it passes over, and doesn't say so.** On floodplain 42, `t` `d` `w` Esc keeps a quartz, and `t` `d` `s` `e` eats the horsetail beyond it. She never stopped at the quartz, but `.` now says "She has no goal." The ticket and README.md say that `e` doesn't cancel a kept goal, and give no exception. This is NOTES.md's second open question.
3. **`e` can be refused under a plan that says she'd arrive.** On floodplain 42, press `t` and Enter, rest 49 times, and press `i` `d` `t` `e`. The plan says "The walk takes 2 hours, and she'd arrive with 3 energy", and below it is "She won't go: she'd starve after 3 hours." That's true, but nothing says that the third is the hour of eating. This is NOTES.md's first open question.
4. **Esc on her own spot drops the goal that she had kept,** although its key line says "keep goal". On floodplain 42, after `t` Esc `i` `w` `t` Esc, `.` says "She has no goal." Should she keep the earlier one, as she now does after Esc on a goal with no way?
