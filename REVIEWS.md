# Reviews

## 2027-01-07, after "Go and eat it with one key" (6e99919)
**No bug was found.**

### What was tried
- The built program was played at 80 by 24 beside a separate model of the rules: 436 journeys on floodplains 0 to 299, to each of the three endings. About 100,000 screens were compared, for her energy, hours and gut, what inspecting and the plan say, the news, and each reason for refusing a trip. They include about 4,000 trips to eat, from inspecting and from planning on both maps, and steps to a kept goal. No figure differed. Once, "She gulps down…" never showed, since two more lines of news came in the same hour.
- Keys pressed twice (`iee`, `ieie`, Esc Esc), Esc with another key right behind it, pasted text, keys that it doesn't use, and 1,000 moves of the goal at once (2 seconds, or 4 at 400 by 100).
- Resizing from 1 by 1 to 500 by 200 while planning, `NO_COLOR`, no terminal, a hangup, the largest floodplain number and bad ones.

### For the owner to decide
Each of these is as NOTES.md says, but could hurt a player. The keys start on a fresh floodplain, with the help closed.

1. **`e` from inspecting can cost far more than the screen suggests.** On floodplain 86, `i` shows a moss 2 east and 4 north: "She can handle it: 15 of its 15 energy, in 3 hours." `e` then takes 32 hours and 158 energy, since the way goes a long way round. Inspecting's hours leave out the walk, and only `t` shows it. Should inspecting give the walk's hours, now that `e` takes that walk?
2. **A trip to eat drops a kept goal that it passes over, and doesn't say so.** On floodplain 42, `t` `d` `w` Esc keeps a quartz, and `t` `d` `s` `e` eats the horsetail beyond it. She never stopped at the quartz, but `.` now says "She has no goal." The ticket and README.md say that `e` doesn't cancel a kept goal, and give no exception. This is NOTES.md's second open question.
3. **`e` can be refused under a plan that says she'd arrive.** On floodplain 42, press `t` and Enter, rest 49 times, and press `i` `d` `t` `e`. The plan says "The walk takes 2 hours, and she'd arrive with 3 energy", and below it is "She won't go: she'd starve after 3 hours." That's true, but nothing says that the third is the hour of eating. This is NOTES.md's first open question.
4. **Esc on her own spot drops the goal that she had kept,** although its key line says "keep goal". On floodplain 42, after `t` Esc `i` `w` `t` Esc, `.` says "She has no goal." Should she keep the earlier one, as she now does after Esc on a goal with no way?

## 2027-01-07, a second look (39aef51)
**No bug was found.** The first review checked the figures at 80 by 24, so this one looked at the maps, the stones, the dialogs and the terminal.

### What was tried
- 160 journeys of the built program, each to an ending, on random floodplains up to the largest numbers. The terminal was resized as she went, among ten sizes from 80 by 24 to 330 by 24 and 200 by 55. About 15,000 near maps were compared tile by tile with a separate record of the land, as she ate, moved stones and met the drought. About 1,200 whole maps, with and without a plan, were checked for her place, the bars' names and plants that aren't there. None differed.
- In those journeys, about 1,700 coughs and 700 choices from a pile. The poorest stone was offered for coughing, the chosen one moved, and the ending's counts of stones were right. `r` always gave back the untouched floodplain.
- On floodplains 0 to 999, every stream has the stones that it's marked with: at least 16 poor ones, or 6 on a bar.
- 40 kinds of key and terminal reply while roaming, inspecting, planning and in the help, and arrows that arrive in two pieces. Terminals with 256, 16 and no colors. Stopping and continuing the program, and ending it by Ctrl-C in a dialog, SIGTERM, SIGINT and SIGQUIT, which all put the terminal back.

### For the owner to decide
1. **The whole map leaves out every plant that grows in mud,** even where it has a cell for each tile. That's about one plant in eight, all moss and horsetail, which are what she grinds best with few stones. On floodplain 42 at 140 by 50, `m` shows the horsetail 1 south as bare mud, though its key line says `" plants`. After `i` `t` `m` that goal is an X, like bare ground, where README.md says that a plant is highlighted. Should mud show its plants, as meadow does?
2. **The ending's share of the energy counts what she was too full to store.** On floodplain 1, with `winning_keys` from test/run.stet, the news says three times that she's too full, for 214 in all. The ending says "From 20 meals, she got 79% of the energy", and she stored 73%. NOTES.md says that inspecting and a trip's news count the waste, but nothing of the ending. Is that figure meant to judge her grinding alone?
3. **Alt with a letter acts as Esc and then that letter, so it can turn a free look into a step.** On floodplain 42, `t` and then Alt-d leaves the plan and walks her east, for 2 hours and 10 energy. That's the price of taking a quick Esc and a key as two keys.
4. **`n` after the last floodplain gives one that can't be asked for.** After an ending on 4294967295 it starts 4294967296, which the command line refuses. This one hardly matters.
