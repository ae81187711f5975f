# Reviews

## 2027-01-09, at 96d595a

There's one small bug, which needs two tabs. No likelihood, plan or rota was worked out wrongly.

### What was tried

All of it was on the built page, in Chromium alone. "Day 2" and "the hut" are as in TICKET.md.

- About 6,900 random steps on 222 exercises: reports that followed orders and ones that didn't, − and +, striking out, taking, returning, Undo, reloads and new days. After each, the likelihoods, the chance of a find and the rota were compared with a separate calculation, which also looked for better orders for each team and for some pairs.
- 2,100 day plans with walks against the true best, which was at most 1.0 points higher. 2,600 tight sets of fixed hours that were known to fit.
- 560 days with 12 areas, up to 20 teams and 16 hours, and up to 300 reports. The slowest press took 1.2 s.
- Two tabs with dialogs open, double clicks, full and blocked storage, damaged saves and files, commas in six locales, long and odd names, windows from 320 px wide, and printing from dark mode.

### Bug: what's typed for one area is saved to another

It happens when another tab removes the area, and a different one gets its letter.

1. Open the example in two tabs. In the first, open **First estimates**, and type 40 for Boulder field.
2. In the second, return Boulder field to the outside. Add the hut, with its estimate of 6, and the box ticked.
3. In the first, press **Save estimates**.

**The right answer:** the hut keeps its 6, so it has 6.0% and Larch forest 32.0%. Nobody typed 40 for the hut. README.md lets the later save win only where two tabs edit the same field.

**What the page did:** Boulder field's row went at step 2, and the hut's row then appeared with the 40 in it, and no warning. Saving gave the hut an estimate of 40 and 29.9%, and Larch forest 23.9%.

An area's own dialog does the same. Remove Boulder field and add the hut, which becomes area E. Edit the hut and type a size of 0.05. In a second tab, load the example. The first tab's dialog stays open, now about Boulder field, and saving changes that area's size from 1.2 to 0.05.

### For the owner to decide

These follow the tickets or README.md, or neither rules them out, but each could hurt a leader. The worst is first.

1. **An earlier day's search can't be corrected.** README.md says to strike it out and record it again, but that records it today. On day 2, correct High pasture's 4 hours to 3. The line now says day 2, Team 6 loses three of today's hours, and the bar has 21 of 24.
2. **With walks, correcting an earlier search of today moves the team.** Give the example walks of 1, 2, 1, 1 and 0, and 2 teams for 8 hours. Record 4 hours for Team 1 in Larch forest, and then 1 in Stream gully. Correct the 4 to 3. The page now has the team in the forest, and refuses its last 2 hours in the gully, since it "needs 1 to walk there".
3. **Editing an estimate shows a figure that the plan won't have.** On day 2, take the hut from the outside, and then edit its 6 to 7. The dialog says that it "counts as 6.9%", and the plan then shows 20.1%. Larch forest falls from 21.8% to 21.2%. The ticket objected to both for a new area, but left editing as it was.
4. **The page can advise an area that it won't take from the outside.** On day 2, take the hut with an estimate of 9, and record each day's plan. On day 8 the outside has 69.7%, and the page says "It may be time to add an area". A ticked area is refused even with an estimate of 1, and both ways out that the dialog offers change every other likelihood.
5. **In a table that's sorted by hours, + can fix the wrong area.** Sort the example by Team hours, most first, and press High pasture's + four times without moving the pointer. The rows move under it, so High pasture is fixed at 6 and not 8, and Summit trail and Stream gully at 5 each.
6. **A row can say that an hour is missing when it fits.** Open a file of the example with the walks above, 6 hours of daylight, and fixed hours of 6, 5, 8, 7 and 0. High pasture gets 6, and "1 fixed hour is missing". Yet `-AAAAA --BBBB -CCCCC -DDDDD -A-CCC --B-DD` holds them all. That was 1 of the 2,600 tried.
7. **One press takes away the offer to download an unreadable save.** With a save that's cut short, press + for teams, and then Undo and reload. The warning is gone, and the page gives no way to get the old text out of the browser's storage.

## 2027-01-09, a second review, at 4207737

There's one more small bug, on paper. No figure was wrong, and nothing was lost. The code is as it was for the review above, so its bug and its cases still stand.

### What was tried

This looked where the first review didn't. It was all on the built page, in Chromium alone.

- About 10,100 states of 724 random exercises, with the other figures compared with a separate calculation: the rules of thumb, each curve's points, "Hour by hour", the peaks, each row's "Find", the log's lines, and the unused hours. Also that "No find" previews what it then does, that − and + move an area by just one hour, and that releasing fixed hours gives the figure that was promised. Fixed hours beat the page's own plan with walks in 6 states, by 0.1 or 0.2 points in the 5 that were read, which README.md allows.
- Saves made by the builds from before teams (ce23136) and before walks (27f9a71), opened from storage and as files, saved again, replaced and brought back. A tab of either build that was left open didn't overwrite the new page's exercise.
- Files with a byte order mark, a later version, the same text twice, or the log in reverse.
- Pressing + by the keyboard in a sorted table, a held Enter, Undo's keys on a Swiss keyboard and behind four dialogs, and 1,000 changes undone and redone.
- Fractions, commas and other odd text in the whole-number fields, double taps, a frozen tab, Back to a cached page, high-contrast colours, and a window 256 px high.
- 99 days with 1,980 searches, where the slowest press took 0.5 s, and with 9,900, where it took 2.1 s.

### Bug: the rota prints washed out if the pointer rests on an area

1. In the example, press Boulder field's + with the mouse, and leave the pointer there.
2. Print without moving it, as Ctrl+P does. This was seen in Chromium's print to PDF, on A4.

**The right answer:** every team's orders are as legible as on any other printout. The sheets are handed round, and where the pointer lay means nothing on paper.

**What the page did:** it printed every other area at a quarter of its strength. In "Who goes where", 23 of the 24 tiles were white text on a pale tint, with a contrast of about 1.4 to 1, where it's otherwise 4.5 or more. Only Team 6's hour in Boulder field was clear, so the rest look cancelled. The other areas' curves, peaks and names under the peaks were faded too. **Print** in the Exercise menu didn't fade them.

### For the owner to decide

Nothing rules these out, but each could hurt a leader. The worst is first. Rotas are written as above, with `=` and a small letter for recorded hours.

1. **With walks, a change during the day swaps teams for no gain.** README.md says that it "may move any team". Give the example walks of 1, 2, 1, 1 and 0, and record 1 hour for Team 1 in Larch forest, so that two hours have passed. The rota is `=aAA -AAA -AAA --BB -CCC -DDD`. Press Larch forest's +, and it's `=aAA -AAA -AAA -A-D --BB -CCC`. Teams 4, 5 and 6 have all set out, and are all sent elsewhere, though giving `-A-D` to Team 6 alone would find as much. Adding a seventh team likewise moves Teams 5 and 6, and not just the new one. The page doesn't say that any orders have changed.
2. **A team that turns back keeps hours that it no longer has.** This is README.md's "walk with no search". With the same walks, Team 4 walks 2 hours to Summit trail and finds it closed. "No find" refuses 0 hours, so the page goes on planning all 4 of its hours. The only way to spend the walk is to record a search that didn't happen.
3. **"Start day 2" moves under the pointer, and doesn't ask.** In the example, record Larch forest's 11 hours, and press Boulder field's +. In a window 1,400 px wide, press **Use the best plan** right of its middle, and press again 0.7 s later. The second press ends day 1 with 13 hours unspent, and only the figures and the rota show it. A true double click is ignored.
4. **The built page doesn't open from a folder.** Its index.html says "This page doesn't run from a file. Put it on a web server." That matters if SPEC.md's "with no server" means a copy on a laptop with no network.
