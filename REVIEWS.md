# Reviews

## 2027-01-09, at 96d595a

There's one small bug, which needs two tabs. No likelihood, plan or rota was worked out wrongly.

### What was tried

All of it was on the built page, in Chromium alone. "Day 2" and "the hut" are as in TICKET.md.

- About 6,900 random steps on 222 exercises: reports that followed orders and ones that didn't, − and +, striking out, taking, returning, Undo, reloads and new days. After each, the likelihoods, the chance of a find and the rota were compared with a separate calculation, which also looked for better orders for each team and for some pairs.
- 2,100 day plans with walks against the true best, which was at most 1.0 points higher. 2,600 tight sets of fixed hours that were known to fit.
- 560 days with 12 areas, up to 20 teams and 16 hours, and up to 300 reports. The slowest press took 1.2 s.
- Two tabs with dialogs open, double clicks, full and blocked storage, damaged saves and files, commas in six locales, long and odd names, windows from 320 px wide, and printing from dark mode.

### Bug: what's typed for one area is saved to another

It happens when another tab removes the area, and a different one gets its letter.

1. Open the example in two tabs. In the first, open **First estimates**, and type 40 for Boulder field.
2. In the second, return Boulder field to the outside. Add the hut, with its estimate of 6, and the box ticked.
3. In the first, press **Save estimates**.

**The right answer:** the hut keeps its 6, so it has 6.0% and Larch forest 32.0%. Nobody typed 40 for the hut. README.md lets the later save win only where two tabs edit the same field.

**What the page did:** Boulder field's row went at step 2, and the hut's row then appeared with the 40 in it, and no warning. Saving gave the hut an estimate of 40 and 29.9%, and Larch forest 23.9%.

An area's own dialog does the same. Remove Boulder field and add the hut, which becomes area E. Edit the hut and type a size of 0.05. In a second tab, load the example. The first tab's dialog stays open, now about Boulder field, and saving changes that area's size from 1.2 to 0.05.

### For the owner to decide

These follow the tickets or README.md, or neither rules them out, but each could hurt a leader. The worst is first.

1. **An earlier day's search can't be corrected.** README.md says to strike it out and record it again, but that records it today. On day 2, correct High pasture's 4 hours to 3. The line now says day 2, Team 6 loses three of today's hours, and the bar has 21 of 24.
2. **With walks, correcting an earlier search of today moves the team.** Give the example walks of 1, 2, 1, 1 and 0, and 2 teams for 8 hours. Record 4 hours for Team 1 in Larch forest, and then 1 in Stream gully. Correct the 4 to 3. The page now has the team in the forest, and refuses its last 2 hours in the gully, since it "needs 1 to walk there".
3. **Editing an estimate shows a figure that the plan won't have.** On day 2, take the hut from the outside, and then edit its 6 to 7. The dialog says that it "counts as 6.9%", and the plan then shows 20.1%. Larch forest falls from 21.8% to 21.2%. The ticket objected to both for a new area, but left editing as it was.
4. **The page can advise an area that it won't take from the outside.** On day 2, take the hut with an estimate of 9, and record each day's plan. On day 8 the outside has 69.7%, and the page says "It may be time to add an area". A ticked area is refused even with an estimate of 1, and both ways out that the dialog offers change every other likelihood.
5. **In a table that's sorted by hours, + can fix the wrong area.** Sort the example by Team hours, most first, and press High pasture's + four times without moving the pointer. The rows move under it, so High pasture is fixed at 6 and not 8, and Summit trail and Stream gully at 5 each.
6. **A row can say that an hour is missing when it fits.** Open a file of the example with the walks above, 6 hours of daylight, and fixed hours of 6, 5, 8, 7 and 0. High pasture gets 6, and "1 fixed hour is missing". Yet `-AAAAA --BBBB -CCCCC -DDDDD -A-CCC --B-DD` holds them all. That was 1 of the 2,600 tried.
7. **One press takes away the offer to download an unreadable save.** With a save that's cut short, press + for teams, and then Undo and reload. The warning is gone, and the page gives no way to get the old text out of the browser's storage.
