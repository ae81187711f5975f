# Where search hours help most

A calculator for tabletop mountain rescue exercises. It divides a day's team hours among search areas, to give the best chance of finding a missing walker. It runs in the browser, with no server, and is for exercises and not for real searches. It's written in Stet, whose pages are experimental.

    stet run --watch    # serves it at http://127.0.0.1:8080
    stet test           # its page tests need Node 22.15 or later, and Chromium
    stet test --scripts # also checks the built page's pixels, printed sheets and speed
    stet prove

## Using it

It opens on a made-up example, with six teams and four hours of daylight.

1. Give each area its size, a first estimate of its likelihood, the walking speed, the sweep width and the walk to get there, and set the teams and the daylight.
2. Read the plan. The curves show each area's diminishing returns, which the pointer or the arrow keys read off, and **Hour by hour** ranks the hours by what they add. Both count searching only. **Who goes where** has each team's orders.
3. Overrule the plan with − and +, and see what that costs. In a sorted table the rows keep their order meanwhile. They're sorted again when a heading is pressed, or anything else changes the plan.
4. When a team comes back with nothing, press **No find**. It opens with the hours that the rota plans for each team there, and any team can be given up to its own hours left, less any walk. The hours and the walk are spent, every likelihood is revised, and the plan follows. **Start day 2** brings fresh hours.
5. If a report was wrong, press the pencil on its line of the log to correct its hours, or × to strike it out.
6. When the outside chance has grown, press **Add area**, and take the new area from the outside.

The exercise is saved in the browser. The last 1,000 changes can be undone, until the page is reloaded or another tab makes one. The **Exercise** menu saves and opens files. A dialog that has been typed in stays open at a click beside it, and the browser asks before the page is left. If two tabs edit the same field, the later save wins.

**An area is the same one for as long as it keeps both its letter and its name.** So one that another tab removes or renames has gone, and what was typed for it is dropped. If another tab replaces the whole exercise, an area stays only where the new one has that letter and that name. A dialog whose area has gone closes, with a notice, and **First estimates** loses just that area's row.

New, Load the example and Open a file ask before they replace the exercise, unless it's the untouched example, the untouched blank one, or the same as its replacement. Start again asks if there's a search to clear. **Save to a file first** leaves the question open, since the page can't tell whether the download arrived. If another tab changes the exercise just as the question is answered, nothing is replaced, and the question shows the new figures.

Every printed sheet is headed by the day and the outside chance. Buttons, and any dialog that's open, are left off the paper. Where the pointer rests changes nothing there, so no area is faded, and no hour is read off the curves.

## The model, and what the brief left open

A team sweeps searchers × speed × width in an hour, and spots a walker who is there with a chance of 1 − e^(−swept ÷ size). That's Koopman's formula for a random search. The walker stays put.

- First estimates are whole numbers from 1 to 100, and the outside has one too. If they don't add up to 100, they're scaled, and the page says so.
- A size or a speed can have a decimal comma.
- An area's dialog, for a new area or an edit, shows the likelihood that it will have in the plan, and the outside chance before and after. If another tab changes those figures just as the area is saved, nothing is saved, and the dialog shows the new ones.
- Searches are recorded one area at a time. An area's likelihood can rise again when *another* area is searched.
- A search names its teams. A team's row in the rota has its ticks first, in the order recorded, and then its orders. Teams and daylight can't be lowered past a tick of today's.
- A search keeps the size, speed, width and team size that it was recorded with. An area can't be removed while it has searches.
- Hours that the leader has fixed count down as they're spent, and are released at the end of the day. If they no longer fit, the earlier areas are served first, and each row says how many it's missing.
- Striking out a search gives back the fixed hours that it used, unless that area's hours have been fixed again or released since. It's refused if another tab has altered the log's lines while the question was open. A search that an earlier version of the page recorded gives back no fixed hours, since that version didn't note them.
- Hours that tie in whole numbers are told apart by logarithms, and a tie there goes to the earlier area.
- There can be up to 12 areas, 20 teams of 12, 16 hours of daylight and 99 days.

### Correcting a search

A correction gives each team's hours in a line again. The line keeps its day, its place in the log, its area, and the size, speed, width, team size and walk that it was recorded with. The exercise is then as if the search had been recorded so in the first place, with its walks and fixed hours. It's one change for Undo.

- It's refused, with the reason, if no hour is left in it, or if a team's day would no longer fit with its other searches and walks.
- **An earlier day's teams and daylight aren't kept.** So there a team's hours can always be lowered, and can be raised only if its day would fit today's teams and daylight.
- **A line that names no team can only be struck out.** Those are the earlier days of an exercise from before searches named their teams.
- As with striking out, it's refused if another tab has altered the log's lines while its dialog was open. Another tab may record more searches meanwhile.

### Taking an area from the outside

The dialog for a new area has a box, **Take it from the outside**, which starts ticked if the exercise has any search. Ticked, the area's first estimate is subtracted from the outside's. Unticked, it joins the first estimates, so every place gives up the same share. **Return to the outside**, beside Remove, removes an area that hasn't been searched and adds its first estimate to the outside's.

- Taking or returning is one change for Undo, and gives just what entering those first estimates by hand would. No other area's likelihood changes, and in the log only the outside's figures do.
- **The outside keeps a first estimate of at least 1,** since it can never be ruled out. So an area that would take all of it, or more, can't be saved while the box is ticked, and the dialog says how much there is to take.
- An area can't be returned if the outside's first estimate would pass 100, and its dialog says so. What's returned is the area's saved estimate, whatever has been typed over it.
- Editing an area's first estimate takes nothing from the outside's, even if the area came from there.

### Walks

Each area has a walk of 0 to 8 whole hours, the same from base or from any other area. Teams start each day at base, and then are where their last search of today was. A team walks whenever it goes to an area that it isn't in, which uses its hours and finds nobody.

- With every walk at 0, each hour goes where it adds the most, and the hours fill the rota from Team 1 on, in the areas' order.
- Otherwise each team gets orders: the area that it's in first, and then its others in the areas' order. No one team could raise the chance of a find by other orders that leave fixed hours as they are, and with up to 8 teams no two could. Before a day's first report, teams take their first areas in order.
- Reporting the next hours of a team's orders changes nobody's remaining orders. After any other report the plan starts from the orders that the teams had, and changes them to fit the hours left, to place fixed hours or to find more.
- Orders aren't saved. They're made for the day's start and carried through today's reports, so a reload gives the same ones. A change to the areas, the teams or the fixed hours makes them all again, and may move any team.
- Fixed hours are hours of searching, and are placed first. **Where fixed areas compete, the earlier area is served first:** each in turn gets as many as the page can fit in without taking any from one before it. + stops when another hour wouldn't fit beside the other fixed areas' hours.
- "No find" takes hours of searching, and adds the walk of each team that isn't there yet. Striking out a search passes its walk to the team's next one, if that's in the same area.
- A search keeps the walk that its area had. An area's walk can't be changed while it has a search of today's.
- The rules of thumb are dealt out from Team 1 on, in the areas' order, and each arrival loses its first tiles to the walk. That includes a team's return to the area that it was in.
- An area is out of reach if no team has time for its walk and an hour's search. Its row says so, and its "No find" is off.

**With walks the plan isn't always the best, and the page never calls it that.** It was compared with the true best on 7,300 random exercises, from 3 teams with 16 hours and 12 areas to 20 teams with 3 hours and 4 areas, half of them with reports made at random. It fell short in 89, by **1.1 points at the most**. At the example's size that was 14 of 3,000, by 0.7 points at the most. The true best is too slow to work out for 20 teams, 16 hours and 12 areas. On four such days with 40 reports, the plan was within 0.8 points of a ceiling that no orders can pass.

## Limits

- The built page needs a web server for its files, and doesn't open from a folder.
- "Start day 2" doesn't ask, and can move under the pointer. Undo takes it back.
- If another tab saves the same area just before this one hears of it, this one's save can overwrite a different figure too.
- The walk home isn't counted, and nor is a walk with no search after it, as when a team turns back.
- With walks and several fixed areas, a very tight fit can be missed. Then + stops early, or a row says that an hour is missing which other orders would hold. A press of − led to that message twice in 30,000 random ones, and + never does. One fixed area by itself always gets all that fits.
- With 12 areas, 20 teams, 16 hours and 40 reports against orders, a press took 0.1 to 0.3 s on the machine that this was written on, and up to 1 s if every area was fixed at more than fits.
- The page from before walks opens what this one saves, but drops the walks. Reload any tab that was open before the change.
- An area is taken from the outside in whole points of first estimate. After much searching one point can be a large likelihood, and an outside that's down to 1 has none to give, however likely it has become.
- Pinch zoom is the reader's own magnifier, and may push the bar with the outside chance off the screen.
- A browser that's killed may lose its last saves.
- An exercise or a file from before searches named their teams opens with the same figures. Its searches of today go, oldest first, to the lowest-numbered teams with hours free, and stay there. Its earlier days name no team. That older page can't read what this one saves.
- If the saved exercise can't be read, the warning offers to download it as it was stored. The warning goes at the next change, and the text is then only in the browser's storage, as `exercise.unread`.

## The rules that it keeps

These are proved for every exercise, in [site/src/rules/](site/src/rules/). The arithmetic is in whole numbers, with an hour's chance of spotting in billionths, and 10 million units to each point of a first estimate. A chance of a find that would round down to nothing counts as one unit.

| Rule | Where |
|-|-|
| Assigned hours are whole, and with those already spent today they never exceed teams × daylight. † | `Plan.new`, `Exercise` |
| A search is recorded if it has at least an hour and each team has time for its part and its walk there, and is refused otherwise. It spends just those hours. Teams and daylight can be changed unless an hour that's been spent today would no longer fit. | `Exercise.mark_searched`, `has_hours_for`, `set_resources` |
| No team has more hours today, walking and searching, spent and planned, than there is daylight. † Its row begins with just its own ticks, in the order recorded, whatever the plan is. | `Exercise`, `rota`, `ticks` |
| No team searches an area, planned or recorded, without its whole walk there. | `rota`, `has_whole_walk` |
| Each area's planned hours are just what the teams' orders come to, and each team's row plans just its orders. So the chance of a find is what the rota's searching gives. | `Plan`, `rota`, `find_is_the_sum` |
| Walking never changes a likelihood. | `walks_change_no_likelihood` |
| Each line of the log has the walk of just the teams that weren't there yet that day. An area's walk can be changed unless it has been searched today. | `walks_in`, `Exercise.change_area` |
| Only a correction can pass a recorded hour of searching to another team, and only in the line that it names. | `changed` in striking.stet |
| The likelihoods and the fixed hours that are left are the same whichever teams did a search. With no walks, so is the number of hours left today. | `teams_change_no_figure` |
| An exercise from before searches named their teams keeps its searches as they were, and today's are given to teams that had the hours. | `Exercise.upgrade`, `searches_with_teams` |
| Replacing the exercise or starting again loses no search, and no area but the untouched example's, unless the leader agreed to give up the exercise as it then stood. | `replace_whole` |
| With no walks, all the hours that are left are assigned, as long as some area's hours aren't fixed. | `Plan.new` |
| With no walks, an area whose hours are fixed gets just those, if they all fit. With or without walks, fixed hours count down with the area's later searches, and end with the day. | `Plan.new`, `Exercise.fix_hours`, `mark_searched`, `start_next_day` |
| Each point on an area's curve is the chance that the walker is there and that those hours would spot them. With no walks, the hours are handed out by those same curves. | `Plan.new`, `each_curve_is_its_areas` |
| The chance of a find is the sum of the areas' chances at their planned hours, to within a unit for each area, and leaves room for the outside chance. | `find_is_the_sum`, `Plan.find_with` |
| Any hours at all have some chance of a find, however well the area has been searched. Their chance of spotting a walker who is there doesn't depend on earlier searches. | `Assignment.find_with`, `gain`, `spot_with`, `Plan.find_with` |
| With no walks, no split of the hours that are left beats what the page calls the best. If some hours are fixed, no split that gives those areas the same hours beats the plan. | `no_split_beats_the_plan`, `no_split_beats_the_best` |
| An unsuccessful search never raises that area's likelihood, and never lowers another's or the outside's. It leaves the area just the part that the search could have missed. | `Exercise.mark_searched` |
| No area's likelihood is ever 0 or 1, the outside's is never 0, and together they make 100% before they're rounded for display. | `Beliefs.in_area`, `Beliefs.outside_all`, `Plan` |
| An edit to the teams, an area or an estimate stores its new figures, and changes nothing else that's saved. ‡ | `Exercise.set_resources`, `add_area`, `change_area`, `remove_area`, `set_estimate`, `set_outside` |
| An area can be taken from the outside unless there are 12 already, or the outside's first estimate would fall below 1. It can be returned unless it has been searched, or that estimate would pass 100. Either moves the area's first estimate from or to the outside's, and changes nothing else that's saved. ‡ | `Exercise.take_area`, `return_area` |
| Taking or returning an area changes no other area's likelihood in the plan. In the log it changes only the outside's figures, and not the chance that the searching so far had. | `taking_costs_no_area`, `returning_costs_no_area` |
| A new or an edited area gets the likelihood that was worked out for its dialog, and so does the outside, with the box ticked or not. An area that's allowed is saved unless those figures no longer hold. An edit goes only to the area with the letter and the name that it was made for. | `forecast`, `save_as_shown` |
| A new size, speed, width, walk or team size leaves the likelihoods as they were. | `Exercise.change_area`, `set_resources` |
| Striking out a search removes just the line that was picked. The exercise is then as if that had never been recorded, whatever was changed in between. | `Exercise.strike_search`, `is_as_if_never_recorded` |
| A line can be corrected if it names its teams, keeps from 1 to 320 hours, and each team whose hours are raised has a day that fits today's teams and daylight. It's refused otherwise, or if the log's lines have been altered. Nothing that's saved changes but that line's hours. | `Exercise.correct_search`, `can_correct` |
| After a correction the exercise is as if the search had been recorded so, whatever was changed in between. Hours that could have been recorded, with those same changes after them, are never refused on the same day. | `is_as_if_recorded_so` |
| Each line of the log has its area's likelihood just before and after that search, by the first estimates as they are now. The newest agrees with the plan, and none shows a rise or an empty area. | `revisions`, `log_ends_at_the_plan`, `Revision` |
| The chance that the searching so far had agrees with the plan's outside chance by Bayes' rule, and is never 100%. | `chance_so_far` |
| Rounding for display never turns a possibility into 0% or 100%, or a fall into a rise. | `Chance.percent`, `rounding_keeps_order` |

Where the proofs stop:

- † With walks, that the planned hours fit each team's day is checked on every call, since the search for orders isn't proved. If that check ever failed, the page would stop and not show the plan. With no walks it's proved outright.
- With walks, they don't say that the plan is a good one, or that it holds the fixed hours. A plan with no hours in it would meet them.
- ‡ The likelihoods, the log's figures and the orders aren't saved, but worked out afresh. So a new first estimate, Remove, or an area that's added unticked can change every likelihood, in the log's old lines too. With walks, an edit, or taking or returning an area, may move any team.
- They begin after a dialog or a file has been read, and end before anything is drawn. Reading what's typed, passing it on for the right area or line of the log, and showing the right figure are only tested.
- "Best" is by the whole numbers. The logarithms that settle their ties use floating point, and are only tested.
- Writing a rounded percentage's digits is only tested, apart from 0.0%, <0.1%, >99.9% and 100.0%.
- They take an hour's chance of spotting as given. The formula that gets it from size, speed and width uses floating point, and is only tested.
- "Whatever was changed in between", and that only a correction passes an hour to another team, go by the kinds of change that are listed in striking.stet, which has to be kept in step with session.stet by hand. A change that was refused, such as a search that there were no hours for, stays unmade. For a correction, only changes that both the wrong and the right hours allow are covered.
- Most claims are about calls that return, so they don't rule out a panic. There's none in handing out the hours with no walks, in Bayes' rule, in adding up a plan's chance of a find, or in upgrading an older exercise.

These are only tested:

- The outside chance stays visible. It's in a bar that sticks to the top of the window, and dialogs, the menu and notices stay below that. In three sizes of window, page tests check what's on top of it as the page scrolls, and open every dialog, the menu and a pile of notices. A script compares its pixels in light and dark, and with text enlarged up to 200%, when scrolled and beside the menu and five of the dialogs. The bar's own text grows only as far as it has room. Another script prints the example and the largest exercise on four kinds of paper, and reads each sheet's heading from the PDF.
- That the pointer changes nothing on paper. A script prints with it on each kind of element, and compares the whole PDF.
- That the whole numbers stay close to Koopman's formula and Bayes' rule in floating point, on generated exercises.
- With walks: that no one team, or two, could do better, which is compared with trying all their orders on small exercises. Also that following orders moves nobody, the order of a team's areas, that no walk is planned without a search, and where fixed hours go.
- That with no walks the rota is filled from Team 1 on, and which teams did a search changes no area's planned hours. Which teams an older exercise's searches go to.
- When + stops, with or without walks, and that − and + move no row.
- That a press is answered in time on the longest day, and that its rota can be read on a phone and on paper.
- That every other dialog drops what was typed for an area that has gone, whether or not its tab has heard of that.
- When the page asks before replacing, and that it passes on the answer.
- When "Take it from the outside" starts ticked, and that the dialog passes on the tick and the figures that it showed.
- The rules of thumb's splits and what they lose to walks, and the hour-by-hour ranking.
- All that's drawn or written on the page, and saving, undo and files. Page tests read the figures back, and compare them with a separate calculation that tried every split. They run in Chromium alone.

These are checked at run time: a saved exercise is checked against the rules as it's loaded, and is refused if it breaks one. `Plan.find_with` checks that the split it's given has hours on each area's curve, and `rota` that its plan is for its exercise's teams and areas.

## The code

site/src/rules/ has no vars or views, and its best_split.stet, best_plan.stet, striking.stet, correcting.stet, outside.stet, team_totals.stet and any_teams.stet are only proofs. With no walks allocation.stet hands out the hours. With walks dispatch.stet makes the orders, by fixed_hours.stet and pair_search.stet. area_saving.stet works out what an area's dialog shows. older.stet reads what was saved before searches named their teams. site/src/session.stet holds the open exercise, and site/src/views/ draws it. Each file's tests and styles are beside it. proofs/ keeps the proofs that took a long search.

The page uses Stet's look, data table, dialogs, menus, tabs, toasts, shortcuts, uploads, icons and undo. The charts are hand-drawn SVG, since Stet has no part for them. The question before replacing is a dialog of its own, since Stet's `confirm` has only two answers. The data table isn't used for the rota, which is a picture of tiles, or for the log, which is a list in a fixed order with nothing to sort or filter.
