# Where search hours help most

This page is a calculator for tabletop mountain rescue exercises. A walker is missing, and the leader has a few teams and a few hours of daylight. The page divides those team hours among the search areas, to give the best chance of a find, and plans again after each search that finds nothing. It runs in the browser, and is for exercises and not for real searches.

## Run an exercise

The page is written in Stet, whose pages are experimental. With Stet and Node 22.15 or later installed, run this in the project's folder, and open http://127.0.0.1:8080.

    stet run --watch

A first visit opens a made-up example, with six teams and four hours of daylight. **Load the example**, in the **Exercise** menu, brings it back.

1. **Read the first plan.** The bar at the top has 24 of 24 hours left, a 66.2% chance of a find, and a 10.0% chance that the walker is outside every area.

   | Area | Likelihood | Team hours | Find |
   |-|-|-|-|
   | A Larch forest | 32.0% | 11 | 24.6% |
   | B Summit trail | 22.0% | 4 | 20.0% |
   | C Stream gully | 16.0% | 5 | 11.8% |
   | D High pasture | 12.0% | 4 | 9.8% |
   | E Boulder field | 8.0% | 0 | 0.0% |

2. **Send out the teams.** A team's *orders* are the areas that it's to search in the rest of its day, and the hours in each. **Who goes where** shows them in the *rota*, which has a row for each team and a tile for each hour. From Team 1 on, the rows read AAAA, AAAA, AAAB, BBBC, CCCC and DDDD.

3. **Report a search that found nothing.** Press **No find** in Larch forest's row. The dialog opens with the hours that the rota plans there, which are 4, 4 and 3 for Teams 1 to 3. It says that they had a 76.9% chance of spotting a walker who was there. Press **Record the search**. Those 11 tiles each get a *tick*, which marks an hour that has been spent.

4. **Read the next plan.** The bar has 13 of 24 hours left, a 55.1% chance of a find, and 13.3% outside. The forest's likelihood has fallen and the others have risen. Their hours stand, since the first plan allowed for this search.

   | Area | Likelihood | Team hours | Find |
   |-|-|-|-|
   | A Larch forest | 9.8% | 0 | 0.0% |
   | B Summit trail | 29.2% | 4 | 26.5% |
   | C Stream gully | 21.2% | 5 | 15.6% |
   | D High pasture | 15.9% | 4 | 13.0% |
   | E Boulder field | 10.6% | 0 | 0.0% |

5. **Go on to the next day.** Press **Start day 2**, which keeps the likelihoods and brings 24 fresh hours. The areas now get 5, 5, 8, 6 and 0 of them, for a 65.8% chance of a find.

For an exercise of your own, choose **New, with no areas**, and set the teams and the daylight. Press **Add area**, and give each area its size, a first estimate of its likelihood, the walking speed, the sweep width and the walk to get there.

- The curves show each area's diminishing returns, which the pointer or the arrow keys read off. **Hour by hour** ranks the hours by what they add. Both count searching only.
- Press − or + to overrule the plan, and see what that costs. The area then has *fixed hours*, which the page keeps to while it plans the others around them.
- If a report was wrong, press the pencil on its line of the log to correct it, or × to strike it out.
- When the outside chance has grown, add an area and take it from the outside.

## What is proved, and what is only tested

A rule that's proved holds for every exercise, and one that's only tested has held for those that were tried. The brief, SPEC.md, has three rules.

1. **Assigned team hours are whole, and never exceed those available.** This is proved, for each team and for all of them together, counting walking and searching, both spent and planned (`Exercise`, `Plan.new`, `rota`). With no walks it's proved outright. With walks the search for orders isn't proved, so the rule is checked on every call, and the page would stop before it showed a plan that broke it.

2. **An unsuccessful search never raises that area's likelihood, or treats it as certainly empty.** This is proved. The area keeps just the part that the search could have missed, and no other area's likelihood falls, nor the outside's (`Exercise.mark_searched`). No area's likelihood is ever 0 or 1 (`Beliefs.in_area`). Rounding for display never turns a possibility into 0% or 100%, or a fall into a rise (`Chance.percent`, `rounding_keeps_order`).

3. **The chance that the walker is outside every area always stays visible.** It's proved that this chance is never 0, and that it and the likelihoods make 100% before they're rounded (`Beliefs.outside_all`, `Plan`). That it's visible is only tested. It's in a bar that sticks to the top of the window, above the dialogs, the menu and the notices, and it heads every printed sheet, with the day. The tests look at it in three sizes of window, in light and dark, with text enlarged up to 200%, and on four kinds of paper.

Of [the other rules](#the-other-rules), those that are proved say so and name their claims, and the rest are only tested. The proofs stop at these points:

- They begin after a dialog or a file has been read, and end before anything is drawn. So these are only tested: reading what's typed, passing it on for the right area or line, all that's drawn or written on the page, saving, Undo and files. That includes a rounded percentage's digits, apart from 0.0%, <0.1%, >99.9% and 100.0%.
- They're about whole numbers. An hour's chance of spotting is in billionths, each point of a first estimate is 10 million units, and a chance of a find that would round down to nothing counts as one unit. Working out an hour's chance of spotting takes floating point, and is only tested, as is that the whole numbers stay close to the formulas.
- With walks, they don't say that the plan is a good one, or that it holds the fixed hours. A plan with no hours in it would meet them.
- Most are about calls that return, so they don't rule out a panic. There's none in handing out the hours with no walks, in Bayes' rule, in adding up a plan's chance of a find, or in upgrading an older exercise.

Three things are checked as the page runs. A saved exercise is refused if it breaks a rule, `Plan.find_with` checks that its split has hours on each area's curve, and `rota` checks that its plan is for its exercise's teams and areas.

The page tests run in Chromium alone. They read the figures back, and compare them with a separate calculation that tried every split. One of them follows the example above.

    stet prove            # proves the claims
    stet test             # runs the tests, and needs Chromium
    stet test --scripts   # also checks the built page's pixels, printed sheets and speed

## The other rules

### Likelihoods and the plan

A team sweeps searchers × speed × width in an hour, and spots a walker who is there with a chance of 1 − e^(−swept ÷ size). That's Koopman's formula for a random search. The walker stays put. First estimates are whole numbers from 1 to 100, and the outside has one too.

These are proved:

- Each point on an area's curve is the chance that the walker is there and that those hours would spot them (`each_curve_is_its_areas`).
- Any hours at all have some chance of a find. Their chance of spotting a walker who is there doesn't depend on earlier searches (`Assignment.find_with`, `gain`, `spot_with`).
- An area's planned hours are just what the teams' orders come to, and each row of the rota plans just its team's orders. The chance of a find is the sum of the areas' chances at those hours, to within a unit for each area, and leaves room for the outside chance (`Plan`, `rota`, `find_is_the_sum`).
- With no walks, all the hours that are left are handed out by those same curves, unless every area's hours are fixed. No split beats what the page calls the best, and none that keeps the same fixed hours beats the plan (`Plan.new`, `no_split_beats_the_best`, `no_split_beats_the_plan`).

These are only tested:

- First estimates that don't add up to 100 are scaled, and the page says so.
- Hours that tie in whole numbers are told apart by logarithms, and a tie there goes to the earlier area.
- With no walks, the hours fill the rota from Team 1 on, in the areas' order, and which teams did a search changes no area's planned hours.
- The rules of thumb are dealt out in that same order, and each arrival loses its first tiles to the walk, even on a team's return to the area that it was in. Their splits are only tested, and so is the hour-by-hour ranking.

### Searches and the log

Searches are recorded one area at a time, and name their teams. An area's likelihood can rise again when another area is searched. These are proved:

- A search is recorded if it has at least an hour and each team has time for its part and its walk there, and is refused otherwise. It spends just those hours (`Exercise.mark_searched`).
- A team's row in the rota begins with just its own ticks, in the order recorded, whatever the plan is (`rota`, `ticks`).
- Teams and daylight can be changed unless one of today's ticks would no longer fit (`Exercise.set_resources`).
- A search keeps the size, speed, width, team size and walk that it was recorded with, so new ones change no likelihood (`Exercise.change_area`, `set_resources`).
- The likelihoods and the fixed hours that are left are the same whichever teams did a search. With no walks, so is the number of hours left (`teams_change_no_figure`).
- Each line of the log has its area's likelihood just before and after that search, by the first estimates as they are now, and never shows a rise or an empty area. The newest agrees with the plan (`revisions`, `log_ends_at_the_plan`).
- The chance that the searching so far had agrees with the plan's outside chance by Bayes' rule, and is never 100% (`chance_so_far`).

### Striking out and correcting

These are proved:

- Striking out removes just the line that was picked. The exercise is then as if that search had never been recorded, whatever was changed in between (`Exercise.strike_search`, `is_as_if_never_recorded`).
- A correction changes just its line's hours for each team. The exercise is then as if the search had been recorded so, whatever was changed in between. Hours that could have been recorded, with those same changes after them, are never refused on the same day (`Exercise.correct_search`, `is_as_if_recorded_so`).
- A line can be corrected if it names its teams, keeps from 1 to 320 hours, and each team whose hours are raised still has a day that fits, with its other searches and walks. An earlier day's teams and daylight aren't kept, so that goes by today's, and hours can always be lowered (`can_correct`).
- Both are refused if another tab has altered the log's lines since the line was picked, though it may record more searches (`PickedLine`).
- Only a correction can pass a recorded hour of searching to another team, and only in the line that it names (`apply`).

"Whatever was changed in between" covers every edit that the page makes, short of Undo or replacing the exercise. A change that was refused stays unmade, and for a correction it covers only changes that both the wrong and the right hours allow.

So striking out a search passes its walk to the team's next one, if that's in the same area. It also gives back the fixed hours that it used, unless that area's hours have been fixed again or released since.

### Fixed hours

Fixed hours are hours of searching. It's proved that they count down with the area's later searches and end with the day, and that with no walks an area gets just its fixed hours if they all fit (`Exercise.fix_hours`, `mark_searched`, `start_next_day`, `Plan.new`).

These are only tested:

- Fixed hours are fitted in first. If they don't all fit, each area in turn gets as many as the page can fit in without taking any from an earlier one, and each row says how many it's missing.
- An area's + stops when another hour wouldn't fit beside the other areas' fixed hours.
- In a sorted table, − and + move no row. The rows are sorted again when a heading is pressed, or anything else changes the plan.

### Areas and the outside

The dialog for a new area has a box, **Take it from the outside**. With the box checked, the area's first estimate is subtracted from the outside's. Without it, the area joins the first estimates, so every place gives up the same share. **Return to the outside** removes an area and adds its first estimate to the outside's.

These are proved:

- An edit to the teams, an area or an estimate stores its new figures, and changes nothing else that's saved. So editing an area's estimate takes nothing from the outside's, even if the area came from there (`Exercise.set_resources`, `add_area`, `change_area`, `remove_area`, `set_estimate`, `set_outside`).
- An area can be removed unless it has been searched. It can be returned unless it has been searched, or the outside's first estimate would pass 100. It can be taken unless there are 12 areas, or that estimate would fall below 1, since the outside can never be ruled out (`Exercise.remove_area`, `return_area`, `take_area`).
- Taking or returning moves the area's first estimate from or to the outside's, and changes nothing else that's saved. It changes no other area's likelihood, and in the log it changes only the outside's figures, and not the chance that the searching so far had (`taking_costs_no_area`, `returning_costs_no_area`).
- A new or an edited area gets the likelihood that was worked out for its dialog, and so does the outside. An area that's allowed is saved, unless another tab has just changed those figures. An edit goes only to the area with the letter and the name that it was made for (`Forecast.new`, `Saving.as_change`, `change_as_shown`).

These are only tested:

- The box starts checked if the exercise has any search.
- The dialog shows the area's likelihood in the plan, and the outside chance before and after. If saving is refused because they have just changed, it shows the new ones.
- A dialog says why an area can't be taken or returned, or a line corrected, and how much of the outside there is to take.
- Taking or returning gives just what entering those first estimates by hand would. What's returned is the area's saved estimate, whatever has been typed over it.
- A size or a speed can have a decimal comma.

The likelihoods and the log's figures aren't saved, but worked out afresh. So a new first estimate, Remove, or an area that isn't taken from the outside can change every likelihood, in the log's old lines too.

### Walks

Each area has a walk of 0 to 8 whole hours, which is the same from base or from any other area. Teams start each day at base, and then are where their last search of today was. A team walks whenever it goes to an area that it isn't in, which uses its hours and finds nobody.

These are proved:

- No team searches an area, planned or recorded, without its whole walk there (`rota`).
- Walking never changes a likelihood (`walks_change_no_likelihood`).
- Each line of the log has the walk of just the teams that weren't there yet that day (`walks_in`).
- An area's walk can be changed unless it has been searched today (`Exercise.change_area`).

These are only tested:

- No one team could raise the chance of a find by other orders that leave the fixed hours as they are, and with up to 8 teams no two could. The tests try all their orders on small exercises.
- A team takes the area that it's in first, and then its others in the areas' order. Before a day's first report, teams take their first areas in order. No walk is planned without a search after it.
- Reporting the next hours of a team's orders changes nobody's remaining orders. After any other report the plan starts from the orders that the teams had, and changes them to fit the hours left, to fit in fixed hours or to find more.
- Orders aren't saved. They're made for the day's start and carried through today's reports, so a reload gives the same ones. A change to the areas, the estimates, the teams or the fixed hours makes them all again, and may move any team.
- An area is out of reach if no team has time for its walk and an hour's search. Its row says so, and its "No find" is off.

### Saving, replacing and printing

It's proved that replacing the exercise or starting again loses no search, and no area but the untouched example's, unless the leader agreed to give up the exercise as it then stood (`replace_whole`).

These are only tested:

- The exercise is saved in the browser, and the **Exercise** menu saves and opens files.
- The last 1,000 changes can be undone, until the page is reloaded or another tab makes one. A correction is one change, and so is taking or returning an area.
- New, Load the example and Open a file ask first, unless the exercise is the untouched example, the untouched blank one, or the same as its replacement. Start again asks if there's a search to clear. If another tab changes the exercise just as the question is answered, the question stays, with the new figures.
- **Save to a file first** leaves the question open, since the page can't tell whether the download arrived.
- A dialog that has been typed in stays open at a click beside it, and the browser asks before the page is left.
- If two tabs edit the same field, the later save wins.
- An area is the same one for as long as it keeps both its letter and its name, even if another tab replaces the whole exercise. So one that another tab removes or renames has gone, and what was typed for it is dropped, even before this tab has heard of that. Its dialog closes with a notice, and **First estimates** loses just its row.
- Buttons, and any dialog that's open, are left off the paper. Where the pointer rests changes nothing there, so no area is faded and no hour is read off the curves.
- The longest day's rota can be read on a phone and on paper.

### Older saves

It's proved that an exercise from before searches named their teams keeps its searches as they were, and that today's are given to teams that had the hours (`Exercise.upgrade`, `searches_with_teams`). It's only tested that they go, oldest first, to the lowest-numbered teams with hours free, and stay there.

Such an exercise's earlier days name no team, so their lines can only be struck out. Striking out a search gives back no fixed hours if the version that recorded it didn't note them.

## Limits

- There can be up to 12 areas, 20 teams of 12, 16 hours of daylight and 99 days.
- **With walks the plan isn't always the best, and the page never calls it that.** It was compared with the true best on 7,300 random exercises, from 3 teams with 16 hours and 12 areas to 20 teams with 3 hours and 4 areas, half of them with reports made at random. It fell short in 89, by 1.1 points at the most. At the example's size that was 14 of 3,000, by 0.7 points at the most. The true best is too slow to work out for 20 teams, 16 hours and 12 areas. On four such days with 40 reports, the plan was within 0.8 points of a ceiling that no orders can pass.
- The walk home isn't counted, and nor is a walk with no search after it, as when a team turns back.
- With walks and several fixed areas, a very tight fit can be missed. Then + stops early, or a row says that an hour is missing which other orders would hold. A press of − led to that message twice in 30,000 random ones, and + never does. One fixed area by itself always gets all that fits.
- With 12 areas, 20 teams, 16 hours and 40 reports against orders, a press took 0.1 to 0.3 s on the machine that this was written on, and up to 1 s if every area was fixed at more than fits. A script tests that presses on such a day are answered in time.
- An area is taken from the outside in whole points of first estimate. After much searching one point can be a large likelihood, and an outside that's down to 1 has none to give, however likely it has become.
- The built page needs a web server for its files, and doesn't open from a folder.
- "Start day 2" doesn't ask, and can move under the pointer. Undo takes it back.
- If another tab saves the same area just before this one hears of it, this one's save can overwrite a different figure too.
- The bar's own text grows only as far as it has room. Pinch zoom is the reader's own magnifier, and may push the bar off the screen.
- A browser that's killed may lose its last saves.
- If the saved exercise can't be read, the warning offers to download it as it was stored. The warning goes at the next change, and the text is then only in the browser's storage, as `exercise.unread`.

## The code

Each file's tests and styles are beside it.

- site/src/rules/ has the arithmetic and its claims, with no vars or views. exercise.stet has what's saved, and its parts in exercise/ change it. changes.stet lists every kind of edit, and forecast.stet tries one before it's saved. With no walks allocation.stet hands out the hours, and with walks dispatch.stet makes the orders.
- site/src/rules/proofs/ has the files that are only proofs, which the page doesn't run. The folder proofs/ at the top is Stet's own, and keeps the proofs that took a long search.
- site/src/session.stet holds the open exercise, and site/src/views/ draws it.
- The page tests share site/src/helpers.tests, and site/src/rules/fixtures.tests has the exercises that tests start from. test/ has the scripts that drive the built page.

The page uses Stet's look, data table, dialogs, menus, tabs, toasts, shortcuts, uploads, icons and undo. The charts are hand-drawn SVG, since Stet has no part for them. The question before replacing is a dialog of its own, since Stet's `confirm` has only two answers. The data table isn't used for the rota, which is a picture of tiles, or for the log, which is a list in a fixed order with nothing to sort or filter.
