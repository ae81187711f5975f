# Where search hours help most

A calculator for tabletop mountain rescue exercises. It divides a day's team hours among search areas, to give the best chance of finding a missing walker. It runs in the browser, with no server, and is for exercises and not for real searches. It's written in Stet, whose pages are experimental.

    stet run --watch    # serves it at http://127.0.0.1:8080
    stet test           # its page tests need Node 22.15 or later, and Chromium
    stet prove

## Using it

It opens on a made-up example, with six teams and four hours of daylight.

1. Give each area its size, a first estimate of its likelihood, the walking speed and the sweep width, and set the teams and the daylight.
2. Read the plan. The curves show each area's diminishing returns, and **Hour by hour** shows the order in which the hours were handed out.
3. Overrule the plan with − and +, and see what that costs.
4. When a team comes back with nothing, press **No find**. The hours are spent, every likelihood is revised, and the rest of the day is planned again. **Start day 2** brings fresh hours.

The exercise is saved in the browser. Every change can be undone until the page is reloaded, and the **Exercise** menu saves and opens files.

## The model, and what the brief left open

A team sweeps searchers × speed × width in an hour, and spots a walker who is there with a chance of 1 − e^(−swept ÷ size). That's Koopman's formula for a random search. The walker stays put, and time to move between areas isn't counted.

- First estimates are whole numbers from 1 to 100, and the outside has one too. If they don't add up to 100, they're scaled, and the page says so.
- Searches are recorded one area at a time. An area's likelihood can rise again when *another* area is searched.
- A search keeps the size, speed, width and team size that it was recorded with. To correct it, strike it out and record it again. An area can't be removed while it has searches.
- Hours that the leader has fixed count down as they're spent, and are released at the end of the day. If they no longer fit, the earlier areas are served first.
- A tie for an hour goes to the earlier area.
- There can be up to 12 areas, 20 teams of 12, 16 hours of daylight and 99 days.

## The rules that it keeps

These are proved for every exercise, in [site/src/rules/](site/src/rules/). The arithmetic is in whole numbers, with an hour's chance of spotting in billionths.

| Rule | Where |
|-|-|
| Assigned hours are whole, and with those already spent today they never exceed teams × daylight. | `Plan.new`, `Exercise` |
| All the hours that are left are assigned, as long as some area's hours aren't fixed. | `Plan.new` |
| No other split of those hours has a better chance of a find, among the splits that give the fixed areas the same. | `no_split_is_better`, `bids_for` |
| An unsuccessful search never raises that area's likelihood, and never lowers another's or the outside's. It leaves the area just the part that the search could have missed. | `Exercise.mark_searched` |
| No area's likelihood is ever 0 or 1, and the outside's is never 0. | `Beliefs.in_area`, `Beliefs.outside_all` |
| Rounding for display never turns a possibility into 0% or 100%. | `Chance.reading` |

These are only tested:

- The outside chance stays visible. It's in a bar that sticks to the top of the window, and dialogs open below that.
- The formula that turns size, speed and width into an hour's chance of spotting, which uses floating point, and that the whole numbers stay close to it.
- Adding up the chance of a find, the teams' rota, the log and the rules of thumb.
- All that's drawn or written on the page, and saving, undo and files. Page tests read the figures back, and compare them with a separate calculation that tried every split. They run in Chromium alone.

A saved exercise is checked against the rules as it's loaded, and is refused if it breaks one.

## The code

site/src/rules/ has no vars or views. site/src/session.stet holds the open exercise, and site/src/views/ draws it. Each file's tests and styles are beside it.

The page uses Stet's look, data table, dialogs, menus, tabs, toasts, shortcuts, uploads, icons and undo. The charts are hand-drawn SVG, since Stet has no part for them. The data table isn't used for the rota, which is a picture of tiles, or for the log, which is a list in a fixed order with nothing to sort or filter.
