// The searches that found nothing, newest first.
import icons { Icon }
import widgets/dialog
import ../rules/area { Walk }
import ../rules/beliefs { Search }
import ../rules/history { Revision }
import ../rules/picked_line { PickedLine }
import ../rules/walking
import ../session
import ./badge { Badge }
import ./dialogs

pub view SearchLog() {
  live revisions = history.revisions(session.exercise)
  live walks = walking.walks_in(session.exercise.searches)

  <section class="panel" id="log" tabindex="-1">
    <header><h2>"Searched so far"</h2></header>
    if @revisions.is_empty() {
      <p class="note">
        "Nothing has been searched yet. Each search that finds nothing will be listed here, "
        "with what it did to the likelihoods."
      </p>
    } else {
      <p id="so-far">
        "By the first estimates, the searching so far had a "
        <b>{history.chance_so_far(session.exercise).percent()}</b>
        " chance of a find."
      </p>
      <ol reversed>
        for at, revision in reverse @revisions key at {
          <Entry at={at} revision={revision} walks={@walks[at]}/>
        }
      </ol>
    }
    if is_outside_likeliest() {
      <p class="alert warning" role="status">
        "The walker is now more likely to be outside every area than inside them. "
        "It may be time to add an area."
      </p>
    }
  </section>
}

fn is_outside_likeliest() -> Bool {
  not session.exercise.searches.is_empty()
    and 2 * session.plan.outside.part > session.plan.outside.whole
}

fn pick(at: Size) -> PickedLine { PickedLine { at, seen: session.exercise.searches } }

action strike(at: Size, name: Text) {
  skip if running

  line = pick(at)
  is_sure = await dialog.confirm(
    "Strike out this search of {name}?",
    detail: "The likelihoods and the hours will be as if it had never been recorded.",
    accept: "Strike out",
    is_destructive: true,
  )
  if is_sure { session.strike_search(line) }
}

fn teams_of(search: Search, walks: [Walk]) -> Text {
  var parts = List<Text>()
  for team, hours in search.by_team {
    walk = if walks[team] > 0 { " after {walks[team]} h walking" } else { "" }
    if hours > 0 { parts.push("Team {team + 1}: {hours} h{walk}") }
  }

  parts.join(", ")
}

view Entry(at: Size, revision: Revision, walks: [Walk]) {
  (search, name) = (revision.search, revision.area.details.name)
  walked = walks.sum(walk => Int(walk))

  <li>
    <Badge letter={search.letter}/>
    <div class="what">
      <strong>{name}</strong>
      <small>
        "Day {search.day}, {search.hours.with_noun("team hour", "team hours")}"
        if walked > 0 { " of searching and {walked} of walking" }
      </small>
      if not search.by_team.is_empty() { <span class="who">{teams_of(search, walks)}</span> }
    </div>
    <div class="effect">
      <span>"{revision.before.percent()} → " <b>{revision.after.percent()}</b></span>
      <small>"outside {revision.outside.percent()}"</small>
    </div>
    <div class="actions">
      <button
        class="small ghost icon"
        aria-label="Correct {search.hours} h in {name} on day {search.day}"
        disabled={search.by_team.is_empty()}
        on.click={dialogs.open(:correct(revision.area.identity(), pick(at)))}
      >
        <Icon name={icons.pencil}/>
      </button>
      <button
        class="small ghost icon"
        aria-label="Strike out {search.hours} h in {name} on day {search.day}"
        on.click={strike(at, name)}
      >
        <Icon name={icons.x}/>
      </button>
    </div>
  </li>
}
