// Asks how long each team searched an area, and shows what that would do before it's recorded.
import ../rules/area { Area, Letter }
import ../rules/chance { Chance }
import ../rules/detection { Hours }
import ../rules/exercise { max_teams }
import ../rules/rota
import ../session
import ./badge { Badge }
import ./form_dialog { FormDialog }

type Report = ready(by_team: List<Hours>) | wrong(why: Text)

pub view SearchDialog(letter: Letter, on.close) {
  var planned = rota.planned_in(letter, session.exercise, session.plan)
  var typed = as_typed(@planned)

  live report = read_report(letter, @typed)

  // If another tab sends a team home, its field stays for as long as it has to be cleared.
  live teams = List
    .filled_by(max_teams, team => team)
    .filter(team => team < session.exercise.resources.teams or @typed[team] != "")
  live sent = @teams.filter(team => (@planned.get(team) else 0) > 0)
  live others = @teams.filter(team => not @sent.has(team))

  fn submit() {
    session.catch_up()
    if @report is :ready(by_team) {
      session.mark_searched(letter, by_team)
      on.close()
    }
  }

  assignment = session.plan.assignment_for(letter) else return
  place = assignment.area

  <FormDialog
    title_id="search-title"
    is_changed={@typed != as_typed(@planned)}
    on.close={on.close()}
  >
    <form on.submit={submit()}>
      <h2 id="search-title">
        <Badge letter={letter}/>
        "Nothing found in {place.details.name}"
      </h2>
      <div class="heading">
        <b>"Hours spent searching there"</b>
        <button type="button" class="small ghost" on.click={@typed = as_typed([])}>"Clear"</button>
      </div>
      // The teams that were sent there come first, so that the usual report needs no scrolling.
      if @sent.is_empty() {
        <TeamFields place={place} teams={@others} typed={edit @typed} takes_focus={true}/>
      } else {
        <TeamFields place={place} teams={@sent} typed={edit @typed} takes_focus={true}/>
        if not @others.is_empty() {
          <details>
            <summary>"Other teams"</summary>
            <TeamFields place={place} teams={@others} typed={edit @typed} takes_focus={false}/>
          </details>
        }
      }
      if @report is :ready(by_team) and chances_after(letter, by_team) is some((revised, outside)) {
        <dl class="preview">
          if place.details.walk > 0 {
            <div>
              <dt>"Walking that's added"</dt>
              <dd>{session.plan.field.walking_to(place, by_team).with_noun("hour", "hours")}</dd>
            </div>
          }
          <div>
            <dt>"Chance of spotting a walker who was there"</dt>
            <dd>{assignment.spot_with(by_team.sum()).percent()}</dd>
          </div>
          <Revision label="Likelihood of this area" from={assignment.likelihood} to={revised}/>
          <Revision label="Outside every area" from={session.plan.outside} to={outside}/>
        </dl>
      }
      <footer>
        if @report is :wrong(why) { <p class="alert warning" role="alert">{why}</p> }
        <button type="button" on.click={on.close()}>"Cancel"</button>
        <button class="primary" disabled={@report is :wrong(_)}>"Record the search"</button>
      </footer>
    </form>
  </FormDialog>
}

view TeamFields(place: Area, teams: [Int], edit typed: List<Text>, takes_focus: Bool) {
  <div class="teams">
    for team in teams {
      standing = session.exercise.team(team)
      <label>
        "Team {team + 1}"
        <input
          aria-label="Hours for Team {team + 1}"
          inputmode="numeric"
          autocomplete="off"
          placeholder="0"
          autofocus={takes_focus and team == teams.first()}
          value={edit @typed[team]}
        />
        <small>"{standing.hours_left} left"</small>
        if standing.walk_to(place) > 0 {
          <small class="walk">"{standing.walk_to(place)} h walk"</small>
        }
      </label>
    }
  </div>
}

view Revision(label: Str, from: Chance, to: Chance) {
  <div><dt>{label}</dt><dd>"{from.percent()} → {to.percent()}"</dd></div>
}

// There's a text for every team that there could be, which is empty for no hours.
fn as_typed(by_team: [Hours]) -> List<Text> {
  List.filled_by(max_teams, team => match by_team.get(team) {
    none | some(0) => ""
    some(hours) => "{hours}"
  })
}

fn read_report(letter: Letter, typed: [Text]) -> Report {
  place =
    session.plan.assignment_for(letter)?.area else return :wrong("That area has been removed.")
  var by_team = List<Hours>()
  for team, text in typed {
    (name, standing) = ("Team {team + 1}", session.exercise.team(team))
    hours = (if text.is_blank() { 0 } else { text.trim().parse_digits(10) })
      else return :wrong("Give {name} a whole number of hours, or none.")
    if hours > standing.most_hours_in(place) {
      (left, walk) = (standing.hours_left.with_noun("hour", "hours"), standing.walk_to(place))
      needs = if walk > 0 and standing.hours_left > 0 {
        ", and needs {walk} to walk there"
      } else {
        ""
      }

      return :wrong("{name} has {left} left today{needs}.")
    }

    by_team.push(hours)
  }

  last = by_team.find_last_where(hours => hours > 0)
    else return :wrong("Give at least one team an hour.")
  :ready(by_team[..=last])
}

// The area's likelihood and the outside's. A whole plan would be too slow to make at each key.
fn chances_after(letter: Letter, by_team: [Hours]) -> (Chance, Chance)? {
  var trial = copy session.exercise
  trial.mark_searched(letter, by_team) catch _ { return none }
  after = trial.beliefs()
  (after.in_area(try trial.position(letter)), after.outside_all())
}
