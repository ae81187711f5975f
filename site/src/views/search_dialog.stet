// Asks how long each team searched an area, and shows what that would do before it's recorded.
import ../rules/area { Area, Identity, Letter }
import ../rules/chance { Chance }
import ../rules/detection { Hours }
import ../rules/rota
import ../session
import ./hours_form { HoursForm, Report, Revision }

pub view SearchDialog(which: Identity, on.close) {
  var planned = rota.planned_in(which.letter, session.exercise, session.plan)
  var typed = hours_form.as_typed(@planned)

  live report = read_search(which.letter, @typed)

  fn submit() {
    session.catch_up()
    if @report is :ready(by_team) {
      session.mark_searched(which, by_team)
      on.close()
    }
  }

  assignment = session.plan.assignment_for(which.letter) else return
  place = assignment.area

  <HoursForm
    letter={which.letter}
    title="Nothing found in {place.details.name}"
    accept="Record the search"
    first={@planned}
    typed={edit @typed}
    report={@report}
    on.submit={submit()}
    on.close={on.close()}
  >
    view hint(team) {
      standing = session.exercise.team(team)
      <small>"{standing.hours_left} left"</small>
      if standing.walk_to(place) > 0 {
        <small class="walk">"{standing.walk_to(place)} h walk"</small>
      }
    }
    view preview() {
      if @report is :ready(by_team)
          and chances_after(which.letter, by_team) is some((revised, outside)) {
        <dl class="preview">
          if place.details.walk > 0 {
            <div>
              <dt>"Walking that's added"</dt>
              <dd>{session.plan.field.walking_to(place, by_team).with_noun("hour", "hours")}</dd>
            </div>
          }
          <div>
            <dt>"Chance of spotting a walker who was there"</dt>
            <dd>{assignment.spot_with(by_team.sum()).percent()}</dd>
          </div>
          <Revision label="Likelihood of this area" from={assignment.likelihood} to={revised}/>
          <Revision label="Outside every area" from={session.plan.outside} to={outside}/>
        </dl>
      }
    }
  </HoursForm>
}

fn read_search(letter: Letter, typed: [Text]) -> Report {
  place =
    session.plan.assignment_for(letter)?.area else return :wrong("That area has been removed.")
  hours_form.read_report(typed, (team, hours) => why_not(place, team, hours))
}

fn why_not(place: Area, team: Int, hours: Int) -> Text? {
  standing = session.exercise.team(team)
  if hours <= standing.most_hours_in(place) { return none }
  (left, walk) = (standing.hours_left.with_noun("hour", "hours"), standing.walk_to(place))
  needs = if walk > 0 and standing.hours_left > 0 { ", and needs {walk} to walk there" } else { "" }
  "Team {team + 1} has {left} left today{needs}."
}

// The area's likelihood and the outside's. A whole plan would be too slow to make at each key.
fn chances_after(letter: Letter, by_team: [Hours]) -> (Chance, Chance)? {
  var trial = copy session.exercise
  trial.mark_searched(letter, by_team) catch _ { return none }
  after = trial.beliefs()
  (after.in_area(try trial.position(letter)), after.outside_all())
}
