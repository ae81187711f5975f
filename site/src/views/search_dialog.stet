// Asks how long each team searched an area, and shows what that would do before it's recorded.
import ../rules/area { Area, Identity, Letter }
import ../rules/detection { Hours }
import ../rules/forecast { Forecast }
import ../rules/rota
import ../session
import ./hours_form { HoursForm }
import ./trial { Checked, ForecastRows, try_out }

pub view SearchDialog(which: Identity, on.close) {
  var planned = rota.planned_in(which.letter, session.exercise, session.plan)
  var typed = hours_form.as_typed(@planned)

  live hours = read_search(which.letter, @typed)
  live trial: Checked<Forecast> = match @hours {
    :ready(by_team) =>
      try_out(_ => :mark_searched(which.letter, by_team), refusal => session.explain(refusal))
    :wrong(why) => :wrong(why)
  }

  fn submit() {
    session.catch_up()
    if @hours is :ready(by_team) {
      session.mark_searched(which, by_team)
      on.close()
    }
  }

  assignment = session.plan.assignment_for(which.letter) else return
  area = assignment.area

  <HoursForm
    letter={which.letter}
    title="Nothing found in {area.details.name}"
    accept="Record the search"
    first={@planned}
    typed={edit @typed}
    trial={@trial}
    on.submit={submit()}
    on.close={on.close()}
  >
    view hint(team) {
      standing = session.exercise.team(team)
      <small>"{standing.hours_left} left"</small>
      if standing.walk_to(area) > 0 {
        <small class="walk">"{standing.walk_to(area)} h walk"</small>
      }
    }
    view preview() {
      if @hours is :ready(by_team) and @trial is :ready(forecast) {
        <dl class="preview">
          if area.details.walk > 0 {
            <div>
              <dt>"Walking that's added"</dt>
              <dd>{session.plan.field.walking_to(area, by_team).with_noun("hour", "hours")}</dd>
            </div>
          }
          <div>
            <dt>"Chance of spotting a walker who was there"</dt>
            <dd>{assignment.spot_with(by_team.sum()).percent()}</dd>
          </div>
          <ForecastRows
            forecast={forecast}
            label="Likelihood of this area"
            before={assignment.likelihood}
          />
        </dl>
      }
    }
  </HoursForm>
}

fn read_search(letter: Letter, typed: [Text]) -> Checked<List<Hours>> {
  area = session.plan.assignment_for(letter)?.area else return :wrong("That area has been removed.")
  hours_form.read_hours(typed, (team, hours) => why_not(area, team, hours))
}

fn why_not(area: Area, team: Int, hours: Int) -> Text? {
  standing = session.exercise.team(team)
  if hours <= standing.most_hours_in(area) { return none }
  (left, walk) = (standing.hours_left.with_noun("hour", "hours"), standing.walk_to(area))
  needs = if walk > 0 and standing.hours_left > 0 { ", and needs {walk} to walk there" } else { "" }
  "Team {team + 1} has {left} left today{needs}."
}
