// Asks for each team's hours in a line of the log again, and shows what that would do.
import ../rules/area { Identity }
import ../rules/beliefs { Search }
import ../rules/chance { Chance }
import ../rules/changes
import ../rules/detection { Hours, max_hours }
import ../rules/picked_line { PickedLine }
import ../session
import ./hours_form { HoursForm, Report, Revision }

type Trial = corrected(likelihood: Chance, outside: Chance) | refused(why: Text)

pub view CorrectionDialog(which: Identity, line: PickedLine, on.close) {
  var typed = hours_form.as_typed(line.search().by_team)

  live hours = hours_form.read_report(@typed, (team, hours) => if hours > max_hours {
    some(too_long(line.search(), team))
  } else {
    none
  })

  live trial = if @hours is :ready(by_team) { some(try_out(line, by_team)) } else { none }
  live report = if @trial is some(:refused(why)) { Report.wrong(why) } else { @hours }

  fn submit() {
    session.catch_up()
    if @report is :ready(by_team) {
      session.correct_search(which, line, by_team)
      on.close()
    }
  }

  search = line.search()
  assignment = session.plan.assignment_for(search.letter) else return

  <HoursForm
    letter={search.letter}
    title="Correct day {search.day}'s search of {which.name}"
    accept="Save the correction"
    first={search.by_team}
    typed={edit @typed}
    report={@report}
    on.submit={submit()}
    on.close={on.close()}
  >
    view hint(team) {
      if search.hours_by(team) > 0 { <small>"was {search.hours_by(team)}"</small> }
    }
    view preview() {
      if @trial is some(:corrected(likelihood, outside)) {
        <dl class="preview">
          <Revision
            label="Its likelihood in the plan"
            from={assignment.likelihood}
            to={likelihood}
          />
          <Revision label="Outside every area" from={session.plan.outside} to={outside}/>
        </dl>
      }
    }
  </HoursForm>
}

// A whole plan would be too slow to make at each key.
fn try_out(line: PickedLine, by_team: [Hours]) -> Trial {
  var trial = copy session.exercise
  changes.apply(edit trial, line.correcting(session.exercise, by_team)) catch refusal {
    if refusal is :day_too_long(team) { return :refused(too_long(line.search(), team)) }
    return :refused(session.explain(refusal))
  }

  position = trial.position(line.search().letter) else panic("a search is always of an area")
  after = trial.beliefs()
  :corrected(after.in_area(position), after.outside_all())
}

fn too_long(search: Search, team: Int) -> Text {
  (name, today) = ("Team {team + 1}", session.exercise.resources)
  if team >= today.teams {
    return "There's no {name} today, so its hours can't be raised."
  }

  daylight = today.daylight.with_noun("hour", "hours")
  "{name}'s searches and walks on day {search.day} wouldn't fit in today's {daylight} of daylight."
}
