// Asks for each team's hours in a line of the log again, and shows what that would do.
import ../rules/area { Identity }
import ../rules/beliefs { Search }
import ../rules/detection { max_hours }
import ../rules/forecast { Forecast }
import ../rules/picked_line { PickedLine }
import ../rules/refusal { Refusal }
import ../session
import ./hours_form { HoursForm }
import ./trial { Checked, ForecastRows, try_out }

pub view CorrectionDialog(which: Identity, line: PickedLine, on.close) {
  var typed = hours_form.as_typed(line.search().by_team)

  live hours = hours_form.read_hours(@typed, (team, hours) => if hours > max_hours {
    some(too_long(line.search(), team))
  } else {
    none
  })

  live trial: Checked<Forecast> = match @hours {
    :ready(by_team) =>
      try_out(it => line.correcting(it, by_team), refusal => why_refused(line.search(), refusal))
    :wrong(why) => :wrong(why)
  }

  fn submit() {
    session.catch_up()
    if @hours is :ready(by_team) and @trial is :ready(_) {
      session.correct_search(which, line, by_team)
      on.close()
    }
  }

  search = line.search()
  assignment = session.plan.assignment_for(search.letter) else return

  <HoursForm
    letter={search.letter}
    title="Correct day {search.day}'s search of {which.name}"
    accept="Save the correction"
    first={search.by_team}
    typed={edit @typed}
    trial={@trial}
    on.submit={submit()}
    on.close={on.close()}
  >
    view hint(team) {
      if search.hours_by(team) > 0 { <small>"was {search.hours_by(team)}"</small> }
    }
    view preview() {
      if @trial is :ready(forecast) {
        <dl class="preview">
          <ForecastRows
            forecast={forecast}
            label="Its likelihood in the plan"
            before={assignment.likelihood}
          />
        </dl>
      }
    }
  </HoursForm>
}

fn why_refused(search: Search, refusal: Refusal) -> Text {
  if refusal is :day_too_long(team) { too_long(search, team) } else { session.explain(refusal) }
}

fn too_long(search: Search, team: Int) -> Text {
  (name, today) = ("Team {team + 1}", session.exercise.resources)
  if team >= today.teams {
    return "There's no {name} today, so its hours can't be raised."
  }

  daylight = today.daylight.with_noun("hour", "hours")
  "{name}'s searches and walks on day {search.day} wouldn't fit in today's {daylight} of daylight."
}
