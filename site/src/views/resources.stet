// Who is available today, and for how long.
import ../rules/area { max_team_size }
import ../rules/resources { Resources, max_daylight, max_teams }
import ../session
import ./stepper { Stepper }

pub view ResourceControls() {
  now = session.exercise.resources
  spent = List.filled_by(now.teams, team => session.exercise.hours_spent_by(team))

  // Neither teams nor daylight can shrink past a tick.
  <div class="resources">
    <div>
      <Stepper
        noun="teams"
        number={now.teams}
        low={(spent.find_last_where(hours => hours > 0) else 0) + 1}
        high={max_teams}
        on.change={session.set_resources(Resources { ..now, teams: value })}
      />
      if now.teams == 1 { "team" } else { "teams" }
    </div>
    <div>
      <Stepper
        noun="hours of daylight"
        number={now.daylight}
        low={max(1, spent.max() else 0)}
        high={max_daylight}
        on.change={session.set_resources(Resources { ..now, daylight: value })}
      />
      if now.daylight == 1 { "hour of daylight" } else { "hours of daylight" }
    </div>
    <div>
      <Stepper
        noun="searchers in a team"
        number={now.searchers}
        low={1}
        high={max_team_size}
        on.change={session.set_resources(Resources { ..now, searchers: value })}
      />
      if now.searchers == 1 { "searcher in a team" } else { "searchers in a team" }
    </div>
  </div>
}
