// The proof that if each team's hours fit its day, then all of them together fit. Nothing here
// runs.
import ../beliefs { Day, Search }
import ../hours_used { hours_on, team_hours_on }
import ../resources { Resources, max_teams }

pub spec fn worked_by_first(count: Int, day: Day, searches: [Search]) -> Int {
  searches.sum(search => if search.day == day {
    search.by_team[..min(max(0, count), search.by_team.size)].sum()
  } else {
    0
  })
}

pub proof fn day_fits(day: Day, searches: [Search], resources: Resources) {
  require every search in searches {
    search.by_team.size <= max_teams and (search.day != day or not search.by_team.is_empty())
  }

  require every team in 0..max_teams {
    team_hours_on(day, team, searches) <= resources.hours_for(team)
  }

  claim hours_on(day, searches) <= resources.team_hours()

  first_teams_fit(max_teams, day, searches, resources)
}

proof fn first_teams_fit(count: Size, day: Day, searches: [Search], resources: Resources) {
  require every team in 0..count {
    team_hours_on(day, team, searches) <= resources.hours_for(team)
  }

  decreases count
  claim worked_by_first(count, day, searches) <= min(count, resources.teams) * resources.daylight

  if count > 0 {
    first_teams_fit(count - 1, day, searches, resources)
    one_more_team(count - 1, day, searches)
  }
}

pub proof fn one_more_team(team: Size, day: Day, searches: [Search]) {
  decreases searches.size
  claim worked_by_first(team + 1, day, searches)
    == worked_by_first(team, day, searches) + team_hours_on(day, team, searches)

  if searches.size > 0 { one_more_team(team, day, searches[..searches.size - 1]) }
}
