// Exercises that were saved before a search named its teams.
import json { Json }
import ./area { Area, Estimate, max_areas }
import ./beliefs { Day, Search }
import ./detection { Hours }
import ./hours_used { hours_on, team_hours_on }
import ./orders { take_first }
import ./resources { Resources, max_teams }

// This is Exercise as it was then.
pub type ExerciseV1 {
  pub readonly resources: Resources,
  pub readonly areas: List<Area>,
  pub readonly outside: Estimate,
  pub readonly searches: List<Search>,
  pub readonly day: Day,
} where areas.size <= max_areas
  claim hours_on(@day, @searches) <= @resources.team_hours()
  claim every search in @searches { search.day <= @day }
  // There were no walks then.
  claim every search in @searches { search.walk == 0 }
  claim every area in @areas { area.details.walk == 0 }
  // allow(slow-guard): there are at most twelve areas.
  claim every search in @searches { @areas.any(area => area.letter == search.letter) }
  // allow(slow-guard): there are at most twelve areas.
  claim every later in 0..@areas.size {
    every earlier in 0..later { @areas[earlier].letter != @areas[later].letter }
  }

pub ExerciseV1 is Json

// Today's searches go, oldest first, to the lowest-numbered teams with hours free. How many teams
// there were on earlier days wasn't saved, so those name none.
pub fn ExerciseV1.searches_with_teams(self) -> List<Search> {
  claim never panics
  claim result.size == @searches.size and every at, search in result {
    search == Search { ..@searches[at], by_team: search.by_team }
      and search.by_team.size == if search.day == @day { @resources.teams } else { 0 }
  }

  claim hours_on(@day, result) == hours_on(@day, @searches)
  claim every team in 0..max_teams {
    team_hours_on(@day, team, result) <= @resources.hours_for(team)
  }

  var free: List<Hours> = List.filled(@resources.teams, @resources.daylight)
  var named = List<Search>()
  for done, search in @searches {
    invariant free.size == @resources.teams and named.size == done
    invariant hours_on(@day, named) == hours_on(@day, @searches[..done])
    invariant free.sum() + hours_on(@day, named) == @resources.team_hours()
    invariant every team in 0..max_teams {
      team_hours_on(@day, team, named) + (free.get(team) else 0) == @resources.hours_for(team)
    }

    by_team = if search.day == @day { take_first(edit free, search.hours) } else { [] }
    named.push(Search { ..search, by_team })
  }

  named
}
