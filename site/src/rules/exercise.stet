// One exercise: who is available, where they might look, and where they've looked so far.
// This file has what's saved and the rules that it always keeps, and its parts have the changes.
import json { Json }
import ./area { Area, Details, Estimate, Identity, Letter, max_areas }
import ./beliefs { Beliefs, Day, Search, is_fair_revision }
import ./detection { Hours, max_hours, unfound }
import ./hours_used { fixed_hours_after, hours_on, team_hours_on }
import ./older { ExerciseV1 }
import ./orders { Field, Team }
import ./proofs/team_totals
import ./refusal { Refusal }
import ./resources { Resources, max_teams }
import ./walking { Trail }

part exercise/areas, exercise/fixing, exercise/log, exercise/today

pub type Exercise {
  pub readonly resources: Resources,
  pub readonly areas: List<Area>,
  pub readonly outside: Estimate,
  pub readonly searches: List<Search>,
  pub readonly day: Day,
} where areas.size <= max_areas
  // Today's searches never take more hours than today has.
  claim hours_on(@day, @searches) <= @resources.team_hours()
  // Each of those hours is some team's, and no team has walked and searched for longer than there's
  // daylight.
  claim every search in @searches {
    search.by_team.size <= max_teams and (search.day != @day or not search.by_team.is_empty())
  }
  claim every team in 0..max_teams {
    team_hours_on(@day, team, @searches) + Trail(@day, team, @searches).walked
      <= @resources.hours_for(team)
  }
  claim every search in @searches { search.day <= @day }
  // Today's searches have their areas' whole walks.
  // allow(slow-guard): there are at most twelve areas.
  claim every search in @searches {
    every area in @areas {
      if search.day == @day and search.letter == area.letter { search.walk == area.details.walk }
    }
  }
  // Every search is of exactly one area.
  // allow(slow-guard): there are at most twelve areas.
  claim every search in @searches { @areas.any(area => area.letter == search.letter) }
  // allow(slow-guard): there are at most twelve areas.
  claim every later in 0..@areas.size {
    every earlier in 0..later { @areas[earlier].letter != @areas[later].letter }
  }

pub Exercise is Json {
  is_saved = true
  version = 2

  fn upgrade(take old: ExerciseV1) -> Exercise {
    claim never panics
    claim result.resources == old.resources and result.day == old.day
    claim result.areas == old.areas and result.outside == old.outside
    claim result.searches == old.searches_with_teams()

    Exercise {
      resources: old.resources,
      areas: old.areas,
      outside: old.outside,
      searches: old.searches_with_teams(),
      day: old.day,
    }
  }
}

pub fn Exercise.blank() -> Exercise {
  Exercise { resources: Resources {}, areas: [], outside: 10, searches: [], day: 1 }
}

pub fn Exercise.beliefs(self) -> Beliefs { Beliefs(@areas, @outside, @searches) }

pub fn Exercise.first_beliefs(self) -> Beliefs { Beliefs(@areas, @outside, []) }

pub fn Exercise.estimate_total(self) -> Int { @areas.sum(area => area.details.estimate) + @outside }

pub fn Exercise.position(self, letter: Letter) -> Size? {
  @areas.find_where(area => area.letter == letter)
}

pub fn Exercise.has_area(self, which: Identity) -> Bool {
  claim result == (@position(which.letter) is some(at) and @areas[at].details.name == which.name)

  @areas.any(area => area.identity() == which)
}

// It's refused if that area has gone, even if another now has its letter.
pub fn Exercise.letter_of(self, which: Identity) -> Letter {
  if not @has_area(which) { fail Refusal.no_such_area }
  which.letter
}

pub fn Exercise.was_searched(self, letter: Letter) -> Bool {
  @searches.any(search => search.letter == letter)
}

pub fn Exercise.was_searched_today(self, letter: Letter) -> Bool {
  @searches.any(search => search.letter == letter and search.day == @day)
}

// Keeps the teams and the areas, and forgets the searches.
pub fn Exercise.restart(edit self) {
  @searches.clear()
  @day = 1
  @release_hours()
}
