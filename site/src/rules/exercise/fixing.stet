// The hours that the leader fixes, to overrule the plan.
part of exercise

pub fn Exercise.fixed_hours_left(self, at: Size) -> Hours? {
  require at < @areas.size

  fixed_hours_after(@areas[at], @searches)
}

// Overrules the plan for one area, for the rest of today.
pub fn Exercise.fix_hours(edit self, letter: Letter, hours: Hours) {
  claim succeeds == (old @position(letter) is not none)
  claim @beliefs() == old @beliefs() and @hours_left() == old @hours_left()
  claim every at, area in @areas {
    @fixed_hours_left(at)
      == if area.letter == letter { some(hours) } else { (old self).fixed_hours_left(at) }
  }

  at = @position(letter) else fail Refusal.no_such_area
  @areas[at].fixed_hours = hours
  @searches = @searches.map(search => before_fixing(search, letter, @day))
  prove every team in 0..max_teams {
    team_hours_on(@day, team, @searches) == team_hours_on(@day, team, old @searches)
  }

  prove every team in 0..max_teams {
    walking.walked_in(@day, team, @searches) == walking.walked_in(@day, team, old @searches)
  } by {
    walking.same_trail(@day, team, old @searches, @searches)
  }

  prove every i, area in @areas { @beliefs().weights[i] == old @beliefs().weights[i] } by {
    beliefs.same_evidence(area, old @areas[i], @searches, old @searches)
  }
}

// A search that's already in the log doesn't count against hours that are fixed now.
fn before_fixing(search: Search, letter: Letter, today: Day) -> Search {
  Search {
    ..search,
    uses_fixed_hours: search.uses_fixed_hours and search.letter != letter,
    is_before_fixing: search.is_before_fixing or search.day == today,
  }
}

pub fn Exercise.release_hours(edit self) {
  claim @beliefs() == old @beliefs() and not @has_fixed_hours()
  claim identical(self, Exercise {
    ..old self,
    areas: (old @areas).map(area => Area { ..area, fixed_hours: none }),
  })

  for edit area in @areas { area.fixed_hours = none }
}

pub fn Exercise.has_fixed_hours(self) -> Bool { @areas.any(area => area.fixed_hours is not none) }
