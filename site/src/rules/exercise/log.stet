// Recording a search that found nothing, striking it out and correcting it.
part of exercise

// Records a search that found nothing. `by_team` has each team's hours of searching, from Team 1
// on.
pub fn Exercise.mark_searched(edit self, letter: Letter, by_team: [Hours]) {
  spec hours = by_team.sum()
  claim succeeds
    == (old @position(letter) is some(at)
      and hours >= 1
      and old @has_hours_for(@areas[at], by_team))
  claim if fails { identical(self, old self) }

  // Each team that searched has spent those hours and its whole walk there, and no other has spent
  // any.
  claim if succeeds and old @position(letter) is some(at) {
    every team in 0..max_teams {
      spec part = by_team.get(team) else 0
      spec walk = if part > 0 and (old self).place_of(team) != letter {
        @areas[at].details.walk
      } else {
        0
      }

      @hours_spent_by(team) == (old self).hours_spent_by(team) + walk + part
    }
  }

  claim identical(self, Exercise { ..old self, searches: @searches })
  claim @searches.starts_with(old @searches)
  claim if succeeds {
    spec line = @searches[@searches.size - 1]
    @searches.size == old @searches.size + 1
      and (line.letter == letter and line.day == @day and line.by_team == by_team)
  }

  claim if succeeds and old @position(letter) is some(searched) {
    is_fair_revision(old @beliefs(), @beliefs(), searched)
  }

  claim if succeeds and old @position(letter) is some(searched) {
    spec weights = old @beliefs().weights
    spec rate = @areas[searched].details.rate(@resources.searchers)
    @beliefs().weights == weights.with_item_at(searched, unfound(weights[searched], rate, hours))
  }

  // Only this area's fixed hours count down.
  claim if succeeds {
    every at, area in @areas {
      spec spent = if area.letter == letter { hours } else { 0 }
      match (old self).fixed_hours_left(at) {
        some(fixed) => @fixed_hours_left(at) == max(0, fixed - spent)
        none => @fixed_hours_left(at) is none
      }
    }
  }

  at = @position(letter) else fail Refusal.no_such_area
  if by_team.sum() == 0 { fail Refusal.no_hours }
  if not @has_hours_for(@areas[at], by_team) { fail Refusal.not_enough_hours }
  rate = @areas[at].details.rate(@resources.searchers)
  uses_fixed_hours = @areas[at].fixed_hours is not none
  @searches.push(Search {
    letter,
    day: @day,
    hours: by_team.sum(),
    rate,
    uses_fixed_hours,
    by_team,
    walk: @areas[at].details.walk,
  })

  proof team_totals.day_fits(@day, @searches, @resources)
  proof beliefs.last_search(@areas, @outside, @searches, at)
}

// Takes back a search that was recorded by mistake. `at` is its position in the log.
pub fn Exercise.strike_search(edit self, at: Size) {
  claim succeeds == (at < old @searches.size)
  claim if fails {
    identical(self, old self)
  } else {
    identical(self, Exercise { ..old self, searches: (old @searches).without(at) })
  }

  if at >= @searches.size { fail Refusal.no_such_line }
  prove every team in 0..max_teams {
    walking.walked_in(@day, team, @searches.without(at)) <= walking.walked_in(@day, team, @searches)
  } by {
    walking.less_searching_adds_no_walking(@day, team, @searches, at, none)
  }

  _ = @searches.remove(at)
}

// A team's hours in a line can always be lowered. They can be raised if all its searches and walks
// of that day would then fit today's teams and daylight, since an earlier day's aren't kept.
pub spec fn Exercise.can_correct(self, at: Size, by_team: [Hours]) -> Bool {
  was = @searches.get(at) else return false
  if was.by_team.is_empty() or by_team.size > max_teams { return false }
  if not (1 <= by_team.sum() <= max_hours) { return false }
  log = @searches.with_item_at(at, Search { ..was, hours: by_team.sum(), by_team })
  every team in 0..max_teams {
    log[at].hours_by(team) <= was.hours_by(team)
      or team_hours_on(was.day, team, log) + walking.walked_in(was.day, team, log)
        <= if team < @resources.teams { @resources.daylight } else { 0 }
  }
}

// Gives each team's hours in a line of the log again.
pub fn Exercise.correct_search(edit self, at: Size, by_team: [Hours]) {
  claim succeeds == old @can_correct(at, by_team)
  claim if fails { identical(self, old self) }

  // Nothing changes but that line's hours.
  claim if succeeds {
    spec line = Search { ..old @searches[at], hours: by_team.sum(), by_team }
    identical(self, Exercise { ..old self, searches: (old @searches).with_item_at(at, line) })
  }

  if at >= @searches.size { fail Refusal.no_such_line }
  was = @searches[at]
  if was.by_team.is_empty() { fail Refusal.names_no_team }
  if by_team.sum() == 0 { fail Refusal.no_hours }
  if by_team.size > max_teams or by_team.sum() > max_hours { fail Refusal.not_enough_hours }
  var log = copy @searches
  log[at] = Search { ..was, hours: by_team.sum(), by_team }
  for team, hours in by_team {
    if hours <= was.hours_by(team) { continue }
    needed = team_hours_on(was.day, team, log) + Trail(was.day, team, log).walked
    if needed > @resources.hours_for(team) { fail Refusal.day_too_long(team) }
  }

  prove every team in 0..max_teams {
    team_hours_on(@day, team, log) + walking.walked_in(@day, team, log)
      <= @resources.hours_for(team)
  } by {
    if was.day != @day or log[at].hours_by(team) <= was.hours_by(team) {
      walking.less_searching_adds_no_walking(@day, team, @searches, at, log[at])
    }
  }

  proof team_totals.day_fits(@day, log, @resources)
  @searches = log
}
