// Where each team is, what's left of its day, and how the day is resized or ended.
part of exercise

// Hours are spent by searching and by walking.
pub fn Exercise.hours_spent(self) -> Hours {
  claim never panics
  claim result == range_list(0, @resources.teams).sum(team => @hours_spent_by(team))
  claim result <= @resources.team_hours()

  var spent = 0
  for team in 0..@resources.teams {
    invariant spent == range_list(0, team).sum(other => @hours_spent_by(other))
    invariant 0 <= spent <= team * @resources.daylight

    spent += @hours_spent_by(team)
  }

  spent
}

pub fn Exercise.hours_left(self) -> Hours { @resources.team_hours() - @hours_spent() }

pub fn Exercise.hours_spent_by(self, team: Int) -> Int {
  claim never panics

  team_hours_on(@day, team, @searches) + Trail(@day, team, @searches).walked
}

pub fn Exercise.hours_left_for(self, team: Int) -> Int {
  @resources.hours_for(team) - @hours_spent_by(team)
}

pub fn Exercise.has_walks(self) -> Bool { @areas.any(area => area.details.walk > 0) }

// It's none while the team is at base.
pub fn Exercise.place_of(self, team: Int) -> Letter? { Trail(@day, team, @searches).place }

pub fn Exercise.team(self, team: Int) -> Team {
  Team { place: @place_of(team), hours_left: @hours_left_for(team) }
}

pub fn Exercise.field(self) -> Field {
  claim result.hours_left() == @hours_left()

  Field { areas: @areas, teams: List.filled_by(@resources.teams, team => @team(team)) }
}

// Whether each team has time today to get to this area, and search it for its hours.
pub fn Exercise.has_hours_for(self, area: Area, by_team: [Hours]) -> Bool {
  claim result
    == (by_team.size <= max_teams and every team, hours in by_team {
      spec walk = if hours > 0 and @place_of(team) != area.letter { area.details.walk } else { 0 }
      @hours_spent_by(team) + walk + hours
        <= if team < @resources.teams { @resources.daylight } else { 0 }
    })

  if by_team.size > max_teams { return false }
  for team, hours in by_team {
    if hours > @team(team).most_hours_in(area) { return false }
  }

  true
}

// Whether these teams and this daylight would leave room for each of today's ticks.
pub fn Exercise.fits_in(self, resources: Resources) -> Bool {
  claim result == every team in 0..max_teams { @hours_spent_by(team) <= resources.hours_for(team) }

  for team in 0..max_teams {
    if @hours_spent_by(team) > resources.hours_for(team) { return false }
  }

  true
}

pub fn Exercise.set_resources(edit self, resources: Resources) {
  claim succeeds == every team in 0..max_teams {
    old @hours_spent_by(team) <= if team < resources.teams { resources.daylight } else { 0 }
  }

  claim @beliefs() == old @beliefs()
  claim identical(self, if fails { old self } else { Exercise { ..old self, resources } })

  if not @fits_in(resources) { fail Refusal.not_enough_hours }
  proof team_totals.day_fits(@day, @searches, resources)
  @resources = resources
}

// Hours that weren't used are lost with the daylight.
pub fn Exercise.start_next_day(edit self) {
  claim succeeds == (old @day < beliefs.last_day)
  claim if succeeds { @day == old @day + 1 }
  claim @searches == old @searches and @resources == old @resources
  claim if succeeds {
    @hours_left() == @resources.team_hours() and not @has_fixed_hours()
  }

  claim @beliefs() == old @beliefs()

  @day = Day.of(@day + 1) else fail Refusal.last_day
  @release_hours()
}
