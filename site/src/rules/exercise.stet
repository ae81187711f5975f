// One exercise: who is available, where they might look, and where they've looked so far.
import json { Json }
import ./area { Area, Details, Estimate, Identity, Letter, max_areas }
import ./beliefs { Beliefs, Day, Search, is_fair_revision }
import ./detection { Hours, max_hours, unfound }
import ./hours_used { fixed_hours_after, hours_on, team_hours_on }
import ./older { ExerciseV1 }
import ./orders { Field, Team }
import ./refusal { Refusal }
import ./resources { Resources, max_teams }
import ./team_totals
import ./walking { Trail }

pub type Exercise {
  pub readonly resources: Resources,
  pub readonly areas: List<Area>,
  pub readonly outside: Estimate,
  pub readonly searches: List<Search>,
  pub readonly day: Day,
} where areas.size <= max_areas
  // Today's searches never take more hours than today has.
  claim hours_on(@day, @searches) <= @resources.team_hours()
  // Each of those hours is some team's, and no team has walked and searched for longer than there's
  // daylight.
  claim every search in @searches {
    search.by_team.size <= max_teams and (search.day != @day or not search.by_team.is_empty())
  }
  claim every team in 0..max_teams {
    team_hours_on(@day, team, @searches) + Trail(@day, team, @searches).walked
      <= @resources.hours_for(team)
  }
  claim every search in @searches { search.day <= @day }
  // Today's searches have their areas' whole walks.
  // allow(slow-guard): there are at most twelve areas.
  claim every search in @searches {
    every place in @areas {
      if search.day == @day and search.letter == place.letter { search.walk == place.details.walk }
    }
  }
  // Every search is of exactly one area.
  // allow(slow-guard): there are at most twelve areas.
  claim every search in @searches { @areas.any(place => place.letter == search.letter) }
  // allow(slow-guard): there are at most twelve areas.
  claim every later in 0..@areas.size {
    every earlier in 0..later { @areas[earlier].letter != @areas[later].letter }
  }

pub Exercise is Json {
  is_saved = true
  version = 2

  fn upgrade(take old: ExerciseV1) -> Exercise {
    claim never panics
    claim result.resources == old.resources and result.day == old.day
    claim result.areas == old.areas and result.outside == old.outside
    claim result.searches == old.searches_with_teams()

    Exercise {
      resources: old.resources,
      areas: old.areas,
      outside: old.outside,
      searches: old.searches_with_teams(),
      day: old.day,
    }
  }
}

pub fn Exercise.blank() -> Exercise {
  Exercise { resources: Resources {}, areas: [], outside: 10, searches: [], day: 1 }
}

pub fn Exercise.beliefs(self) -> Beliefs { Beliefs(@areas, @outside, @searches) }

pub fn Exercise.first_beliefs(self) -> Beliefs { Beliefs(@areas, @outside, []) }

// Hours are spent by searching and by walking.
pub fn Exercise.hours_spent(self) -> Hours {
  claim never panics
  claim result == range_list(0, @resources.teams).sum(team => @hours_spent_by(team))
  claim result <= @resources.team_hours()

  var spent = 0
  for team in 0..@resources.teams {
    invariant spent == range_list(0, team).sum(other => @hours_spent_by(other))
    invariant 0 <= spent <= team * @resources.daylight

    spent += @hours_spent_by(team)
  }

  spent
}

pub fn Exercise.hours_left(self) -> Hours { @resources.team_hours() - @hours_spent() }

pub fn Exercise.hours_spent_by(self, team: Int) -> Int {
  claim never panics

  team_hours_on(@day, team, @searches) + Trail(@day, team, @searches).walked
}

pub fn Exercise.hours_left_for(self, team: Int) -> Int {
  @resources.hours_for(team) - @hours_spent_by(team)
}

pub fn Exercise.has_walks(self) -> Bool { @areas.any(place => place.details.walk > 0) }

// It's none while the team is at base.
pub fn Exercise.place_of(self, team: Int) -> Letter? { Trail(@day, team, @searches).place }

pub fn Exercise.team(self, team: Int) -> Team {
  Team { place: @place_of(team), hours_left: @hours_left_for(team) }
}

pub fn Exercise.field(self) -> Field {
  claim result.hours_left() == @hours_left()

  Field { areas: @areas, teams: List.filled_by(@resources.teams, team => @team(team)) }
}

// Whether each team has time today to get to this area, and search it for its hours.
pub fn Exercise.has_hours_for(self, place: Area, by_team: [Hours]) -> Bool {
  claim result
    == (by_team.size <= max_teams and every team, hours in by_team {
      spec walk = if hours > 0 and @place_of(team) != place.letter { place.details.walk } else { 0 }
      @hours_spent_by(team) + walk + hours
        <= if team < @resources.teams { @resources.daylight } else { 0 }
    })

  if by_team.size > max_teams { return false }
  for team, hours in by_team {
    if hours > @team(team).most_hours_in(place) { return false }
  }

  true
}

// Whether these teams and this daylight would leave room for each of today's ticks.
pub fn Exercise.fits_in(self, resources: Resources) -> Bool {
  claim result == every team in 0..max_teams { @hours_spent_by(team) <= resources.hours_for(team) }

  for team in 0..max_teams {
    if @hours_spent_by(team) > resources.hours_for(team) { return false }
  }

  true
}

pub fn Exercise.fixed_hours_left(self, at: Size) -> Hours? {
  require at < @areas.size

  fixed_hours_after(@areas[at], @searches)
}

pub fn Exercise.estimate_total(self) -> Int {
  @areas.sum(place => place.details.estimate) + @outside
}

pub fn Exercise.position(self, letter: Letter) -> Size? {
  @areas.find_where(place => place.letter == letter)
}

pub fn Exercise.has_area(self, which: Identity) -> Bool {
  claim result == (@position(which.letter) is some(at) and @areas[at].details.name == which.name)

  @areas.any(place => place.identity() == which)
}

// It's refused if that area has gone, even if another now has its letter.
pub fn Exercise.letter_of(self, which: Identity) -> Letter {
  if not @has_area(which) { fail Refusal.no_such_area }
  which.letter
}

pub fn Exercise.was_searched(self, letter: Letter) -> Bool {
  @searches.any(search => search.letter == letter)
}

pub fn Exercise.was_searched_today(self, letter: Letter) -> Bool {
  @searches.any(search => search.letter == letter and search.day == @day)
}

pub fn Exercise.set_resources(edit self, resources: Resources) {
  claim succeeds == every team in 0..max_teams {
    old @hours_spent_by(team) <= if team < resources.teams { resources.daylight } else { 0 }
  }

  claim @beliefs() == old @beliefs()
  claim identical(self, if fails { old self } else { Exercise { ..old self, resources } })

  if not @fits_in(resources) { fail Refusal.not_enough_hours }
  proof team_totals.day_fits(@day, @searches, resources)
  @resources = resources
}

pub fn Exercise.set_outside(edit self, estimate: Estimate) {
  claim identical(self, Exercise { ..old self, outside: estimate })

  @outside = estimate
}

pub fn Exercise.set_estimate(edit self, letter: Letter, estimate: Estimate) {
  claim identical(self, Exercise { ..old self, areas: @areas })
  claim @areas == (old @areas).map(place => if place.letter == letter {
    Area { ..place, details: Details { ..place.details, estimate } }
  } else {
    place
  })

  if @position(letter) is some(at) { @areas[at].details.estimate = estimate }
}

pub fn Exercise.add_area(edit self, take details: Details) {
  claim succeeds == (old @areas.size < max_areas)
  claim identical(self, if fails { old self } else { Exercise { ..old self, areas: @areas } })
  claim if succeeds {
    @areas.size == old @areas.size + 1
      and @areas.starts_with(old @areas)
      and @areas[@areas.size - 1].details == old details
  }

  if @areas.size == max_areas { fail Refusal.too_many_areas }
  letter = Letter.all.first_where(free => @position(free) is none)
    else panic("there's a letter for each area")
  @areas.push(Area { letter, details })
}

// Adds an area on ground that was outside until now. The outside can never be ruled out, so it has
// to keep something.
pub fn Exercise.take_area(edit self, take details: Details) {
  claim succeeds == (old @areas.size < max_areas and old details.estimate < old @outside)
  claim if fails { identical(self, old self) }
  claim if succeeds {
    identical(self, Exercise { ..old self, areas: @areas, outside: @outside })
      and @outside == old @outside - old details.estimate
      and @areas.size == old @areas.size + 1
      and @areas.starts_with(old @areas)
      and @areas[@areas.size - 1].details == old details
  }

  outside = Estimate.of(@outside - details.estimate) else fail Refusal.outside_too_low
  @add_area(details)
  @set_outside(outside)
}

pub fn Exercise.change_area(edit self, letter: Letter, take details: Details) {
  claim succeeds
    == (old @position(letter) is some(at)
      and (old @areas[at].details.walk == old details.walk or not old @was_searched_today(letter)))
  claim identical(self, if fails { old self } else { Exercise { ..old self, areas: @areas } })
  claim if succeeds {
    @areas == (old @areas).map(place => if place.letter == letter {
      Area { ..place, details: old details }
    } else {
      place
    })
  }

  // A new size, speed, width or walk counts only for later searches.
  claim if old @position(letter) is some(at)
      and old @areas[at].details.estimate == old details.estimate {
    @beliefs() == old @beliefs()
  }

  at = @position(letter) else fail Refusal.no_such_area
  if details.walk != @areas[at].details.walk and @was_searched_today(letter) {
    fail Refusal.searched_today
  }

  @areas[at].details = details
}

// Overrules the plan for one area, for the rest of today.
pub fn Exercise.fix_hours(edit self, letter: Letter, hours: Hours) {
  claim succeeds == (old @position(letter) is not none)
  claim @beliefs() == old @beliefs() and @hours_left() == old @hours_left()
  claim every at, place in @areas {
    @fixed_hours_left(at)
      == if place.letter == letter { some(hours) } else { (old self).fixed_hours_left(at) }
  }

  at = @position(letter) else fail Refusal.no_such_area
  @areas[at].fixed_hours = hours
  @searches = @searches.map(search => before_fixing(search, letter, @day))
  prove every team in 0..max_teams {
    team_hours_on(@day, team, @searches) == team_hours_on(@day, team, old @searches)
  }

  prove every team in 0..max_teams {
    walking.walked_in(@day, team, @searches) == walking.walked_in(@day, team, old @searches)
  } by {
    walking.same_trail(@day, team, old @searches, @searches)
  }

  prove every i, place in @areas { @beliefs().weights[i] == old @beliefs().weights[i] } by {
    beliefs.same_evidence(place, old @areas[i], @searches, old @searches)
  }
}

// A search that's already in the log doesn't count against hours that are fixed now.
fn before_fixing(search: Search, letter: Letter, today: Day) -> Search {
  Search {
    ..search,
    uses_fixed_hours: search.uses_fixed_hours and search.letter != letter,
    is_before_fixing: search.is_before_fixing or search.day == today,
  }
}

pub fn Exercise.release_hours(edit self) {
  claim @beliefs() == old @beliefs() and not @has_fixed_hours()
  claim identical(self, Exercise {
    ..old self,
    areas: (old @areas).map(place => Area { ..place, fixed_hours: none }),
  })

  for edit place in @areas { place.fixed_hours = none }
}

pub fn Exercise.has_fixed_hours(self) -> Bool { @areas.any(place => place.fixed_hours is not none) }

// An area that was searched has to stay, or the hours that were spent on it would come back.
pub fn Exercise.remove_area(edit self, letter: Letter) {
  claim succeeds == (old @position(letter) is not none and not old @was_searched(letter))
  claim identical(self, if fails { old self } else { Exercise { ..old self, areas: @areas } })
  claim if succeeds and old @position(letter) is some(at) { @areas == (old @areas).without(at) }

  at = @position(letter) else fail Refusal.no_such_area
  if @was_searched(letter) { fail Refusal.area_was_searched }
  _ = @areas.remove(at)
}

// The outside's first estimate if this area were returned to it. It's none if that would pass 100.
pub fn Exercise.outside_with(self, place: Area) -> Estimate? {
  Estimate.of(@outside + place.details.estimate)
}

// Removes an area, and counts its ground as outside again.
pub fn Exercise.return_area(edit self, letter: Letter) {
  claim succeeds
    == (old @position(letter) is some(at)
      and not old @was_searched(letter)
      and old @outside + old @areas[at].details.estimate <= 100)
  claim if fails { identical(self, old self) }
  claim if succeeds and old @position(letter) is some(at) {
    identical(self, Exercise { ..old self, areas: @areas, outside: @outside })
      and @outside == old @outside + old @areas[at].details.estimate
      and @areas == (old @areas).without(at)
  }

  at = @position(letter) else fail Refusal.no_such_area
  outside = @outside_with(@areas[at]) else fail Refusal.outside_too_high
  @remove_area(letter)
  @set_outside(outside)
}

// Records a search that found nothing. `by_team` has each team's hours of searching, from Team 1
// on.
pub fn Exercise.mark_searched(edit self, letter: Letter, by_team: [Hours]) {
  spec hours = by_team.sum()
  claim succeeds
    == (old @position(letter) is some(at)
      and hours >= 1
      and old @has_hours_for(@areas[at], by_team))
  claim if fails { identical(self, old self) }

  // Each team that searched has spent those hours and its whole walk there, and no other has spent
  // any.
  claim if succeeds and old @position(letter) is some(at) {
    every team in 0..max_teams {
      spec part = by_team.get(team) else 0
      spec walk = if part > 0 and (old self).place_of(team) != letter {
        @areas[at].details.walk
      } else {
        0
      }

      @hours_spent_by(team) == (old self).hours_spent_by(team) + walk + part
    }
  }

  claim identical(self, Exercise { ..old self, searches: @searches })
  claim @searches.starts_with(old @searches)
  claim if succeeds {
    spec line = @searches[@searches.size - 1]
    @searches.size == old @searches.size + 1
      and (line.letter == letter and line.day == @day and line.by_team == by_team)
  }

  claim if succeeds and old @position(letter) is some(searched) {
    is_fair_revision(old @beliefs(), @beliefs(), searched)
  }

  claim if succeeds and old @position(letter) is some(searched) {
    spec weights = old @beliefs().weights
    spec rate = @areas[searched].details.rate(@resources.searchers)
    @beliefs().weights == weights.with_item_at(searched, unfound(weights[searched], rate, hours))
  }

  // Only this area's fixed hours count down.
  claim if succeeds {
    every at, place in @areas {
      spec spent = if place.letter == letter { hours } else { 0 }
      match (old self).fixed_hours_left(at) {
        some(fixed) => @fixed_hours_left(at) == max(0, fixed - spent)
        none => @fixed_hours_left(at) is none
      }
    }
  }

  at = @position(letter) else fail Refusal.no_such_area
  if by_team.sum() == 0 { fail Refusal.no_hours }
  if not @has_hours_for(@areas[at], by_team) { fail Refusal.not_enough_hours }
  rate = @areas[at].details.rate(@resources.searchers)
  uses_fixed_hours = @areas[at].fixed_hours is not none
  @searches.push(Search {
    letter,
    day: @day,
    hours: by_team.sum(),
    rate,
    uses_fixed_hours,
    by_team,
    walk: @areas[at].details.walk,
  })

  proof team_totals.day_fits(@day, @searches, @resources)
  proof beliefs.last_search(@areas, @outside, @searches, at)
}

// Takes back a search that was recorded by mistake. Two searches can be alike, so it's named by its
// place in the log that the leader saw. That's refused if it may now be another search's place.
pub fn Exercise.strike_search(edit self, at: Size, seen: [Search]) {
  claim succeeds == (at < seen.size and (old @searches).starts_with(seen))
  claim if fails {
    identical(self, old self)
  } else {
    identical(self, Exercise { ..old self, searches: (old @searches).without(at) })
  }

  if at >= seen.size or not @searches.starts_with(seen) { fail Refusal.log_has_changed }
  prove every team in 0..max_teams {
    walking.walked_in(@day, team, @searches.without(at)) <= walking.walked_in(@day, team, @searches)
  } by {
    walking.striking_adds_no_walking(@day, team, @searches, at)
  }

  _ = @searches.remove(at)
}

// A team's hours in a line can always be lowered. They can be raised if all its searches and walks
// of that day would then fit today's teams and daylight, since an earlier day's aren't kept.
pub spec fn Exercise.can_correct(self, at: Size, by_team: [Hours]) -> Bool {
  was = @searches.get(at) else return false
  if was.by_team.is_empty() or by_team.size > max_teams { return false }
  if not (1 <= by_team.sum() <= max_hours) { return false }
  log = @searches.with_item_at(at, Search { ..was, hours: by_team.sum(), by_team })
  every team in 0..max_teams {
    log[at].hours_by(team) <= was.hours_by(team)
      or team_hours_on(was.day, team, log) + walking.walked_in(was.day, team, log)
        <= if team < @resources.teams { @resources.daylight } else { 0 }
  }
}

// Gives each team's hours in a line of the log again. The line is named as for striking it out.
pub fn Exercise.correct_search(edit self, at: Size, seen: [Search], by_team: [Hours]) {
  claim succeeds
    == (at < seen.size and (old @searches).starts_with(seen) and old @can_correct(at, by_team))
  claim if fails { identical(self, old self) }

  // Nothing changes but that line's hours.
  claim if succeeds {
    spec line = Search { ..old @searches[at], hours: by_team.sum(), by_team }
    identical(self, Exercise { ..old self, searches: (old @searches).with_item_at(at, line) })
  }

  if at >= seen.size or not @searches.starts_with(seen) { fail Refusal.stale_correction }
  was = @searches[at]
  if was.by_team.is_empty() { fail Refusal.names_no_team }
  if by_team.sum() == 0 { fail Refusal.no_hours }
  if by_team.size > max_teams or by_team.sum() > max_hours { fail Refusal.not_enough_hours }
  var log = copy @searches
  log[at] = Search { ..was, hours: by_team.sum(), by_team }
  for team, hours in by_team {
    if hours <= was.hours_by(team) { continue }
    needed = team_hours_on(was.day, team, log) + Trail(was.day, team, log).walked
    if needed > @resources.hours_for(team) { fail Refusal.day_too_long(team) }
  }

  prove every team in 0..max_teams {
    team_hours_on(@day, team, log) + walking.walked_in(@day, team, log)
      <= @resources.hours_for(team)
  } by {
    if was.day != @day or log[at].hours_by(team) <= was.hours_by(team) {
      walking.lowering_adds_no_walking(@day, team, @searches, at, log[at])
    }
  }

  proof team_totals.day_fits(@day, log, @resources)
  @searches = log
}

// Hours that weren't used are lost with the daylight.
pub fn Exercise.start_next_day(edit self) {
  claim succeeds == (old @day < beliefs.last_day)
  claim if succeeds { @day == old @day + 1 }
  claim @searches == old @searches and @resources == old @resources
  claim if succeeds {
    @hours_left() == @resources.team_hours() and not @has_fixed_hours()
  }

  claim @beliefs() == old @beliefs()

  @day = Day.of(@day + 1) else fail Refusal.last_day
  @release_hours()
}

// Keeps the teams and the areas, and forgets the searches.
pub fn Exercise.restart(edit self) {
  @searches.clear()
  @day = 1
  @release_hours()
}
