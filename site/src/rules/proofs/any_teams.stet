// The proof that it makes no difference to the likelihoods which teams did a search, or how far
// they walked. With no walks, it makes none to the hours that are left either. Nothing here runs.
import ../beliefs { Search }
import ../exercise { Exercise }
import ../hours_used { hours_on }
import ../resources { max_teams }
import ./team_totals { one_more_team, worked_by_first }

spec fn differ_only_in_teams_and_walks(searches: [Search], others: [Search]) -> Bool {
  others.size == searches.size and every at, search in searches {
    others[at].letter == search.letter
      and others[at].day == search.day
      and others[at].hours == search.hours
      and others[at].rate == search.rate
      and others[at].uses_fixed_hours == search.uses_fixed_hours
  }
}

pub proof fn teams_change_no_figure(one: Exercise, other: Exercise) {
  require one.resources == other.resources and one.day == other.day
  require one.areas == other.areas and one.outside == other.outside
  require differ_only_in_teams_and_walks(one.searches, other.searches)
  claim one.beliefs() == other.beliefs()
  claim if not one.has_walks() { one.hours_left() == other.hours_left() }
  claim every at in 0..one.areas.size { one.fixed_hours_left(at) == other.fixed_hours_left(at) }

  walks_change_no_likelihood(one, other)

  // Each has then spent just its searches' hours, and those are the same.
  if not one.has_walks() {
    only_searching_is_spent(one)
    only_searching_is_spent(other)
  }
}

// Neither the areas' walks nor the searches' need be the same.
pub proof fn walks_change_no_likelihood(one: Exercise, other: Exercise) {
  require one.outside == other.outside
    and differ_only_in_teams_and_walks(one.searches, other.searches)
  require one.areas.size == other.areas.size and every at, area in one.areas {
    other.areas[at].letter == area.letter
      and other.areas[at].details.estimate == area.details.estimate
  }

  claim one.beliefs() == other.beliefs()

  prove every at, area in one.areas {
    one.beliefs().weights[at] == other.beliefs().weights[at]
  } by {
    beliefs.same_evidence(area, other.areas[at], one.searches, other.searches)
  }
}

// With no walks, the hours that are spent are just those of today's searches.
proof fn only_searching_is_spent(exercise: Exercise) {
  require not exercise.has_walks()
  claim exercise.hours_spent() == hours_on(exercise.day, exercise.searches)

  prove exercise.searches.all(search => search.day != exercise.day or search.walk == 0)

  first_teams_add_up(exercise, max_teams)
}

proof fn first_teams_add_up(exercise: Exercise, count: Size) {
  require count <= max_teams
  require exercise.searches.all(search => search.day != exercise.day or search.walk == 0)
  decreases count
  claim worked_by_first(count, exercise.day, exercise.searches)
    == range_list(0, min(count, exercise.resources.teams))
      .sum(team => exercise.hours_spent_by(team))

  if count > 0 {
    first_teams_add_up(exercise, count - 1)
    one_more_team(count - 1, exercise.day, exercise.searches)
  }
}
