// The proof that it makes no difference to the likelihoods or the hours that are left which teams
// did a search. Nothing here runs.
import ./beliefs { Search }
import ./exercise { Exercise }

spec fn differ_only_in_teams(searches: [Search], others: [Search]) -> Bool {
  others.size == searches.size and every at, search in searches {
    others[at].letter == search.letter
      and others[at].day == search.day
      and others[at].hours == search.hours
      and others[at].rate == search.rate
      and others[at].uses_fixed_hours == search.uses_fixed_hours
  }
}

pub proof fn teams_change_no_figure(one: Exercise, other: Exercise) {
  require one.resources == other.resources and one.day == other.day
  require one.areas == other.areas and one.outside == other.outside
  require differ_only_in_teams(one.searches, other.searches)
  claim one.beliefs() == other.beliefs()
  claim one.hours_left() == other.hours_left()
  claim every at in 0..one.areas.size { one.fixed_hours_left(at) == other.fixed_hours_left(at) }

  prove every at, place in one.areas {
    one.beliefs().weights[at] == other.beliefs().weights[at]
  } by {
    beliefs.same_evidence(place, other.areas[at], one.searches, other.searches)
  }
}
