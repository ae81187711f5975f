// Every change that the leader can make, apart from those that replace the whole log.
// session.stet makes no other, so a claim about each `Change` covers all that the page can do.
import ./area { Details, Estimate, Letter, max_areas }
import ./beliefs { Search, last_day }
import ./detection { Hours }
import ./exercise { Exercise }
import ./resources { Resources, max_teams }

pub type Change =
  | set_resources(Resources)
  | set_outside(Estimate)
  | set_estimate(Letter, Estimate)
  | add_area(Details)
  | take_area(Details)
  | change_area(Letter, Details)
  | remove_area(Letter)
  | return_area(Letter)
  | fix_hours(Letter, Hours)
  | release_hours
  | mark_searched(Letter, by_team: List<Hours>)
  | strike_search(Size)
  | correct_search(Size, by_team: List<Hours>)
  | start_next_day

pub spec fn is_allowed(exercise: Exercise, change: Change) -> Bool {
  match change {
    :set_resources(resources) => every team in 0..max_teams {
      exercise.hours_spent_by(team) <= resources.hours_for(team)
    }
    :add_area(_) => exercise.areas.size < max_areas
    :take_area(details) => exercise.areas.size < max_areas and details.estimate < exercise.outside
    :change_area(letter, details) => exercise.position(letter) is some(at)
      and (exercise.areas[at].details.walk == details.walk
        or not exercise.was_searched_today(letter))
    :remove_area(letter) =>
      exercise.position(letter) is not none and not exercise.was_searched(letter)
    :return_area(letter) => exercise.position(letter) is some(at)
      and not exercise.was_searched(letter)
      and exercise.outside + exercise.areas[at].details.estimate <= 100
    :fix_hours(letter, _) => exercise.position(letter) is not none
    :mark_searched(letter, by_team) => exercise.position(letter) is some(at)
      and by_team.sum() >= 1
      and exercise.has_hours_for(exercise.areas[at], by_team)
    :strike_search(at) => at < exercise.searches.size
    :correct_search(at, by_team) => exercise.can_correct(at, by_team)
    :start_next_day => exercise.day < last_day
    :set_outside(_) | :set_estimate(_, _) | :release_hours => true
  }
}

pub fn apply(edit exercise: Exercise, change: Change) {
  claim succeeds == is_allowed(old exercise, change)
  claim if fails { identical(exercise, old exercise) }

  // Whatever is changed, each search that's still in the log keeps its day and its area. It keeps
  // its teams' hours too, unless it's the one that's corrected.
  claim if succeeds {
    spec (before, after) = ((old exercise).searches, exercise.searches)
    spec kept = if change is :strike_search(struck) { before.without(struck) } else { before }
    kept.size <= after.size and every at, search in kept {
      spec is_corrected = change is :correct_search(line, _) and line == at
      after[at] == Search {
        ..search,
        hours: if is_corrected { after[at].hours } else { search.hours },
        by_team: if is_corrected { after[at].by_team } else { search.by_team },
        uses_fixed_hours: after[at].uses_fixed_hours,
        is_before_fixing: after[at].is_before_fixing,
      }
    }
  }

  match change {
    :set_resources(resources) => exercise.set_resources(resources)
    :set_outside(estimate) => exercise.set_outside(estimate)
    :set_estimate(letter, estimate) => exercise.set_estimate(letter, estimate)
    :add_area(details) => exercise.add_area(details)
    :take_area(details) => exercise.take_area(details)
    :change_area(letter, details) => exercise.change_area(letter, details)
    :remove_area(letter) => exercise.remove_area(letter)
    :return_area(letter) => exercise.return_area(letter)
    :fix_hours(letter, hours) => exercise.fix_hours(letter, hours)
    :release_hours => exercise.release_hours()
    :mark_searched(letter, by_team) => exercise.mark_searched(letter, by_team)
    :strike_search(at) => exercise.strike_search(at)
    :correct_search(at, by_team) => exercise.correct_search(at, by_team)
    :start_next_day => exercise.start_next_day()
  }
}

// Returns none if the change is refused.
pub fn changed(take exercise: Exercise, change: Change) -> Exercise? {
  claim (result is not none) == is_allowed(old exercise, change)

  apply(edit exercise, change) catch _ { return none }
  exercise
}
