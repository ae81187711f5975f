// The proof that striking out a search leaves the exercise as if it had never been recorded,
// whatever the leader has done in between. The page doesn't run any of this.
import ./area { Details, Estimate, Letter, max_areas }
import ./beliefs { Search, last_day }
import ./detection { Hours }
import ./exercise { Exercise, Resources, max_teams }
import ./walking

// Every change that session.stet makes, apart from those that replace the whole log.
pub type Change =
  | set_resources(Resources)
  | set_outside(Estimate)
  | set_estimate(Letter, Estimate)
  | add_area(Details)
  | take_area(Details)
  | change_area(Letter, Details)
  | remove_area(Letter)
  | return_area(Letter)
  | fix_hours(Letter, Hours)
  | release_hours
  | mark_searched(Letter, by_team: List<Hours>)
  | strike_search(Size)
  | start_next_day

spec fn is_allowed(exercise: Exercise, change: Change) -> Bool {
  match change {
    :set_resources(resources) => every team in 0..max_teams {
      exercise.hours_spent_by(team) <= resources.hours_for(team)
    }
    :add_area(_) => exercise.areas.size < max_areas
    :take_area(details) => exercise.areas.size < max_areas and details.estimate < exercise.outside
    :change_area(letter, details) => exercise.position(letter) is some(at)
      and (exercise.areas[at].details.walk == details.walk
        or not exercise.was_searched_today(letter))
    :remove_area(letter) =>
      exercise.position(letter) is not none and not exercise.was_searched(letter)
    :return_area(letter) => exercise.position(letter) is some(at)
      and not exercise.was_searched(letter)
      and exercise.outside + exercise.areas[at].details.estimate <= 100
    :fix_hours(letter, _) => exercise.position(letter) is not none
    :mark_searched(letter, by_team) => exercise.position(letter) is some(at)
      and by_team.sum() >= 1
      and exercise.has_hours_for(exercise.areas[at], by_team)
    :strike_search(at) => at < exercise.searches.size
    :start_next_day => exercise.day < last_day
    :set_outside(_) | :set_estimate(_, _) | :release_hours => true
  }
}

// Returns none if the change is refused.
pub fn changed(take exercise: Exercise, change: Change) -> Exercise? {
  claim (result is not none) == is_allowed(old exercise, change)

  // Whatever is changed, each search that's still in the log keeps its day, its area and its teams.
  claim if result is some(after) {
    spec before = (old exercise).searches
    spec kept = if change is :strike_search(struck) { before.without(struck) } else { before }
    kept.size <= after.searches.size and every at, search in kept {
      after.searches[at] == Search {
        ..search,
        uses_fixed_hours: after.searches[at].uses_fixed_hours,
        is_before_fixing: after.searches[at].is_before_fixing,
      }
    }
  }

  {
    match change {
      :set_resources(resources) => exercise.set_resources(resources)
      :set_outside(estimate) => exercise.set_outside(estimate)
      :set_estimate(letter, estimate) => exercise.set_estimate(letter, estimate)
      :add_area(details) => exercise.add_area(details)
      :take_area(details) => exercise.take_area(details)
      :change_area(letter, details) => exercise.change_area(letter, details)
      :remove_area(letter) => exercise.remove_area(letter)
      :return_area(letter) => exercise.return_area(letter)
      :fix_hours(letter, hours) => exercise.fix_hours(letter, hours)
      :release_hours => exercise.release_hours()
      :mark_searched(letter, by_team) => exercise.mark_searched(letter, by_team)
      :strike_search(at) => exercise.strike_search(at, copy exercise.searches)
      :start_next_day => exercise.start_next_day()
    }
  } catch _ {
    return none
  }

  exercise
}

// Two leaders run the same exercise, and one of them has a search too many at `at` in the log.
type Twins { mistaken: Exercise, correct: Exercise, at: Size }
  claim @at < @mistaken.searches.size and @correct.searches == @mistaken.searches.without(@at)
  claim @correct.resources == @mistaken.resources and @correct.day == @mistaken.day
  claim @correct.areas == @mistaken.areas and @correct.outside == @mistaken.outside

// The search too many never leaves a team more time, even to get to its next area.
proof fn correct_twin_is_allowed(twins: Twins, change: Change) {
  require is_allowed(twins.mistaken, change) and change is not :strike_search(_)
  claim is_allowed(twins.correct, change)

  prove every team in 0..max_teams {
    spec (with_it, without) = (twins.mistaken.team(team), twins.correct.team(team))
    with_it.hours_left <= without.hours_left and every place in twins.correct.areas {
      with_it.most_hours_in(place) <= without.most_hours_in(place)
    }
  } by {
    walking.striking_adds_no_walking(twins.mistaken.day, team, twins.mistaken.searches, twins.at)
  }
}

// If the mistaken leader may make this change, both do. It's none if only the other is refused.
fn both_changed(take twins: Twins, change: Change) -> Twins? {
  claim result is not none

  if change == :strike_search(twins.at) { return twins }
  mistaken = changed(twins.mistaken, change) else return twins
  proof if change is not :strike_search(_) { correct_twin_is_allowed(twins, change) }
  match change {
    :strike_search(other) if other < twins.at => {
      Twins { mistaken, correct: try changed(twins.correct, change), at: twins.at - 1 }
    }
    :strike_search(other) => {
      Twins {
        mistaken,
        correct: try changed(twins.correct, :strike_search(other - 1)),
        at: twins.at,
      }
    }
    else => {
      at = twins.at
      correct = try changed(twins.correct, change)
      prove correct.searches == mistaken.searches.without(at) by { cases change }
      prove correct.areas == mistaken.areas by { cases change }
      prove correct.resources == mistaken.resources
          and correct.day == mistaken.day
          and correct.outside == mistaken.outside by {
        cases change
      }

      Twins { mistaken, correct, at }
    }
  }
}

// Recording a search, making any later changes and striking it out is the same as making just those
// changes. The plan is worked out from the exercise alone, so that's the same too.
pub fn is_as_if_never_recorded(
  start: Exercise,
  letter: Letter,
  by_team: [Hours],
  later: [Change],
) -> Bool {
  claim result

  mistaken = changed(start, :mark_searched(letter, by_team)) else return true
  var twins = Twins { mistaken, correct: start, at: start.searches.size }
  for change in later { twins = both_changed(twins, change) else return false }
  changed(twins.mistaken, :strike_search(twins.at)) == twins.correct
}
