// The proof that striking out a search leaves the exercise as if it had never been recorded,
// whatever the leader has done in between. The page doesn't run any of this.
import ../area { Details, Estimate, Letter, max_areas }
import ../beliefs { Search, last_day }
import ../detection { Hours }
import ../exercise { Exercise }
import ../resources { Resources, max_teams }
import ../walking

// Every change that session.stet makes, apart from those that replace the whole log.
pub type Change =
  | set_resources(Resources)
  | set_outside(Estimate)
  | set_estimate(Letter, Estimate)
  | add_area(Details)
  | take_area(Details)
  | change_area(Letter, Details)
  | remove_area(Letter)
  | return_area(Letter)
  | fix_hours(Letter, Hours)
  | release_hours
  | mark_searched(Letter, by_team: List<Hours>)
  | strike_search(Size)
  | correct_search(Size, by_team: List<Hours>)
  | start_next_day

spec fn is_allowed(exercise: Exercise, change: Change) -> Bool {
  match change {
    :set_resources(resources) => every team in 0..max_teams {
      exercise.hours_spent_by(team) <= resources.hours_for(team)
    }
    :add_area(_) => exercise.areas.size < max_areas
    :take_area(details) => exercise.areas.size < max_areas and details.estimate < exercise.outside
    :change_area(letter, details) => exercise.position(letter) is some(at)
      and (exercise.areas[at].details.walk == details.walk
        or not exercise.was_searched_today(letter))
    :remove_area(letter) =>
      exercise.position(letter) is not none and not exercise.was_searched(letter)
    :return_area(letter) => exercise.position(letter) is some(at)
      and not exercise.was_searched(letter)
      and exercise.outside + exercise.areas[at].details.estimate <= 100
    :fix_hours(letter, _) => exercise.position(letter) is not none
    :mark_searched(letter, by_team) => exercise.position(letter) is some(at)
      and by_team.sum() >= 1
      and exercise.has_hours_for(exercise.areas[at], by_team)
    :strike_search(at) => at < exercise.searches.size
    :correct_search(at, by_team) => exercise.can_correct(at, by_team)
    :start_next_day => exercise.day < last_day
    :set_outside(_) | :set_estimate(_, _) | :release_hours => true
  }
}

// Returns none if the change is refused.
pub fn changed(take exercise: Exercise, change: Change) -> Exercise? {
  claim (result is not none) == is_allowed(old exercise, change)

  // Whatever is changed, each search that's still in the log keeps its day and its area. It keeps
  // its teams' hours too, unless it's the one that's corrected.
  claim if result is some(after) {
    spec before = (old exercise).searches
    spec kept = if change is :strike_search(struck) { before.without(struck) } else { before }
    kept.size <= after.searches.size and every at, search in kept {
      spec is_corrected = change is :correct_search(line, _) and line == at
      after.searches[at] == Search {
        ..search,
        hours: if is_corrected { after.searches[at].hours } else { search.hours },
        by_team: if is_corrected { after.searches[at].by_team } else { search.by_team },
        uses_fixed_hours: after.searches[at].uses_fixed_hours,
        is_before_fixing: after.searches[at].is_before_fixing,
      }
    }
  }

  {
    match change {
      :set_resources(resources) => exercise.set_resources(resources)
      :set_outside(estimate) => exercise.set_outside(estimate)
      :set_estimate(letter, estimate) => exercise.set_estimate(letter, estimate)
      :add_area(details) => exercise.add_area(details)
      :take_area(details) => exercise.take_area(details)
      :change_area(letter, details) => exercise.change_area(letter, details)
      :remove_area(letter) => exercise.remove_area(letter)
      :return_area(letter) => exercise.return_area(letter)
      :fix_hours(letter, hours) => exercise.fix_hours(letter, hours)
      :release_hours => exercise.release_hours()
      :mark_searched(letter, by_team) => exercise.mark_searched(letter, by_team)
      :strike_search(at) => exercise.strike_search(at, copy exercise.searches)
      :correct_search(at, by_team) => exercise.correct_search(at, copy exercise.searches, by_team)
      :start_next_day => exercise.start_next_day()
    }
  } catch _ {
    return none
  }

  exercise
}

// Two leaders run the same exercise, and one of them has a search too many at `at` in the log.
type Twins { mistaken: Exercise, correct: Exercise, at: Size }
  claim @at < @mistaken.searches.size and @correct.searches == @mistaken.searches.without(@at)
  claim @correct.resources == @mistaken.resources and @correct.day == @mistaken.day
  claim @correct.areas == @mistaken.areas and @correct.outside == @mistaken.outside
  // Its area had just one walk that day.
  claim every search in @mistaken.searches {
    spec extra = @mistaken.searches[@at]
    if search.day == extra.day and search.letter == extra.letter { search.walk == extra.walk }
  }

// The search too many never leaves a team more time, even to get to its next area.
proof fn correct_twin_is_allowed(twins: Twins, change: Change) {
  require is_allowed(twins.mistaken, change)
    and change is not :strike_search(_) | :correct_search(_, _)
  claim is_allowed(twins.correct, change)

  prove every team in 0..max_teams {
    spec (with_it, without) = (twins.mistaken.team(team), twins.correct.team(team))
    with_it.hours_left <= without.hours_left and every place in twins.correct.areas {
      with_it.most_hours_in(place) <= without.most_hours_in(place)
    }
  } by {
    walking.less_searching_adds_no_walking(
      twins.mistaken.day, team, twins.mistaken.searches, twins.at, none,
    )
  }
}

// Nor does it leave a team more time in another line, which is at `line` in the correct log.
proof fn correct_twin_can_correct(twins: Twins, other: Size, line: Size, by_team: [Hours]) {
  require twins.mistaken.can_correct(other, by_team) and other != twins.at
  require line == if other < twins.at { other } else { other - 1 }
  claim twins.correct.can_correct(line, by_team)

  spec was = twins.mistaken.searches[other]
  spec corrected = Search { ..was, hours: by_team.sum(), by_team }
  spec log = twins.mistaken.searches.with_item_at(other, corrected)
  prove twins.correct.searches.with_item_at(line, corrected) == log.without(twins.at)
  prove every team in 0..max_teams {
    walking.walked_in(was.day, team, log.without(twins.at)) <= walking.walked_in(was.day, team, log)
  } by {
    walking.less_searching_adds_no_walking(was.day, team, log, twins.at, none)
  }
}

// If the mistaken leader may make this change, both do. It's none if only the other is refused.
fn both_changed(take twins: Twins, change: Change) -> Twins? {
  claim result is not none

  if change == :strike_search(twins.at) { return twins }
  mistaken = changed(twins.mistaken, change) else return twins
  match change {
    :strike_search(other) if other < twins.at => {
      Twins { mistaken, correct: try changed(twins.correct, change), at: twins.at - 1 }
    }
    :strike_search(other) => {
      Twins {
        mistaken,
        correct: try changed(twins.correct, :strike_search(other - 1)),
        at: twins.at,
      }
    }
    :correct_search(other, _) if other == twins.at => Twins { ..twins, mistaken }
    :correct_search(other, by_team) => {
      line = if other < twins.at { other } else { other - 1 }
      proof correct_twin_can_correct(twins, other, line, by_team)
      correct = try changed(twins.correct, :correct_search(line, by_team))
      Twins { mistaken, correct, at: twins.at }
    }
    else => {
      proof correct_twin_is_allowed(twins, change)
      at = twins.at
      correct = try changed(twins.correct, change)
      prove correct.searches == mistaken.searches.without(at) by { cases change }
      prove correct.areas == mistaken.areas by { cases change }
      prove correct.resources == mistaken.resources
          and correct.day == mistaken.day
          and correct.outside == mistaken.outside by {
        cases change
      }

      Twins { mistaken, correct, at }
    }
  }
}

// Recording a search, making any later changes and striking it out is the same as making just those
// changes. The plan is worked out from the exercise alone, so that's the same too.
pub fn is_as_if_never_recorded(
  start: Exercise,
  letter: Letter,
  by_team: [Hours],
  later: [Change],
) -> Bool {
  claim result

  mistaken = changed(start, :mark_searched(letter, by_team)) else return true
  var twins = Twins { mistaken, correct: start, at: start.searches.size }
  for change in later { twins = both_changed(twins, change) else return false }
  changed(twins.mistaken, :strike_search(twins.at)) == twins.correct
}
