// The proof that striking out a search leaves the exercise as if it had never been recorded,
// whatever the leader has done in between. The page doesn't run any of this.
import ../area { Letter }
import ../beliefs { Search }
import ../changes { Change, changed, is_allowed }
import ../detection { Hours }
import ../exercise { Exercise }
import ../resources { max_teams }
import ../walking

// Two leaders run the same exercise, and one of them has a search too many at `at` in the log.
type Twins { mistaken: Exercise, correct: Exercise, at: Size }
  claim @at < @mistaken.searches.size and @correct.searches == @mistaken.searches.without(@at)
  claim @correct.resources == @mistaken.resources and @correct.day == @mistaken.day
  claim @correct.areas == @mistaken.areas and @correct.outside == @mistaken.outside
  // Its area had just one walk that day.
  claim every search in @mistaken.searches {
    spec extra = @mistaken.searches[@at]
    if search.day == extra.day and search.letter == extra.letter { search.walk == extra.walk }
  }

// The search too many never leaves a team more time, even to get to its next area.
proof fn correct_twin_is_allowed(twins: Twins, change: Change) {
  require is_allowed(twins.mistaken, change)
    and change is not :strike_search(_) | :correct_search(_, _)
  claim is_allowed(twins.correct, change)

  prove every team in 0..max_teams {
    spec (with_it, without) = (twins.mistaken.team(team), twins.correct.team(team))
    with_it.hours_left <= without.hours_left and every area in twins.correct.areas {
      with_it.most_hours_in(area) <= without.most_hours_in(area)
    }
  } by {
    walking.less_searching_adds_no_walking(
      twins.mistaken.day, team, twins.mistaken.searches, twins.at, none,
    )
  }
}

// Nor does it leave a team more time in another line, which is at `line` in the correct log.
proof fn correct_twin_can_correct(twins: Twins, other: Size, line: Size, by_team: [Hours]) {
  require twins.mistaken.can_correct(other, by_team) and other != twins.at
  require line == if other < twins.at { other } else { other - 1 }
  claim twins.correct.can_correct(line, by_team)

  spec was = twins.mistaken.searches[other]
  spec corrected = Search { ..was, hours: by_team.sum(), by_team }
  spec log = twins.mistaken.searches.with_item_at(other, corrected)
  prove twins.correct.searches.with_item_at(line, corrected) == log.without(twins.at)
  prove every team in 0..max_teams {
    walking.walked_in(was.day, team, log.without(twins.at)) <= walking.walked_in(was.day, team, log)
  } by {
    walking.less_searching_adds_no_walking(was.day, team, log, twins.at, none)
  }
}

// If the mistaken leader may make this change, both do. It's none if only the other is refused.
fn both_changed(take twins: Twins, change: Change) -> Twins? {
  claim result is not none

  if change == :strike_search(twins.at) { return twins }
  mistaken = changed(twins.mistaken, change) else return twins
  match change {
    :strike_search(other) if other < twins.at => {
      Twins { mistaken, correct: try changed(twins.correct, change), at: twins.at - 1 }
    }
    :strike_search(other) => {
      Twins {
        mistaken,
        correct: try changed(twins.correct, :strike_search(other - 1)),
        at: twins.at,
      }
    }
    :correct_search(other, _) if other == twins.at => Twins { ..twins, mistaken }
    :correct_search(other, by_team) => {
      line = if other < twins.at { other } else { other - 1 }
      proof correct_twin_can_correct(twins, other, line, by_team)
      correct = try changed(twins.correct, :correct_search(line, by_team))
      Twins { mistaken, correct, at: twins.at }
    }
    else => {
      proof correct_twin_is_allowed(twins, change)
      at = twins.at
      correct = try changed(twins.correct, change)
      prove correct.searches == mistaken.searches.without(at) by { cases change }
      prove correct.areas == mistaken.areas by { cases change }
      prove correct.resources == mistaken.resources
          and correct.day == mistaken.day
          and correct.outside == mistaken.outside by {
        cases change
      }

      Twins { mistaken, correct, at }
    }
  }
}

// Recording a search, making any later changes and striking it out is the same as making just those
// changes. The plan is worked out from the exercise alone, so that's the same too.
pub fn is_as_if_never_recorded(
  start: Exercise,
  letter: Letter,
  by_team: [Hours],
  later: [Change],
) -> Bool {
  claim result

  mistaken = changed(start, :mark_searched(letter, by_team)) else return true
  var twins = Twins { mistaken, correct: start, at: start.searches.size }
  for change in later { twins = both_changed(twins, change) else return false }
  changed(twins.mistaken, :strike_search(twins.at)) == twins.correct
}
