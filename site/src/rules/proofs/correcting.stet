// The proof that correcting a search leaves the exercise as if it had been recorded so in the first
// place, whatever the leader has done in between. The page doesn't run any of this.
import ../area { Letter }
import ../beliefs { Search }
import ../changes { Change, changed }
import ../detection { Hours }
import ../exercise { Exercise }

// Two leaders run the same exercise, and one of them has the wrong hours at `at` in the log.
type Twins { mistaken: Exercise, correct: Exercise, at: Size }
  claim @at < @mistaken.searches.size and @at < @correct.searches.size
  claim @correct.searches == @mistaken.searches.with_item_at(@at, @correct.searches[@at])
  claim differ_only_in_hours(@mistaken.searches[@at], @correct.searches[@at])
  claim @correct.resources == @mistaken.resources and @correct.day == @mistaken.day
  claim @correct.areas == @mistaken.areas and @correct.outside == @mistaken.outside

spec fn differ_only_in_hours(one: Search, other: Search) -> Bool {
  other == Search { ..one, hours: other.hours, by_team: other.by_team }
    and not one.by_team.is_empty()
    and not other.by_team.is_empty()
}

// If both leaders may make this change, both do. Neither strikes out the line in question.
fn both_changed(take twins: Twins, change: Change) -> Twins {
  if change == :strike_search(twins.at) { return twins }
  mistaken = changed(twins.mistaken, change) else return twins
  correct = changed(twins.correct, change) else return twins
  at = if change is :strike_search(other) and other < twins.at { twins.at - 1 } else { twins.at }
  Twins { mistaken, correct, at }
}

// Recording the wrong hours, making any later changes and correcting the hours is the same as
// recording the right ones and making those changes. That's never refused on the same day.
pub fn is_as_if_recorded_so(
  start: Exercise,
  letter: Letter,
  wrong: [Hours],
  right: [Hours],
  later: [Change],
) -> Bool {
  claim result

  mistaken = changed(start, :mark_searched(letter, wrong)) else return true
  correct = changed(start, :mark_searched(letter, right)) else return true
  var twins = Twins { mistaken, correct, at: start.searches.size }
  for change in later { twins = both_changed(twins, change) }
  line = twins.correct.searches[twins.at]
  after = changed(twins.mistaken, :correct_search(twins.at, line.by_team))
    else return line.day < twins.correct.day
  after == twins.correct
}
