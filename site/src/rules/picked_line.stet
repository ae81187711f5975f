// A line of the log that the leader has picked, to strike it out or to correct it.
import ./beliefs { Search }
import ./changes { Change, changed }
import ./detection { Hours }
import ./exercise { Exercise }
import ./refusal { Refusal }

// Two searches can be alike, so a line is known by its position in the log that the leader saw.
pub data PickedLine { at: Size, seen: List<Search> }

pub fn PickedLine.search(self) -> read Search { @seen[@at] }

// Another tab may have added lines since. If it has altered any, this may be another search's
// position now.
fn PickedLine.is_still_in(self, exercise: Exercise) -> Bool {
  @at < @seen.size and exercise.searches.starts_with(@seen)
}

pub fn PickedLine.striking(self, exercise: Exercise) -> Change {
  claim succeeds == (@at < @seen.size and exercise.searches.starts_with(@seen))
  claim if succeeds {
    result == :strike_search(@at)
      and changed(exercise, result)?.searches == exercise.searches.without(@at)
  }

  if not @is_still_in(exercise) { fail Refusal.outdated_strike_out }
  :strike_search(@at)
}

pub fn PickedLine.correcting(self, exercise: Exercise, by_team: [Hours]) -> Change {
  claim succeeds == (@at < @seen.size and exercise.searches.starts_with(@seen))
  claim if succeeds {
    result is :correct_search(at, hours) and at == @at and hours == by_team
  }

  if not @is_still_in(exercise) { fail Refusal.outdated_correction }
  :correct_search(@at, by_team)
}
