// What a change to one area, or to its searches, would do. A dialog shows this before it's saved.
import ./chance { Chance }
import ./changes { Change, is_allowed }
import ./exercise { Exercise }

// The likelihoods that the area and the outside would have in the plan.
pub data Forecast { likelihood: Chance, outside: Chance }

// It's refused just as the change would be. A whole plan would be too slow to make at each key.
pub fn Forecast.new(exercise: Exercise, change: Change) -> Forecast {
  claim succeeds == is_allowed(exercise, change)

  var trial = copy exercise
  changes.apply(edit trial, change)
  at = area_of(change, trial) else panic("only a change to one area has a forecast")
  after = trial.beliefs()
  Forecast { likelihood: after.in_area(at), outside: after.outside_all() }
}

// The position of the area that a change was about, once it has been made.
fn area_of(change: Change, after: Exercise) -> Size? {
  match change {
    :add_area(_) | :take_area(_) => after.areas.size - 1
    :change_area(letter, _) | :mark_searched(letter, _) => after.position(letter)
    :correct_search(at, _) => after.position(after.searches[at].letter)
    else => none
  }
}
