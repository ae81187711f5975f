// Adding an area, and the figures that its dialog shows beforehand.
import ./area { Details, max_areas }
import ./chance { Chance }
import ./exercise { Exercise, Refusal }
import ./plan { Plan }

pub data NewArea { details: Details, is_from_outside: Bool }

// The likelihood that a new area would have in the plan, and what it would do to the outside's.
pub data Forecast { likelihood: Chance, outside_before: Chance, outside_after: Chance }

spec fn is_allowed(exercise: Exercise, new: NewArea) -> Bool {
  exercise.areas.size < max_areas
    and (not new.is_from_outside or new.details.estimate < exercise.outside)
}

fn add(edit exercise: Exercise, new: NewArea) {
  if new.is_from_outside { exercise.take_area(new.details) } else { exercise.add_area(new.details) }
}

// It's refused just as adding the area would be. A whole plan would be too slow to make at each
// key.
pub fn forecast(exercise: Exercise, new: NewArea) -> Forecast {
  claim succeeds == is_allowed(exercise, new)

  var trial = copy exercise
  add(edit trial, new)
  after = trial.beliefs()
  Forecast {
    likelihood: after.in_area(exercise.areas.size),
    outside_before: exercise.beliefs().outside_all(),
    outside_after: after.outside_all(),
  }
}

// `shown` is what the leader saw. Another tab may have changed the figures since.
pub fn add_as_shown(edit exercise: Exercise, new: NewArea, shown: Forecast) {
  spec start = old exercise
  claim succeeds == (forecast(start, new) returns figures and figures == shown)
  claim if fails { identical(exercise, start) }
  claim exercise.searches == start.searches
    and (exercise.resources == start.resources and exercise.day == start.day)
  claim if succeeds {
    spec taken = if new.is_from_outside { new.details.estimate } else { 0 }
    exercise.outside == start.outside - taken
      and exercise.areas.size == start.areas.size + 1
      and exercise.areas.starts_with(start.areas)
      and exercise.areas[start.areas.size].details == new.details
  }

  // What was shown is what the plan had before, and has now.
  claim if succeeds and Plan(start) returns before { before.outside == shown.outside_before }
  claim if succeeds and Plan(exercise) returns after {
    after.outside == shown.outside_after
      and after.assignments[start.areas.size].likelihood == shown.likelihood
  }

  if forecast(exercise, new) != shown { fail Refusal.figures_have_changed }
  add(edit exercise, new)
}
