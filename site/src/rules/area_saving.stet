// Saving a new or an edited area, and the figures that its dialog shows beforehand.
import ./area { Area, Details, Identity, max_areas }
import ./chance { Chance }
import ./exercise { Exercise }
import ./plan { Plan }
import ./refusal { Refusal }

pub type Saving = new(Details, is_from_outside: Bool) | edited(Identity, Details)

// The likelihood that the area would have in the plan, and what saving it would do to the
// outside's.
pub data Forecast { likelihood: Chance, outside_before: Chance, outside_after: Chance }

spec fn is_allowed(exercise: Exercise, saving: Saving) -> Bool {
  match saving {
    :new(details, is_from_outside) => exercise.areas.size < max_areas
      and (not is_from_outside or details.estimate < exercise.outside)
    :edited(which, details) => exercise.position(which.letter) is some(at)
      and exercise.areas[at].details.name == which.name
      and (exercise.areas[at].details.walk == details.walk
        or not exercise.was_searched_today(which.letter))
  }
}

// Returns the area's position.
fn save(edit exercise: Exercise, saving: Saving) -> Size {
  match saving {
    :new(details, is_from_outside) => {
      if is_from_outside { exercise.take_area(details) } else { exercise.add_area(details) }
      exercise.areas.size - 1
    }
    :edited(which, details) => {
      exercise.change_area(exercise.letter_of(which), details)
      exercise.position(which.letter) else panic("an area keeps its letter")
    }
  }
}

// It's refused just as saving the area would be. A whole plan would be too slow to make at each
// key.
pub fn forecast(exercise: Exercise, saving: Saving) -> Forecast {
  claim succeeds == is_allowed(exercise, saving)

  var trial = copy exercise
  at = save(edit trial, saving)
  after = trial.beliefs()
  Forecast {
    likelihood: after.in_area(at),
    outside_before: exercise.beliefs().outside_all(),
    outside_after: after.outside_all(),
  }
}

// `shown` is what the leader saw. Another tab may have changed the figures since.
pub fn save_as_shown(edit exercise: Exercise, saving: Saving, shown: Forecast) {
  spec start = old exercise
  spec at = match saving {
    :new(_, _) => start.areas.size
    :edited(which, _) => start.position(which.letter) else 0
  }

  claim succeeds == (forecast(start, saving) returns figures and figures == shown)
  claim if fails { identical(exercise, start) }
  claim exercise.searches == start.searches
    and (exercise.resources == start.resources and exercise.day == start.day)
  claim if succeeds and saving is :new(details, is_from_outside) {
    spec taken = if is_from_outside { details.estimate } else { 0 }
    exercise.outside == start.outside - taken
      and exercise.areas.size == start.areas.size + 1
      and exercise.areas.starts_with(start.areas)
      and exercise.areas[at].details == details
  }

  claim if succeeds and saving is :edited(which, details) {
    start.areas[at].identity() == which
      and exercise.outside == start.outside
      and exercise.areas == start.areas.with_item_at(at, Area { ..start.areas[at], details })
  }

  // What was shown is what the plan had before, and has now.
  claim if succeeds and Plan(start) returns before { before.outside == shown.outside_before }
  claim if succeeds and Plan(exercise) returns after {
    after.outside == shown.outside_after and after.assignments[at].likelihood == shown.likelihood
  }

  if forecast(exercise, saving) != shown {
    fail if saving is :new(_, _) { Refusal.outdated_new_area } else { Refusal.outdated_area_edit }
  }

  _ = save(edit exercise, saving)
}
