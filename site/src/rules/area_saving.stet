// Saving a new or an edited area, and the figures that its dialog shows beforehand.
import ./area { Area, Details, Identity, max_areas }
import ./chance { Chance }
import ./changes { Change, changed }
import ./exercise { Exercise }
import ./plan { Plan }
import ./refusal { Refusal }

pub type Saving = new(Details, is_from_outside: Bool) | edited(Identity, Details)

// The likelihood that the area would have in the plan, and what saving it would do to the
// outside's.
pub data Forecast { likelihood: Chance, outside_before: Chance, outside_after: Chance }

spec fn is_allowed(exercise: Exercise, saving: Saving) -> Bool {
  match saving {
    :new(details, is_from_outside) => exercise.areas.size < max_areas
      and (not is_from_outside or details.estimate < exercise.outside)
    :edited(which, details) => exercise.position(which.letter) is some(at)
      and exercise.areas[at].details.name == which.name
      and (exercise.areas[at].details.walk == details.walk
        or not exercise.was_searched_today(which.letter))
  }
}

// It's refused if the area that was edited has gone.
fn Saving.as_change(self, exercise: Exercise) -> Change {
  match self {
    :new(details, true) => :take_area(details)
    :new(details, false) => :add_area(details)
    :edited(which, details) => :change_area(exercise.letter_of(which), details)
  }
}

// It's refused just as saving the area would be. A whole plan would be too slow to make at each
// key.
pub fn forecast(exercise: Exercise, saving: Saving) -> Forecast {
  claim succeeds == is_allowed(exercise, saving)

  var trial = copy exercise
  changes.apply(edit trial, saving.as_change(exercise))
  at = match saving {
    :new(_, _) => exercise.areas.size
    :edited(which, _) => trial.position(which.letter) else panic("an area keeps its letter")
  }

  after = trial.beliefs()
  Forecast {
    likelihood: after.in_area(at),
    outside_before: exercise.beliefs().outside_all(),
    outside_after: after.outside_all(),
  }
}

// The change that saves the area. `shown` is what the leader saw, and another tab may have changed
// the figures since.
pub fn change_as_shown(start: Exercise, saving: Saving, shown: Forecast) -> Change {
  spec at = match saving {
    :new(_, _) => start.areas.size
    :edited(which, _) => start.position(which.letter) else 0
  }

  claim succeeds == (forecast(start, saving) returns figures and figures == shown)
  claim if succeeds {
    changed(start, result) is some(saved)
      and saved.searches == start.searches
      and (saved.resources == start.resources and saved.day == start.day)
  }

  claim if succeeds
      and changed(start, result) is some(saved)
      and saving is :new(details, is_from_outside) {
    spec taken = if is_from_outside { details.estimate } else { 0 }
    saved.outside == start.outside - taken
      and saved.areas.size == start.areas.size + 1
      and saved.areas.starts_with(start.areas)
      and saved.areas[at].details == details
  }

  claim if succeeds
      and changed(start, result) is some(saved)
      and saving is :edited(which, details) {
    start.areas[at].identity() == which
      and saved.outside == start.outside
      and saved.areas == start.areas.with_item_at(at, Area { ..start.areas[at], details })
  }

  // What was shown is what the plan has before the change, and after it.
  claim if succeeds and Plan(start) returns before { before.outside == shown.outside_before }
  claim if succeeds and changed(start, result) is some(saved) and Plan(saved) returns after {
    after.outside == shown.outside_after and after.assignments[at].likelihood == shown.likelihood
  }

  if forecast(start, saving) != shown {
    fail if saving is :new(_, _) { Refusal.outdated_new_area } else { Refusal.outdated_area_edit }
  }

  saving.as_change(start)
}
