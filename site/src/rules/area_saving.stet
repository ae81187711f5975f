// Saving a new or an edited area, but only on the figures that its dialog showed.
import ./area { Area, Details, Identity, max_areas }
import ./chance { Chance }
import ./changes { Change, changed }
import ./exercise { Exercise }
import ./forecast { Forecast }
import ./plan { Plan }
import ./refusal { Refusal }

pub type Saving = new(Details, is_from_outside: Bool) | edited(Identity, Details)

spec fn is_allowed(exercise: Exercise, saving: Saving) -> Bool {
  match saving {
    :new(details, is_from_outside) => exercise.areas.size < max_areas
      and (not is_from_outside or details.estimate < exercise.outside)
    :edited(which, details) => exercise.position(which.letter) is some(at)
      and exercise.areas[at].details.name == which.name
      and (exercise.areas[at].details.walk == details.walk
        or not exercise.was_searched_today(which.letter))
  }
}

// It's refused if the area that was edited has gone.
pub fn Saving.as_change(self, exercise: Exercise) -> Change {
  claim is_allowed(exercise, self) == (succeeds and changes.is_allowed(exercise, result))

  match self {
    :new(details, true) => :take_area(details)
    :new(details, false) => :add_area(details)
    :edited(which, details) => :change_area(exercise.letter_of(which), details)
  }
}

// The change that saves the area. The leader saw `outside_before` and `shown`, and another tab may
// have changed those figures since.
pub fn change_as_shown(
  start: Exercise,
  saving: Saving,
  outside_before: Chance,
  shown: Forecast,
) -> Change {
  spec at = match saving {
    :new(_, _) => start.areas.size
    :edited(which, _) => start.position(which.letter) else 0
  }

  claim succeeds
    == (saving.as_change(start) returns change
      and Forecast(start, change) returns figures
      and figures == shown
      and start.beliefs().outside_all() == outside_before)
  claim if succeeds {
    changed(start, result) is some(saved)
      and saved.searches == start.searches
      and (saved.resources == start.resources and saved.day == start.day)
  }

  claim if succeeds
      and changed(start, result) is some(saved)
      and saving is :new(details, is_from_outside) {
    spec taken = if is_from_outside { details.estimate } else { 0 }
    saved.outside == start.outside - taken
      and saved.areas.size == start.areas.size + 1
      and saved.areas.starts_with(start.areas)
      and saved.areas[at].details == details
  }

  claim if succeeds
      and changed(start, result) is some(saved)
      and saving is :edited(which, details) {
    start.areas[at].identity() == which
      and saved.outside == start.outside
      and saved.areas == start.areas.with_item_at(at, Area { ..start.areas[at], details })
  }

  // What was shown is what the plan has before the change, and after it.
  claim if succeeds and Plan(start) returns before { before.outside == outside_before }
  claim if succeeds and changed(start, result) is some(saved) and Plan(saved) returns after {
    after.outside == shown.outside and after.assignments[at].likelihood == shown.likelihood
  }

  change = saving.as_change(start)
  if Forecast(start, change) != shown or start.beliefs().outside_all() != outside_before {
    fail if saving is :new(_, _) { Refusal.outdated_new_area } else { Refusal.outdated_area_edit }
  }

  change
}
