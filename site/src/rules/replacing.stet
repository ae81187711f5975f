// Replacing the whole exercise or its log. Undo can't take that back after a reload, so the leader
// has to agree to it if there's any work to lose.
import ./example
import ./exercise { Exercise }
import ./refusal { Refusal }

pub type Replacement = restart | blank | example | file(Exercise)

pub fn replaced(take open: Exercise, replacement: Replacement) -> Exercise {
  match replacement {
    :restart => open.restart()
    :blank => open = Exercise.blank()
    :example => open = example.lost_walker()
    :file(other) => open = other
  }

  open
}

pub fn has_to_ask(open: Exercise, replacement: Replacement) -> Bool {
  if replacement is :restart { return not open.searches.is_empty() }
  open != example.lost_walker() and open != Exercise.blank() and open != replaced(open, replacement)
}

// `given_up` is the exercise that the leader was asked about. Another tab may have changed it
// since.
pub fn replace_whole(edit open: Exercise, replacement: Replacement, given_up: Exercise?) {
  claim succeeds == (given_up == old open or not has_to_ask(old open, replacement))
  claim open == if fails { old open } else { replaced(old open, replacement) }

  // Unless the leader gave up just this exercise, no search goes, and no area but the example's.
  claim if given_up != old open {
    open.searches.starts_with(old open.searches)
      and (old open == example.lost_walker()
        or old open.areas.size == 0
        or open.areas.map(area => area.details) == (old open.areas).map(area => area.details))
  }

  if given_up != open and has_to_ask(open, replacement) { fail Refusal.not_given_up }
  open = replaced(open, replacement)
}
