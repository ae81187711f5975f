// What each unsuccessful search did to the likelihoods.
import ./area { Area }
import ./beliefs { Beliefs, Search }
import ./chance { Chance, is_at_most, is_uncertain }
import ./detection
import ./exercise { Exercise }
import ./plan { Plan }

pub type Revision {
  pub readonly search: Search,
  pub readonly area: Area,
  pub readonly before: Chance,
  pub readonly after: Chance,
  pub readonly outside: Chance,
}
  // A line of the log never shows a rise, an empty area, or no chance of being outside.
  claim is_at_most(@after, @before) and is_uncertain(@after) and @outside.part > 0

// What a plan would go by, if the log had only its first `count` searches.
pub spec fn beliefs_after(exercise: Exercise, count: Int) -> Beliefs {
  require 0 <= count <= exercise.searches.size

  Beliefs(exercise.areas, exercise.outside, exercise.searches[..count])
}

pub spec fn is_true_line(exercise: Exercise, line: Int, revision: Revision) -> Bool {
  require 0 <= line < exercise.searches.size

  at = exercise.position(exercise.searches[line].letter) else return false
  revision.search == exercise.searches[line]
    and revision.area == exercise.areas[at]
    and revision.before == beliefs_after(exercise, line).in_area(at)
    and revision.after == beliefs_after(exercise, line + 1).in_area(at)
    and revision.outside == beliefs_after(exercise, line + 1).outside_all()
}

// The oldest is first.
pub fn revisions(exercise: Exercise) -> List<Revision> {
  claim result.size == exercise.searches.size
  claim every line, revision in result { is_true_line(exercise, line, revision) }

  var now = exercise.first_beliefs(), found = List<Revision>()
  for line, search in exercise.searches {
    // Starting each line afresh would be slow, so `now` is carried along.
    invariant now == beliefs_after(exercise, line) and found.size == line

    at = exercise.position(search.letter) else panic("a search is always of an area")
    before = now.in_area(at)
    now.weights[at] = detection.weight_after(now.weights[at], search.rate, search.hours)
    proof beliefs.last_search(exercise.areas, exercise.outside, exercise.searches[..line + 1], at)
    prove now == beliefs_after(exercise, line + 1)
    (after, outside) = (now.in_area(at), now.outside_all())
    found.push(Revision { search, area: exercise.areas[at], before, after, outside })
  }

  found
}

// The newest line of the log has the likelihoods that the plan and the top bar show.
pub proof fn log_ends_at_the_plan(exercise: Exercise) {
  require exercise.searches.size > 0

  spec newest = revisions(exercise)[exercise.searches.size - 1]
  claim if Plan(exercise) returns today {
    newest.outside == today.outside and every assignment in today.assignments {
      if assignment.area.letter == newest.search.letter { assignment.likelihood == newest.after }
    }
  }
}

// The chance, by the first estimates, that the searches so far would have found the walker.
pub fn chance_so_far(exercise: Exercise) -> Chance {
  claim never panics
  claim result.part < result.whole
  claim if exercise.searches.is_empty() { result.part == 0 }

  // This is Bayes' rule for the outside, where no search can find anyone: its first chance is the
  // plan's, times the chance that the searches would have found nothing.
  claim if Plan(exercise) returns today {
    today.first_outside.part * today.outside.whole * result.whole
      == today.outside.part * (result.whole - result.part) * today.first_outside.whole
  }

  whole = exercise.first_beliefs().total()
  Chance { part: whole - exercise.beliefs().total(), whole }
}
