// What each unsuccessful search did to the likelihoods.
import ./area { Area }
import ./beliefs { Search }
import ./chance { Chance }
import ./detection
import ./exercise { Exercise }

pub data Revision { search: Search, area: Area, before: Chance, after: Chance, outside: Chance }

// The oldest is first.
pub fn revisions(exercise: Exercise) -> List<Revision> {
  var now = exercise.first_beliefs(), found = List<Revision>()
  for search in exercise.searches {
    at = exercise.position(search.letter) else panic("a search is always of an area")
    before = now.in_area(at)
    now.weights[at] = detection.weight_after(now.weights[at], search.rate, search.hours)
    (after, outside) = (now.in_area(at), now.outside_all())
    found.push(Revision { search, area: exercise.areas[at], before, after, outside })
  }

  found
}

// The chance, by the first estimates, that the searches so far would have found the walker.
pub fn chance_so_far(exercise: Exercise) -> Chance {
  whole = exercise.first_beliefs().total()
  Chance { part: whole - exercise.beliefs().total(), whole }
}
