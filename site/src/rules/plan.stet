// The plan for what's left of today, with every figure that the page shows about it.
import ./allocation { Bid }
import ./area { Area, Letter }
import ./chance { Chance }
import ./detection { Curve, Hours, unfound }
import ./exercise { Exercise }

// `first_likelihood` is what it was before any search.
pub data Assignment {
  area: Area,
  likelihood: Chance,
  first_likelihood: Chance,
  curve: Curve,
  hours: Hours,
}

// The chance that the walker is here, and that this many team hours would find them.
pub fn Assignment.find_with(self, hours: Hours) -> Chance {
  Chance { part: @curve.found[hours], whole: @likelihood.whole }
}

pub fn Assignment.find(self) -> Chance { @find_with(@hours) }

// What one hour adds to the chance of a find. The first hour is 1.
pub fn Assignment.gain(self, hour: Int) -> Chance {
  Chance { part: @curve.gain(hour), whole: @likelihood.whole }
}

// The chance that this many team hours would spot a walker who is here.
pub fn Assignment.spot_with(self, hours: Hours) -> Chance {
  Chance { part: @curve.found[hours], whole: @likelihood.part }
}

pub data Plan {
  assignments: List<Assignment>,
  outside: Chance,
  first_outside: Chance,
  available: Hours,
}

pub fn Plan.new(exercise: Exercise) -> Plan {
  spec hours_given = result.assignments.map(assignment => assignment.hours)
  claim hours_given.sum() + exercise.hours_spent()
    <= exercise.resources.teams * exercise.resources.daylight
  claim if exercise.areas.any(place => place.fixed_hours is none) {
    hours_given.sum() + exercise.hours_spent()
      == exercise.resources.teams * exercise.resources.daylight
  }

  claim hours_given == allocation.allocate(bids_for(exercise), exercise.hours_left())
  claim result.assignments.map(assignment => assignment.area) == exercise.areas
  claim every at, assignment in result.assignments {
    assignment.likelihood == exercise.beliefs().in_area(at)
  }

  claim result.outside == exercise.beliefs().outside_all() and result.outside.part > 0

  (now, first) = (exercise.beliefs(), exercise.first_beliefs())
  bids = bids_for(exercise)
  available = exercise.hours_left()
  hours = allocation.allocate(bids, available)
  assignments = List.filled_by(bids.size, at => Assignment {
    area: exercise.areas[at],
    likelihood: now.in_area(at),
    first_likelihood: first.in_area(at),
    curve: bids[at].curve,
    hours: hours[at],
  })

  Plan { assignments, outside: now.outside_all(), first_outside: first.outside_all(), available }
}

// The plan as it would be if the leader hadn't overruled it.
pub fn Plan.unfixed(take exercise: Exercise) -> Plan {
  exercise.release_hours()
  Plan(exercise)
}

// The curves run for a whole day, so that there's still something to draw at dusk.
fn bids_for(exercise: Exercise) -> List<Bid> {
  claim result.size == exercise.areas.size
  claim allocation.all_reach(result, exercise.resources.team_hours())
  claim every at, place in exercise.areas {
    spec weight = exercise.beliefs().weights[at]
    spec rate = place.details.rate(exercise.resources.searchers)
    result[at].fixed == exercise.fixed_hours_left(at) and every hours in 0..=exercise.hours_left() {
      result[at].curve.found[hours] == weight - unfound(weight, rate, hours)
    }
  }

  weights = exercise.beliefs().weights
  List.filled_by(weights.size, at => {
    place = exercise.areas[at]
    rate = place.details.rate(exercise.resources.searchers)
    Bid {
      curve: Curve(weights[at], rate, exercise.resources.team_hours()),
      fixed: exercise.fixed_hours_left(at),
    }
  })
}

pub fn Plan.assignment_for(self, letter: Letter) -> read Assignment? {
  @assignments.first_where(assignment => assignment.area.letter == letter)
}

// The most that one area can be given without taking from another whose hours are fixed.
pub fn Plan.most_for(self, letter: Letter) -> Int {
  others = @assignments.filter(it => it.area.letter != letter and it.area.fixed_hours is not none)
  @available - others.sum(other => other.hours)
}

pub fn Plan.unassigned(self) -> Int { @available - @hours().sum() }

pub fn Plan.hours(self) -> List<Hours> { @assignments.map(assignment => assignment.hours) }

// The chance of a find, if each area were given these hours.
pub fn Plan.find_with(self, hours: [Hours]) -> Chance {
  var found = 0
  for at, assignment in @assignments { found += assignment.curve.found[hours[at]] }
  Chance { part: found, whole: @outside.whole }
}

pub fn Plan.find(self) -> Chance { @find_with(@hours()) }
