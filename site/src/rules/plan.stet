// The plan for what's left of today, with every figure that the page shows about it.
import ./allocation { Bid }
import ./area { Area, Letter }
import ./chance { Chance }
import ./detection { Curve, Hours, Rate, max_weight, unfound }
import ./dispatch
import ./exercise { Exercise }
import ./fixed_orders
import ./log_gains { LogGains }
import ./orders { Field, Orders, totals }

// Whole weights round a slight enough chance down to nothing, which would read as "certainly
// empty". So any hours at all are shown as finding one unit of weight or more.
fn at_least_slight(found: Int, hours: Int) -> Int {
  if hours > 0 { max(1, found) } else { found }
}

// `first_likelihood` is what it was before any search. `hours` are of searching, and `walking` is
// what the teams spend on getting there. `fixed` is what's left of the hours that the leader fixed.
pub type Assignment {
  pub readonly area: Area,
  pub readonly likelihood: Chance,
  pub readonly first_likelihood: Chance,
  pub readonly rate: Rate,
  pub readonly curve: Curve,
  pub readonly log_gains: LogGains,
  pub readonly hours: Hours,
  pub readonly walking: Int,
  pub readonly fixed: Hours?,
}
  claim @hours < @curve.found.size
  // No number of hours is certain to spot the walker.
  claim every found in @curve.found { found < @likelihood.part }

// The chance that the walker is here, and that this many team hours would find them.
pub fn Assignment.find_with(self, hours: Hours) -> Chance {
  require hours < @curve.found.size
  claim never panics
  claim result.part == max(@curve.found[hours], min(1, hours)) and result.whole == @likelihood.whole

  // However well an area has been searched, it's never shown as hopeless.
  claim (result.part == 0) == (hours == 0)

  Chance { part: at_least_slight(@curve.found[hours], hours), whole: @likelihood.whole }
}

pub fn Assignment.find(self) -> Chance { @find_with(@hours) }

// The fixed hours that don't fit.
pub fn Assignment.missing(self) -> Int { (@fixed else @hours) - @hours }

// What one hour adds to the chance of a find. The first hour is 1.
pub fn Assignment.gain(self, hour: Int) -> Chance {
  claim result.part > 0

  Chance { part: at_least_slight(@curve.gain(hour), 1), whole: @likelihood.whole }
}

// The chance that this many team hours would spot a walker who is here. Earlier searches don't
// change that, so it's worked out on the largest weight, and not on what they've left of this one.
pub fn Assignment.spot_with(self, hours: Hours) -> Chance {
  claim result.whole - result.part == unfound(max_weight, @rate, hours)
    and result.whole == max_weight
  claim result.part < result.whole
  claim (result.part == 0) == (hours == 0)

  Chance { part: max_weight - detection.weight_after(max_weight, @rate, hours), whole: max_weight }
}

pub type Plan {
  pub readonly assignments: List<Assignment>,
  pub readonly outside: Chance,
  pub readonly first_outside: Chance,
  pub readonly available: Hours,
  pub readonly field: Field,
  pub readonly orders: Orders,
}
  // Each team has time for its orders, and the areas' hours are just what those come to.
  claim @field.can_carry_out(@orders)
  claim @field.areas == @assignments.map(assignment => assignment.area)
  claim totals(@orders) == @assignments.map(assignment => assignment.hours)
  // The likelihoods and the outside chance make exactly 100%.
  claim every assignment in @assignments { assignment.likelihood.whole == @outside.whole }
  claim @assignments.sum(assignment => assignment.likelihood.part) + @outside.part == @outside.whole

pub fn Plan.new(exercise: Exercise) -> Plan {
  spec hours_given = result.assignments.map(assignment => assignment.hours)
  claim hours_given.sum() + exercise.hours_spent()
    <= exercise.resources.teams * exercise.resources.daylight
  claim result.field == exercise.field()
  claim if not exercise.has_walks() and exercise.areas.any(area => area.fixed_hours is none) {
    hours_given.sum() + exercise.hours_spent()
      == exercise.resources.teams * exercise.resources.daylight
  }

  // An area whose hours are fixed gets just those, as long as they all fit.
  claim if not exercise.has_walks()
      and range_list(0, exercise.areas.size).sum(at => exercise.fixed_hours_left(at) else 0)
        <= exercise.hours_left() {
    every at, given in hours_given {
      exercise.fixed_hours_left(at) is none or exercise.fixed_hours_left(at) == given
    }
  }

  claim if not exercise.has_walks() {
    hours_given == allocation.allocate(bids_for(exercise), exercise.hours_left())
  }

  claim result.assignments.map(assignment => assignment.area) == exercise.areas
  claim every at, assignment in result.assignments {
    assignment.likelihood == exercise.beliefs().in_area(at)
      and assignment.rate == exercise.areas[at].details.rate(exercise.resources.searchers)
  }

  // The curves that are drawn are the ones that the hours were handed out by, if there are no
  // walks.
  claim result.assignments.map(assignment => assignment.curve)
    == bids_for(exercise).map(bid => bid.curve)
  claim every at, assignment in result.assignments {
    assignment.first_likelihood == exercise.first_beliefs().in_area(at)
  }

  claim every assignment in result.assignments {
    exercise.resources.team_hours() < assignment.curve.found.size
  }

  claim result.first_outside == exercise.first_beliefs().outside_all()
  claim result.available == exercise.hours_left()
  claim result.outside == exercise.beliefs().outside_all() and result.outside.part > 0

  (now, first) = (exercise.beliefs(), exercise.first_beliefs())
  bids = bids_for(exercise)
  (available, field) = (exercise.hours_left(), exercise.field())
  orders = orders_for(exercise, bids)
  hours = totals(orders)
  assignments = List.filled_by(bids.size, at => Assignment {
    area: exercise.areas[at],
    likelihood: now.in_area(at),
    first_likelihood: first.in_area(at),
    rate: exercise.areas[at].details.rate(exercise.resources.searchers),
    curve: bids[at].curve,
    log_gains: bids[at].log_gains,
    hours: hours[at],
    walking: field.walking_to(exercise.areas[at], orders[at]),
    fixed: bids[at].fixed,
  })

  Plan {
    assignments,
    outside: now.outside_all(),
    first_outside: first.outside_all(),
    available,
    field,
    orders,
  }
}

fn orders_for(exercise: Exercise, bids: [Bid]) -> Orders {
  proved require bids.size == exercise.areas.size
    and allocation.all_reach(bids, exercise.hours_left())
  claim exercise.field().can_carry_out(result)
  claim result.size == exercise.areas.size and totals(result).sum() <= exercise.hours_left()
  claim if not exercise.has_walks() {
    totals(result) == allocation.allocate(bids, exercise.hours_left())
  }

  field = exercise.field()
  if exercise.has_walks() { return dispatch.orders_for(exercise) }
  field.dealt(allocation.allocate(bids, exercise.hours_left()))
}

// The plan as it would be if the leader hadn't overruled it.
pub fn Plan.unfixed(exercise: Exercise) -> Plan { Plan(released(exercise)) }

pub fn released(take exercise: Exercise) -> Exercise {
  exercise.release_hours()
  exercise
}

// How many of the hours that a plan leaves out are ranked after its own.
pub fn hours_to_rank_after(planned: Int) -> Int { max(8, planned / 4) }

// The curves run for a whole day, so that there's still something to draw at dusk. They go on past
// that, since an area that has every hour may deserve the next ones too.
pub fn bids_for(exercise: Exercise) -> List<Bid> {
  claim result.size == exercise.areas.size
  claim allocation.all_reach(result, exercise.resources.team_hours())
  claim every at, area in exercise.areas {
    spec weight = exercise.beliefs().weights[at]
    spec rate = area.details.rate(exercise.resources.searchers)
    result[at].fixed == exercise.fixed_hours_left(at)
      and every hours in 0..=exercise.resources.team_hours() {
        result[at].curve.found[hours] == weight - unfound(weight, rate, hours)
      }
  }

  (weights, day) = (exercise.beliefs().weights, exercise.resources.team_hours())
  List.filled_by(weights.size, at => {
    area = exercise.areas[at]
    rate = area.details.rate(exercise.resources.searchers)
    Bid {
      curve: Curve(weights[at], rate, u16(day + hours_to_rank_after(day))),
      log_gains: LogGains(area, rate, exercise.searches),
      fixed: exercise.fixed_hours_left(at),
    }
  })
}

pub fn Plan.assignment_for(self, letter: Letter) -> read Assignment? {
  @assignments.first_where(assignment => assignment.area.letter == letter)
}

// Whether an area could be fixed at an hour more, without taking from another whose hours are
// fixed.
pub fn Plan.has_room_in(self, letter: Letter) -> Bool {
  raised = @assignments.find_where(it => it.area.letter == letter) else return false
  var least = @assignments.map(it => if it.fixed is none { 0 } else { it.hours })
  if least.sum() - least[raised] + @assignments[raised].hours >= @available { return false }
  if @field.areas.all(area => area.details.walk == 0) { return true }

  least[raised] = @assignments[raised].hours + 1
  var wanted = @assignments.map(it => it.fixed)
  wanted[raised] = least[raised]
  fitted = totals(fixed_orders.fitted_afresh(@field, wanted))
  List.filled_by(least.size, at => fitted[at] >= least[at]).all(is_enough => is_enough)
}

// Whether no team has time to get there and search.
pub fn Plan.is_out_of_reach(self, area: Area) -> Bool {
  @field.teams.all(team => team.most_hours_in(area) == 0)
}

pub fn Plan.unassigned(self) -> Int { @available - @assignments.sum(it => it.hours + it.walking) }

pub fn Plan.hours(self) -> List<Hours> { @assignments.map(assignment => assignment.hours) }

// The weight that's found in the first `count` areas, read off their curves.
pub spec fn Plan.found_by(self, hours: [Hours], count: Int) -> Int {
  range_list(0, count).sum(at => @assignments[at].curve.found[hours[at]])
}

// The chance of a find, if each area were given these hours.
pub fn Plan.find_with(self, hours: [Hours]) -> Chance {
  require hours.size == @assignments.size
  require every at in 0..hours.size { hours[at] < @assignments[at].curve.found.size }
  claim never panics
  claim terminates
  claim result.part == max(@found_by(hours, @assignments.size), min(1, hours.sum()))
  claim result.whole == @outside.whole

  // No search can find a walker who is outside every area.
  claim result.part + @outside.part <= result.whole
  claim (result.part == 0) == (hours.sum() == 0)

  var found = 0
  for at, assignment in @assignments {
    invariant found == @found_by(hours, at)
    invariant 0 <= found <= @assignments[..at].sum(other => other.likelihood.part)

    found += assignment.curve.found[hours[at]]
  }

  Chance { part: at_least_slight(found, hours.max() else 0), whole: @outside.whole }
}

// This is the chance of a find in the top bar.
pub fn Plan.find(self) -> Chance {
  claim never panics

  @find_with(@hours())
}
