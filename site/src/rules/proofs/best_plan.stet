// Carries the proof in best_split.stet from the bids to the figures that the page shows. Nothing
// here runs.
import ../chance { is_at_most }
import ../detection { Hours, unfound }
import ../exercise { Exercise }
import ../plan { Plan, bids_for, released }
import ./best_split { total_found }

// The weight that some hours in one area would find, from the exercise alone.
spec fn found_in(exercise: Exercise, at: Int, hours: Int) -> Int {
  require 0 <= at < exercise.areas.size

  weight = exercise.beliefs().weights[at]
  weight - unfound(weight, exercise.areas[at].details.rate(exercise.resources.searchers), hours)
}

spec fn found_by_split(exercise: Exercise, hours: [Hours], count: Int) -> Int {
  require 0 <= count <= exercise.areas.size and hours.size == exercise.areas.size

  range_list(0, count).sum(at => found_in(exercise, at, hours[at]))
}

spec fn fits(exercise: Exercise, hours: [Hours]) -> Bool {
  hours.size == exercise.areas.size and hours.sum() <= exercise.hours_left()
}

// Each point of a curve is the chance that the walker is there, and that those hours would spot
// them. It's never rounded down to nothing.
pub proof fn each_curve_is_its_areas(exercise: Exercise, at: Size, hours: Hours) {
  require Plan(exercise) returns _
  require at < exercise.areas.size and hours <= exercise.resources.team_hours()

  spec point = Plan(exercise).assignments[at].find_with(hours)
  claim point.part == max(found_in(exercise, at, hours), min(1, hours))
  claim point.whole == exercise.beliefs().total()
}

// The top bar's chance of a find adds up each curve's point at its planned hours.
pub proof fn find_is_the_sum(exercise: Exercise) {
  require Plan(exercise) returns _

  spec plan = Plan(exercise)
  spec found = found_by_split(exercise, plan.hours(), exercise.areas.size)
  claim plan.find().part == max(found, min(1, plan.hours().sum()))

  // A row's figure is one unit over if it would otherwise have been nothing.
  spec rows = plan.assignments.sum(assignment => assignment.find().part)
  claim found <= rows <= found + exercise.areas.size
  claim plan.find().whole == exercise.beliefs().total()

  totals_agree(exercise, plan.hours(), exercise.areas.size)
  rows_add_up(plan, exercise.areas.size)
}

// With no walks, no split that gives the fixed areas the same hours would find more than the top
// bar says.
pub proof fn no_split_beats_the_plan(exercise: Exercise, other: [Hours]) {
  require not exercise.has_walks() and fits(exercise, other)
  require Plan(exercise) returns _

  spec plan = Plan(exercise)

  require every at, area in exercise.areas {
    area.fixed_hours is none or other[at] == plan.hours()[at]
  }

  claim found_by_split(exercise, other, other.size) <= plan.find().part
  claim is_at_most(plan.find_with(other), plan.find())

  best_split.no_split_is_better(bids_for(exercise), exercise.hours_left(), other)
  totals_agree(exercise, other, other.size)
  totals_agree(exercise, plan.hours(), other.size)
}

// What the page calls "the best" is at least what it shows for the leader's own split, or any
// other. It calls nothing that when there are walks.
pub proof fn no_split_beats_the_best(exercise: Exercise, other: [Hours]) {
  require not exercise.has_walks() and fits(exercise, other)
  require Plan(exercise) returns _ and Plan.unfixed(exercise) returns _
  claim is_at_most(Plan(exercise).find_with(other), Plan.unfixed(exercise).find())

  prove every given in other { given <= exercise.resources.team_hours() }

  spec free = released(exercise)
  no_split_beats_the_plan(free, other)
  totals_agree(exercise, other, other.size)
  prove every at in 0..other.size {
    found_in(free, at, other[at]) == found_in(exercise, at, other[at])
  }

  prove found_by_split(free, other, other.size) == found_by_split(exercise, other, other.size)
}

// The plan's curves, the bids and the exercise itself all give a split the same total.
proof fn totals_agree(exercise: Exercise, hours: [Hours], count: Int) {
  require fits(exercise, hours) and 0 <= count <= hours.size
  require Plan(exercise) returns _
  decreases count
  claim Plan(exercise).found_by(hours, count) == found_by_split(exercise, hours, count)
  claim total_found(bids_for(exercise), hours, count) == found_by_split(exercise, hours, count)

  prove every given in hours { given <= exercise.resources.team_hours() }

  if count > 0 {
    totals_agree(exercise, hours, count - 1)
    spec at = count - 1
    prove Plan(exercise).assignments[at].curve == bids_for(exercise)[at].curve
    prove bids_for(exercise)[at].curve.found[hours[at]] == found_in(exercise, at, hours[at])
  }
}

proof fn rows_add_up(plan: Plan, count: Int) {
  require 0 <= count <= plan.assignments.size
  decreases count

  spec found = plan.found_by(plan.hours(), count)
  claim found
    <= plan.assignments[..count].sum(assignment => assignment.find().part)
    <= found + count

  if count > 0 { rows_add_up(plan, count - 1) }
}
