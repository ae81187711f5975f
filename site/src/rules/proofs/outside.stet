// The proof that taking an area from the outside, or returning one, costs no other area anything.
// The page doesn't run any of this.
import ../area { Details, Letter }
import ../exercise { Exercise }
import ../history { Revision, beliefs_after, chance_so_far, is_true_line, revisions }
import ../plan { Plan }

// Each area that's in both plans has the same likelihood in them.
spec fn is_same_in_plan(a: Exercise, b: Exercise) -> Bool {
  if Plan(a) returns first and Plan(b) returns second {
    every one in first.assignments {
      every other in second.assignments {
        if one.area.letter == other.area.letter { one.likelihood == other.likelihood }
      }
    }
  }
}

// The logs differ in nothing but the outside's figures.
spec fn is_same_in_log(a: Exercise, b: Exercise) -> Bool {
  chance_so_far(a) == chance_so_far(b)
    and revisions(a).size == revisions(b).size
    and every line, one in revisions(a) {
      spec other = revisions(b)[line]
      one.search == other.search
        and one.area == other.area
        and one.before == other.before
        and one.after == other.after
    }
}

// The two are alike, but that the ground of the area at `at` in one is outside in the other.
spec fn is_drawn_outside(drawn: Exercise, undrawn: Exercise, at: Size) -> Bool {
  at < drawn.areas.size
    and undrawn.areas == drawn.areas.without(at)
    and undrawn.outside == drawn.outside + drawn.areas[at].details.estimate
    and undrawn.searches == drawn.searches
}

// Nobody has searched that ground, so it weighs the same either way, and the total does too.
proof fn same_weights(drawn: Exercise, undrawn: Exercise, at: Size, count: Int) {
  require is_drawn_outside(drawn, undrawn, at) and 0 <= count <= drawn.searches.size

  spec (with_it, without) = (beliefs_after(drawn, count), beliefs_after(undrawn, count))
  claim without.weights == with_it.weights.without(at)
  claim without.total() == with_it.total()
}

proof fn same_plan(drawn: Exercise, undrawn: Exercise, at: Size) {
  require is_drawn_outside(drawn, undrawn, at)
  claim is_same_in_plan(drawn, undrawn)

  same_weights(drawn, undrawn, at, drawn.searches.size)
  prove every i, one in drawn.areas {
    every j, other in undrawn.areas {
      if one.letter == other.letter { drawn.beliefs().in_area(i) == undrawn.beliefs().in_area(j) }
    }
  }
}

proof fn same_line(
  drawn: Exercise,
  undrawn: Exercise,
  at: Size,
  line: Int,
  one: Revision,
  other: Revision,
) {
  require is_drawn_outside(drawn, undrawn, at) and 0 <= line < drawn.searches.size
  require is_true_line(drawn, line, one) and is_true_line(undrawn, line, other)
  claim one.search == other.search and one.area == other.area
  claim one.before == other.before and one.after == other.after

  same_weights(drawn, undrawn, at, line)
  same_weights(drawn, undrawn, at, line + 1)
}

proof fn same_log(drawn: Exercise, undrawn: Exercise, at: Size) {
  require is_drawn_outside(drawn, undrawn, at)
  claim is_same_in_log(drawn, undrawn)

  same_weights(drawn, undrawn, at, 0)
  same_weights(drawn, undrawn, at, drawn.searches.size)
  prove every line, one in revisions(drawn) {
    spec other = revisions(undrawn)[line]
    one.search == other.search
      and one.area == other.area
      and one.before == other.before
      and one.after == other.after
  } by {
    same_line(drawn, undrawn, at, line, one, revisions(undrawn)[line])
  }
}

pub fn taking_costs_no_area(edit exercise: Exercise, details: Details) {
  claim is_same_in_plan(exercise, old exercise) and is_same_in_log(exercise, old exercise)

  exercise.take_area(details)
  proof same_plan(exercise, old exercise, old exercise.areas.size)
  proof same_log(exercise, old exercise, old exercise.areas.size)
}

pub fn returning_costs_no_area(edit exercise: Exercise, letter: Letter) {
  claim is_same_in_plan(old exercise, exercise) and is_same_in_log(old exercise, exercise)

  exercise.return_area(letter)
  proof if old exercise.position(letter) is some(at) {
    same_plan(old exercise, exercise, at)
    same_log(old exercise, exercise, at)
  }
}
