import ./example
import ./exercise { Resources }

// The figures here come from a separate calculation in floating point, which tried every split.
test "the example's 24 hours" {
  plan = Plan(example.lost_walker())
  expect plan.hours() == [11, 4, 5, 4, 0]
  expect plan.find().percent() == "66.2%"
}

test "following the plan in one area leaves the other areas their hours" (start: Exercise) {
  for from in [example.lost_walker(), start] {
    before = Plan.unfixed(from)
    for at, assignment in before.assignments {
      if assignment.hours == 0 { continue }
      var exercise = copy from, expected = before.hours()
      exercise.mark_searched(assignment.area.letter, assignment.hours)
      expected[at] = 0
      expect Plan.unfixed(exercise).hours() == expected
    }
  }
}

test "with no areas, the walker is certainly outside and can't be found" {
  plan = Plan(Exercise.blank())
  expect plan.outside.percent() == "100.0%" and plan.find().percent() == "0.0%"
}

test "every figure can be worked out, and a find is never certain" (exercise: Exercise) {
  plan = Plan(exercise)
  expect plan.find().part + plan.outside.part <= plan.outside.whole
  for assignment in plan.assignments {
    spot = assignment.spot_with(exercise.resources.team_hours())
    expect spot.part < spot.whole
  }
}
