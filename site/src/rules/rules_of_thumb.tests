import ./example
import ./exercise { Exercise }
import ./fixtures { walked_example, without_walks }

test "each rule splits the example's 24 hours" {
  plan = Plan(example.lost_walker())
  expect RuleOfThumb.by_likelihood.split(plan) == [9, 6, 4, 3, 2]
  expect RuleOfThumb.evenly.split(plan) == [5, 5, 5, 5, 4]
  expect RuleOfThumb.by_size.split(plan) == [6, 3, 1, 9, 5]
  expect RuleOfThumb.likeliest.split(plan) == [24, 0, 0, 0, 0]
}

test "each arrival loses its first hours to the walk" {
  var exercise = walked_example()
  plan = Plan(exercise)
  expect RuleOfThumb.by_likelihood.searching(plan) == [6, 2, 2, 1, 2]
  expect RuleOfThumb.all.map(rule => plan.find_with(rule.searching(plan)).percent())
    == ["44.5%", "39.3%", "26.0%", "29.1%"]

  // Team 1 is there already, and Team 2 has to come from elsewhere.
  exercise.mark_searched(:a, [1])
  exercise.mark_searched(:e, [0, 1])
  expect RuleOfThumb.likeliest.searching(Plan(exercise)) == [2 + 2 + 4 * 3, 0, 0, 0, 0]
}

test "with no walks, no rule of thumb beats the plan, or uses more hours" (exercise: Exercise) {
  plan = Plan.unfixed(without_walks(exercise))
  for rule in RuleOfThumb.all {
    hours = rule.split(plan)
    expect hours.sum() == plan.hours().sum() and rule.searching(plan) == hours
    expect plan.find_with(hours).part <= plan.find().part
  }
}
