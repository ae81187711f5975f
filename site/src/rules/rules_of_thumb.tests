import ./example
import ./exercise { Exercise }

test "each rule splits the example's 24 hours" {
  plan = Plan(example.lost_walker())
  expect RuleOfThumb.by_likelihood.split(plan) == [9, 6, 4, 3, 2]
  expect RuleOfThumb.evenly.split(plan) == [5, 5, 5, 5, 4]
  expect RuleOfThumb.by_size.split(plan) == [6, 3, 1, 9, 5]
  expect RuleOfThumb.likeliest.split(plan) == [24, 0, 0, 0, 0]
}

test "no rule of thumb beats the plan, or uses more hours" (exercise: Exercise) {
  plan = Plan.unfixed(exercise)
  for rule in RuleOfThumb.all {
    hours = rule.split(plan)
    expect hours.sum() == plan.hours().sum()
    expect plan.find_with(hours).part <= plan.find().part
  }
}
