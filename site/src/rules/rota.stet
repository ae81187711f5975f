// Shares the day's hours out among the teams.
import ./area { Letter }
import ./detection { Hours }
import ./exercise { Exercise }
import ./plan { Plan }

pub type Slot = spent(Letter) | planned(Letter) | free

// Returns a row for each team, with a slot for each hour of daylight. A team's ticks come first,
// and the planned hours fill the slots that are left, from Team 1 on, in the areas' order.
pub fn rota(exercise: Exercise, plan: Plan) -> List<List<Slot>> {
  var to_come = List<Slot>()
  for assignment in plan.assignments {
    to_come.grow_by(assignment.hours, :planned(assignment.area.letter))
  }

  to_come.grow_by(exercise.hours_left() - to_come.size, :free)
  var rows = List<List<Slot>>(), dealt = 0
  for team in 0..exercise.resources.teams {
    left = exercise.hours_left_for(team)
    rows.push(ticks(exercise, team) + to_come[dealt..dealt + left])
    dealt += left
  }

  rows
}

// A team's hours of today, in the order that they were recorded.
pub fn ticks(exercise: Exercise, team: Int) -> List<Slot> {
  var slots = List<Slot>()
  for search in exercise.searches {
    if search.day == exercise.day { slots.grow_by(search.hours_by(team), :spent(search.letter)) }
  }

  slots
}

// The hours that the rota plans for each team in one area.
pub fn planned_in(letter: Letter, exercise: Exercise, plan: Plan) -> List<Hours> {
  rota(exercise, plan).map(row => row.count(slot => slot == :planned(letter)))
}

test "the rota holds just the hours that are spent and planned" (exercise: Exercise) {
  plan = Plan(exercise)
  slots = rota(exercise, plan).flat_map(row => row)
  expect slots.size == exercise.resources.team_hours()
  expect slots.count(slot => slot is :spent(_)) == exercise.hours_spent()
  for assignment in plan.assignments {
    expect slots.count(slot => slot == :planned(assignment.area.letter)) == assignment.hours
  }
}
