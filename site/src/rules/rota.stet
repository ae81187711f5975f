// Shares the day's hours out among the teams.
import ./area { Letter }
import ./exercise { Exercise, hours_on }
import ./plan { Plan }

pub type Slot = spent(Letter) | planned(Letter) | free

// Returns a row for each team, with a slot for each hour of daylight. An area's hours stay
// together, so few teams have to move, and recording a search that went as planned shifts nobody
// else.
pub fn rota(exercise: Exercise, plan: Plan) -> List<List<Slot>> {
  var slots = List<Slot>()
  for assignment in plan.assignments {
    letter = assignment.area.letter
    spent = hours_on(exercise.day, exercise.searches.filter(search => search.letter == letter))
    slots.grow_by(spent, :spent(letter))
    slots.grow_by(assignment.hours, :planned(letter))
  }

  slots.grow_by(exercise.resources.team_hours() - slots.size, :free)
  daylight = exercise.resources.daylight
  List.filled_by(exercise.resources.teams, team => slots[team * daylight..(team + 1) * daylight])
}

test "the rota holds just the hours that are spent and planned" (exercise: Exercise) {
  plan = Plan(exercise)
  slots = rota(exercise, plan).flat_map(row => row)
  expect slots.size == exercise.resources.team_hours()
  expect slots.count(slot => slot is :spent(_)) == exercise.hours_spent()
  for assignment in plan.assignments {
    expect slots.count(slot => slot == :planned(assignment.area.letter)) == assignment.hours
  }
}
