// Shares the day's hours out among the teams.
import ./area { Letter }
import ./beliefs { Day, Search }
import ./detection { Hours }
import ./exercise { Exercise }
import ./plan { Plan }
import ./walking { place_after, walk_before }

// `walked` and `spent` are recorded, and are the ticks.
pub type Slot = walked(to: Letter) | spent(Letter) | walking(to: Letter) | planned(Letter) | free

pub fn Slot.is_tick(self) -> Bool { self is :walked(_) | :spent(_) }

// The team has no more hours than there's daylight, and just its own ticks, whatever the plan is.
spec fn is_fair_row(exercise: Exercise, team: Int, row: [Slot]) -> Bool {
  spent = ticks(exercise, team)
  row.size == exercise.resources.daylight
    and row.starts_with(spent)
    and every hour in spent.size..row.size { not row[hour].is_tick() }
}

// Returns a row for each team, with a slot for each hour of daylight.
pub fn rota(exercise: Exercise, plan: Plan) -> List<List<Slot>> {
  require plan.field == exercise.field()
  claim result.size == exercise.resources.teams
  claim every team, row in result { is_fair_row(exercise, team, row) }

  List.filled_by(exercise.resources.teams, team => {
    var row = ticks(exercise, team) + to_come(plan, team, exercise.has_walks())
    row.grow_by(exercise.resources.daylight - row.size, :free)
    row
  })
}

// A team takes the area that it's in first, unless there are no walks to save. Then it takes its
// others in the areas' order.
fn to_come(plan: Plan, team: Size, has_walks: Bool) -> List<Slot> {
  standing = plan.field.teams[team]
  var here = List<Slot>(), elsewhere = List<Slot>()
  for at, place in plan.field.areas {
    hours = plan.orders[at][team]
    if has_walks and standing.place == place.letter {
      here.grow_by(hours, :planned(place.letter))
    } else {
      elsewhere.grow_by(standing.walk_for(place, hours), :walking(place.letter))
      elsewhere.grow_by(hours, :planned(place.letter))
    }
  }

  here + elsewhere
}

spec fn recorded(day: Day, team: Int, searches: [Search]) -> [Slot] {
  decreases searches.size

  last = searches.last() else return []
  earlier = searches[..searches.size - 1]
  if last.day != day { return recorded(day, team, earlier) }
  walk = walk_before(last, team, place_after(day, team, earlier))
  recorded(day, team, earlier)
    + List.filled(walk, Slot.walked(last.letter))
    + List.filled(last.hours_by(team), Slot.spent(last.letter))
}

// A team's hours of today, in the order that they were recorded.
pub fn ticks(exercise: Exercise, team: Int) -> List<Slot> {
  claim result.size == exercise.hours_spent_by(team)
  claim result == recorded(exercise.day, team, exercise.searches)

  var slots = List<Slot>(), place: Letter? = none
  for search in exercise.searches {
    if search.day != exercise.day or search.hours_by(team) == 0 { continue }
    slots.grow_by(walk_before(search, team, place), :walked(search.letter))
    slots.grow_by(search.hours_by(team), :spent(search.letter))
    place = search.letter
  }

  slots
}

// The hours that the rota plans for each team in one area.
pub fn planned_in(letter: Letter, exercise: Exercise, plan: Plan) -> List<Hours> {
  rota(exercise, plan).map(row => row.count(slot => slot == :planned(letter)))
}

test "the rota holds just the hours that are spent and planned" (exercise: Exercise) {
  plan = Plan(exercise)
  slots = rota(exercise, plan).flat_map(row => row)
  expect slots.size == exercise.resources.team_hours()
  expect slots.count(slot => slot.is_tick()) == exercise.hours_spent()
  for assignment in plan.assignments {
    expect slots.count(slot => slot == :planned(assignment.area.letter)) == assignment.hours
    expect slots.count(slot => slot == :walking(assignment.area.letter)) == assignment.walking
  }
}
