// Shares the day's hours out among the teams.
import ./area { Area, Letter }
import ./beliefs { Day, Search }
import ./detection { Hours }
import ./exercise { Exercise }
import ./hours_used { team_hours_on }
import ./orders { Field, Orders }
import ./plan { Plan }
import ./walking { place_after, walk_before, walked_in }

// `walked` and `spent` are recorded, and are the ticks.
pub type Slot = walked(to: Letter) | spent(Letter) | walking(to: Letter) | planned(Letter) | free

pub fn Slot.is_tick(self) -> Bool { self is :walked(_) | :spent(_) }

// The team has no more hours than there's daylight, and just its own ticks, whatever the plan is.
spec fn is_fair_row(exercise: Exercise, team: Int, row: [Slot]) -> Bool {
  spent = ticks(exercise, team)
  row.size == exercise.resources.daylight
    and row.starts_with(spent)
    and every hour in spent.size..row.size { not row[hour].is_tick() }
}

// Each hour of searching this area follows another there, or else the whole walk to it.
spec fn has_whole_walk(area: Area, row: [Slot]) -> Bool {
  spec walk = area.details.walk
  every hour, slot in row {
    if is_search_of(area.letter, slot) {
      (hour > 0 and is_search_of(area.letter, row[hour - 1]))
        or (hour >= walk
          and every before in hour - walk..hour { is_walk_to(area.letter, row[before]) })
    }
  }
}

spec fn is_search_of(letter: Letter, slot: Slot) -> Bool {
  slot == :spent(letter) or slot == :planned(letter)
}

spec fn is_walk_to(letter: Letter, slot: Slot) -> Bool {
  slot == :walked(letter) or slot == :walking(letter)
}

// The row plans just the searching that the team's orders have.
spec fn has_orders(plan: Plan, team: Size, row: [Slot]) -> Bool {
  require team < plan.field.teams.size

  every at, area in plan.field.areas { planned(area.letter, row) == plan.orders[at][team] }
}

// Returns a row for each team, with a slot for each hour of daylight.
pub fn rota(exercise: Exercise, plan: Plan) -> List<List<Slot>> {
  require plan.field == exercise.field()
  claim result.size == exercise.resources.teams
  claim every team, row in result { is_fair_row(exercise, team, row) }
  claim every team, row in result { has_orders(plan, team, row) }
  claim every row in result {
    every area in exercise.areas { has_whole_walk(area, row) }
  }

  List.filled_by(exercise.resources.teams, team => row_for(exercise, plan, team))
}

fn row_for(exercise: Exercise, plan: Plan, team: Size) -> List<Slot> {
  proved require plan.field == exercise.field() and team < exercise.resources.teams
  claim is_fair_row(exercise, team, result)
  claim has_orders(plan, team, result)
  claim every area in exercise.areas { has_whole_walk(area, result) }

  spent = ticks(exercise, team)
  (here, elsewhere) = to_come(plan.field, plan.orders, team, exercise.has_walks())
  free = List.filled(exercise.hours_left_for(team) - here.size - elsewhere.size, Slot.free)
  prove every area in exercise.areas { has_whole_walk(area, spent + here) }
  prove every area in exercise.areas { has_whole_walk(area, spent + here + elsewhere + free) } by {
    joined(area, spent + here, elsewhere)
  }

  spent + here + elsewhere + free
}

// A team takes the area that it's in first, unless there are no walks to save. Then it takes its
// others in the areas' order. Returns those two parts.
fn to_come(field: Field, orders: Orders, team: Size, has_walks: Bool) -> (List<Slot>, List<Slot>) {
  proved require field.can_carry_out(orders) and team < field.teams.size
  proved require has_walks or every area in field.areas { area.details.walk == 0 }
  proved require every later in 0..field.areas.size {
    every earlier in 0..later { field.areas[earlier].letter != field.areas[later].letter }
  }

  claim result.0.size + result.1.size <= field.teams[team].hours_left
  claim every slot in result.0 {
    slot is :planned(letter) and field.teams[team].place == letter
  }

  claim every slot in result.1 { not slot.is_tick() }
  claim every area in field.areas { has_whole_walk(area, result.1) }
  claim every at, area in field.areas {
    planned(area.letter, result.0) + planned(area.letter, result.1) == orders[at][team]
  }

  standing = field.teams[team]
  var here = List<Slot>(), elsewhere = List<Slot>()
  for done, area in field.areas {
    invariant here.size + elsewhere.size == field.time_needed(team, orders, done)
    invariant every slot in here { slot is :planned(letter) and standing.place == letter }
    invariant every slot in elsewhere { not slot.is_tick() }
    invariant every other in field.areas { has_whole_walk(other, elsewhere) }
    invariant every at, other in field.areas {
      planned(other.letter, here) + planned(other.letter, elsewhere)
        == if at < done { orders[at][team] } else { 0 }
    }

    hours = orders[done][team]
    visit = List.filled(standing.walk_for(area, hours), Slot.walking(area.letter))
      + List.filled(hours, Slot.planned(area.letter))
    if has_walks and standing.place == area.letter {
      here += visit
    } else {
      prove every other in field.areas { has_whole_walk(other, elsewhere + visit) } by {
        joined(other, elsewhere, visit)
      }

      elsewhere += visit
    }
  }

  (here, elsewhere)
}

spec fn planned(letter: Letter, row: [Slot]) -> Int { row.count(slot => slot == :planned(letter)) }

proof fn joined(area: Area, first: [Slot], second: [Slot]) {
  require has_whole_walk(area, first) and has_whole_walk(area, second)
  claim has_whole_walk(area, first + second)
}

spec fn recorded(day: Day, team: Int, searches: [Search]) -> [Slot] {
  decreases searches.size

  last = searches.last() else return []
  earlier = searches[..searches.size - 1]
  if last.day != day { return recorded(day, team, earlier) }
  walk = walk_before(last, team, place_after(day, team, earlier))
  recorded(day, team, earlier)
    + List.filled(walk, Slot.walked(last.letter))
    + List.filled(last.hours_by(team), Slot.spent(last.letter))
}

// A team's hours of today, in the order that they were recorded.
pub fn ticks(exercise: Exercise, team: Int) -> List<Slot> {
  claim result.size == exercise.hours_spent_by(team)
  claim result == recorded(exercise.day, team, exercise.searches)
  claim every slot in result { slot.is_tick() }
  claim every other in exercise.areas { has_whole_walk(other, result) }
  claim if exercise.place_of(team) is some(letter) { result.last() == Slot.spent(letter) }

  var slots = List<Slot>(), place: Letter? = none
  for done, search in exercise.searches {
    spec earlier = exercise.searches[..done]

    invariant place == place_after(exercise.day, team, earlier)
    invariant slots == recorded(exercise.day, team, earlier)
    invariant slots.size
      == team_hours_on(exercise.day, team, earlier) + walked_in(exercise.day, team, earlier)
    invariant every slot in slots { slot.is_tick() }
    invariant every other in exercise.areas { has_whole_walk(other, slots) }
    invariant if place is some(letter) { slots.last() == Slot.spent(letter) }

    if search.day != exercise.day or search.hours_by(team) == 0 { continue }
    slots.grow_by(walk_before(search, team, place), :walked(search.letter))
    slots.grow_by(search.hours_by(team), :spent(search.letter))
    place = search.letter
  }

  slots
}

// The hours that the rota plans for each team in one area.
pub fn planned_in(letter: Letter, exercise: Exercise, plan: Plan) -> List<Hours> {
  rota(exercise, plan).map(row => row.count(slot => slot == :planned(letter)))
}

test "the rota holds just the hours that are spent and planned" (exercise: Exercise) {
  plan = Plan(exercise)
  slots = rota(exercise, plan).flat_map(row => row)
  expect slots.size == exercise.resources.team_hours()
  expect slots.count(slot => slot.is_tick()) == exercise.hours_spent()
  for assignment in plan.assignments {
    expect slots.count(slot => slot == :planned(assignment.area.letter)) == assignment.hours
    expect slots.count(slot => slot == :walking(assignment.area.letter)) == assignment.walking
  }
}
