import ./area { Walk }
import ./example
import ./fixtures { UpToFour, set_walks }
import ./resources { Resources }

type Step =
  | search(at: UpToFour, team: UpToFour, hours: UpToFour, next_hours: UpToFour)
  | fix_hours(at: UpToFour, hours: UpToFour)
  | release_hours
  | set_resources(teams: UpToFour, daylight: UpToFour)

fn take_step(edit exercise: Exercise, step: Step) {
  {
    match step {
      :search(at, team, hours, next_hours) => {
        by_team: List<Hours> = List.filled(team, Hours(0)) + [hours % 4 + 1, next_hours]
        exercise.mark_searched(Letter.all[at], by_team)
      }
      :fix_hours(at, hours) => exercise.fix_hours(Letter.all[at], hours)
      :release_hours => exercise.release_hours()
      :set_resources(teams, daylight) =>
        exercise.set_resources(Resources { teams: teams + 3, daylight: daylight + 1 })
    }
  } catch _ {}
}

// The areas that each team has a tick for. A team that isn't there has none.
fn ticks_shown(exercise: Exercise) -> List<List<Slot>> {
  var rows = rota(exercise, Plan(exercise)).map(row => row.filter(slot => slot is :spent(_)))
  rows.grow_by(8 - rows.size, [])
  rows
}

test "no change takes a tick from a team, and only a search gives it one" (steps: List<Step>) {
  var exercise = example.lost_walker()
  for step in steps {
    (before, spent) = (ticks_shown(exercise), exercise.hours_spent())
    take_step(edit exercise, step)
    after = ticks_shown(exercise)
    for team, ticks in after { expect ticks.starts_with(before[team]) }
    expect after.sum(ticks => ticks.size) == exercise.hours_spent()
    expect step is :search(..) or exercise.hours_spent() == spent

    // The tiles that are left have just the planned hours, in the areas' order.
    today = Plan(exercise)
    left = rota(exercise, today).flat_map(row => row.filter(slot => slot is not :spent(_)))
    planned = today.assignments.flat_map(it => List.filled(it.hours, Slot.planned(it.area.letter)))
    expect left == planned + List.filled(today.unassigned(), Slot.free)
  }
}

test "with walks, each tile of searching has its whole walk before it, and they make the plan" (
  walks: [UpToFour; 5],
  steps: List<Step>,
) {
  var exercise = example.lost_walker()
  set_walks(edit exercise, walks.map(walk => Walk(walk)))
  exercise.set_resources(Resources { daylight: 7 })
  for step in steps {
    take_step(edit exercise, step)
    today = Plan(exercise)
    var searching = List.filled(5, Hours(0))
    for row in rota(exercise, today) {
      expect row.size == exercise.resources.daylight
      var place: Letter? = none, on_the_way = List<Letter>()
      for slot in row {
        match slot {
          :walked(to) | :walking(to) => on_the_way.push(to)
          :spent(letter) | :planned(letter) => {
            expect on_the_way
              == List.filled(if place == letter { 0 } else { walks[Int(letter)] }, letter)
            (place, on_the_way) = (letter, [])
            if slot is :planned(_) { searching[Int(letter)] += 1 }
          }
          :free => expect on_the_way.is_empty()
        }
      }

      expect on_the_way.is_empty()
    }

    expect today.find() == today.find_with(searching)
  }
}
