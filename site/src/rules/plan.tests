import ./area { Details, Estimate, Walk }
import ./example
import ./fixtures { UpToFour, mark, set_walks, walked_example, without_walks }
import ./orders
import ./resources { Resources }

// The figures here come from a separate calculation in floating point, which tried every split.
test "the example's 24 hours" {
  plan = Plan(example.lost_walker())
  expect plan.hours() == [11, 4, 5, 4, 0]
  expect plan.find().percent() == "66.2%"
}

test "following the plan in one area leaves the other areas their hours" (start: Exercise) {
  for from in [example.lost_walker(), without_walks(start)] {
    before = Plan.unfixed(from)
    for at, assignment in before.assignments {
      if assignment.hours == 0 { continue }
      var exercise = copy from, expected = before.hours()
      mark(edit exercise, assignment.area.letter, assignment.hours)
      expected[at] = 0
      expect Plan.unfixed(exercise).hours() == expected
    }
  }
}

test "with no areas, the walker is certainly outside and can't be found" {
  plan = Plan(Exercise.blank())
  expect plan.outside.percent() == "100.0%" and plan.find().percent() == "0.0%"
}

test "every figure can be worked out, and a find is never certain" (exercise: Exercise) {
  plan = Plan(exercise)
  expect plan.find().part + plan.outside.part <= plan.outside.whole
  for assignment in plan.assignments {
    spot = assignment.spot_with(exercise.resources.team_hours())
    expect spot.part < spot.whole
  }
}

// The claims share the detection formula with the code. This has its own, straight from the README.
fn chance_of_missing(details: Details, searchers: Int, hours: Int) -> F64 {
  swept = F64(searchers * hours) * F64(details.speed) * F64(details.width) / 1000.0
  (-swept / F64(details.size)).exp()
}

type Step = search(at: u8, hours: u8) | next_day

test "the plan's figures agree with Bayes' rule in floating point" (
  extra: Details,
  resources: Resources,
  steps: List<Step>,
) {
  var exercise = example.lost_walker()
  exercise.add_area(extra)
  exercise.set_resources(resources)
  described = exercise.areas.map(area => area.details)
  var points = described.map(details => F64(details.estimate))
  var hours_in_all = resources.team_hours()
  for step in steps {
    match step {
      :search(which, length) if exercise.hours_left() > 0 => {
        at = Int(which) % described.size
        var free = exercise.field().teams.map(team => team.most_hours_in(exercise.areas[at]))
        if free.sum() == 0 { continue }
        hours = 1 + Int(length) % free.sum()
        exercise.mark_searched(exercise.areas[at].letter, orders.take_first(edit free, hours))
        points[at] *= chance_of_missing(described[at], resources.searchers, hours)
        hours_in_all += hours
      }
      else => if exercise.day < 99 { exercise.start_next_day() }
    }
  }

  // Each hour rounds off less than two of the outside's 100 million units.
  tolerance = 2e-8 * F64(hours_in_all)
  plan = Plan(exercise)
  total = points.sum() + 10.0
  var find = 0.0
  for at, assignment in plan.assignments {
    likelihood = points[at] / total
    expect assignment.likelihood.fraction().is_near(likelihood, tolerance)
    spot = 1.0 - chance_of_missing(described[at], resources.searchers, assignment.hours)
    expect assignment.spot_with(assignment.hours).fraction().is_near(spot, 1e-6)
    find += likelihood * spot
  }

  expect plan.outside.fraction().is_near(10.0 / total, tolerance)
  expect plan.find().fraction().is_near(find, tolerance)
}

// Five team hours leave less than one unit of a meadow's weight.
const meadow = Details { name: "Meadow", size: 0.08, estimate: 30, speed: 3, width: 30 }

test "small areas that are alike share the day, and the next goes to the least searched" {
  var exercise = Exercise.blank()
  for _ in 0..3 { exercise.add_area(meadow) }
  expect Plan(exercise).hours() == [8, 8, 8]
  for (letter, hours) in [(Letter.a, 14), (Letter.b, 5), (Letter.c, 5)] {
    mark(edit exercise, letter, hours)
  }

  exercise.start_next_day()
  expect Plan(exercise).hours() == [2, 11, 11]
}

test "of areas that are alike, each hour goes to one that has had the fewest" (
  drawn: Details,
  resources: Resources,
  searched: [u8; 3],
) {
  for details in [Details { ..drawn, walk: 0 }, meadow] {
    var exercise = Exercise.blank()
    exercise.set_resources(resources)
    past = searched.map(hours => Int(hours) % (resources.team_hours() + 1))
    for at, hours in past {
      exercise.add_area(details)
      if hours > 0 { mark(edit exercise, Letter.all[at], hours) }
      exercise.start_next_day()
    }

    planned = Plan(exercise).hours()
    for at, hours in planned {
      for other in 0..3 {
        expect hours == 0 or past[at] + hours <= past[other] + planned[other] + 1
      }
    }
  }
}

test "long-searched areas still get the split that's best by the formula" (
  grounds: [(Estimate, u8); 3],
) {
  var exercise = Exercise.blank()
  for at, (estimate, width) in grounds {
    exercise.add_area(Details { ..meadow, estimate, width: 10 + Int(width) % 20 })
    mark(edit exercise, Letter.all[at], 24)
    exercise.start_next_day()
  }

  planned = Plan(exercise).hours()
  for first in 0..=24 {
    for second in 0..=24 - first {
      other = points_left(exercise, [first, second, 24 - first - second])
      expect points_left(exercise, planned) <= other * 1.00001
    }
  }
}

// What's left of the first estimates after a day in each area, and then these hours.
fn points_left(exercise: Exercise, hours: [Hours]) -> F64 {
  var left = 0.0
  for at, area in exercise.areas {
    left += F64(area.details.estimate) * chance_of_missing(area.details, 4, 24 + hours[at])
  }

  left
}

test "with walks, an hour that there's said to be room for is placed, and takes none that's fixed" (
  walks: [UpToFour; 5],
  presses: List<(UpToFour, Bool)>,
) {
  press_and_report(walks, presses)
}

test "+ takes no fixed hours even if earlier reports happen to follow the orders that it makes" {
  press_and_report(
    [1, 1, 2, 1, 0],
    [(2, false), (1, true), (0, false), (1, false), (3, true), (0, false), (1, true), (0, false)],
  )
}

fn press_and_report(walks: [UpToFour], presses: [(UpToFour, Bool)]) {
  var exercise = example.lost_walker()
  set_walks(edit exercise, walks.map(walk => Walk(walk)))
  for (at, is_report) in presses {
    (letter, before) = (Letter.all[at], Plan(exercise))
    if is_report {
      exercise.mark_searched(letter, List.filled(at, Hours(0)) + [1]) catch _ {}
    } else if before.has_room_in(letter) {
      exercise.fix_hours(letter, before.hours()[at] + 1)
      for other, now in Plan(exercise).assignments {
        if now.fixed is none { continue }
        expect now.hours >= before.hours()[other] + if other == at { 1 } else { 0 }
      }
    }
  }
}

test "with walks, one area can be fixed at all that the teams could search there, and no more" {
  var exercise = walked_example()
  (letter, most) = each((Letter.a, 18), (Letter.b, 12), (Letter.e, 24))
  for hours in 0..=most + 1 {
    exercise.fix_hours(letter, hours)
    plan = Plan(exercise)
    expect plan.hours()[Int(letter)] == min(hours, most)
    expect plan.assignments[Int(letter)].missing() == max(0, hours - most)
    expect plan.has_room_in(letter) == (hours < most)
  }
}
