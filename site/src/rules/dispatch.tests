import random
import ./area { Details, Estimate, Letter }
import ./fixtures { UpToThree, walked_example }
import ./orders { totals }
import ./plan
import ./resources { Resources }

type Step =
  | search(at: UpToThree, team: u8, hours: UpToThree)
  | follow(team: u8, hours: UpToThree)
  | fix_hours(at: UpToThree, hours: u8)
  | strike(line: u8)
  | more_searchers
  | next_day

type Steps = List<Step> where it.size <= 8

data Slope { estimate: Estimate, width: u8, walk: UpToThree }

// It's small enough to try all of two teams' orders, and has from 1 to 10 teams.
fn small_exercise(slopes: [Slope], teams: u8, daylight: UpToThree) -> Exercise {
  var exercise = Exercise.blank()
  exercise.set_resources(Resources { teams: 1 + Int(teams) % 10, daylight: daylight + 3 })
  for slope in slopes {
    (estimate, width, walk) = (slope.estimate, 5 + Int(slope.width), slope.walk)
    exercise.add_area(Details { name: "Slope", size: 1, estimate, speed: 2, width, walk })
  }

  exercise
}

fn only(team: Int, hours: Hours) -> List<Hours> { List.filled(team, Hours(0)) + [hours] }

// A team takes the area that it's in first, and then its others in the areas' order.
fn next_area(exercise: Exercise, orders: Orders, team: Int) -> Size? {
  if exercise.place_of(team) is some(letter)
      and exercise.position(letter) is some(at)
      and orders[at][team] > 0 {
    return at
  }

  orders.find_where(by_team => by_team[team] > 0)
}

// If the step follows a team's orders, this also expects everyone's others to stay as they were.
fn take_step(edit exercise: Exercise, step: Step) {
  now = exercise.resources
  {
    match step {
      :search(at, team, hours) =>
        exercise.mark_searched(Letter.all[at], only(Int(team) % now.teams, hours))
      :follow(which, length) => {
        var expected = orders_for(exercise)
        team = Int(which) % now.teams
        at = next_area(exercise, expected, team) else return
        hours = min(length + 1, expected[at][team])
        expect exercise.mark_searched(Letter.all[at], only(team, hours)) succeeds
        expected[at][team] -= hours
        expect orders_for(exercise) == expected
      }
      :fix_hours(at, hours) => exercise.fix_hours(Letter.all[at], hours % 16)
      :strike(line) => exercise.strike_search(line % 4)
      :more_searchers => exercise.set_resources(Resources { ..now, searchers: now.searchers + 1 })
      :next_day => exercise.start_next_day()
    }
  } catch _ {}
}

// Every split of searching that a team has time for. It counts the walks itself, so that it shares
// no mistake with the code that makes the orders.
fn possible_rows(exercise: Exercise, team: Int) -> List<List<Hours>> {
  var ways: List<(List<Hours>, Int)> = [([], exercise.hours_left_for(team))]
  for area in exercise.areas {
    walk = if exercise.place_of(team) == area.letter { 0 } else { area.details.walk }
    ways = ways.flat_map(
      ((row, left)) => List.filled_by(
        max(0, left - walk) + 1,
        hours => (row + [Hours(hours)], if hours == 0 { left } else { left - walk - hours }),
      )
    )
  }

  ways.map(way => way.0)
}

fn curves_of(exercise: Exercise) -> List<List<Int>> {
  plan.bids_for(exercise).map(bid => bid.curve.found)
}

fn expect_no_better_orders(exercise: Exercise) {
  (orders, curves, teams) = (orders_for(exercise), curves_of(exercise), exercise.resources.teams)
  planned = totals(orders)
  found = List.filled_by(curves.size, at => curves[at][planned[at]]).sum()
  options = List.filled_by(teams, team => possible_rows(exercise, team))
  for at, hours in planned { expect hours <= (exercise.fixed_hours_left(at) else hours) }
  for first in 0..teams {
    expect options[first].has(orders.map(by_team => by_team[first]))

    // A team that's paired with itself is tried alone.
    for second in first..if teams <= 8 { teams } else { first + 1 } {
      partner = if second == first {
        [List.filled(curves.size, Hours(0))][..]
      } else {
        options[second]
      }

      for one in options[first] {
        for other in partner {
          var instead = 0, keeps_fixed_hours = true
          for at, by_team in orders {
            theirs = by_team[first] + if second == first { 0 } else { by_team[second] }
            hours = planned[at] - theirs + one[at] + other[at]
            instead += curves[at][hours]
            if exercise.areas[at].fixed_hours is not none and hours != planned[at] {
              keeps_fixed_hours = false
            }
          }

          expect instead <= found or not keeps_fixed_hours
        }
      }
    }
  }
}

test "no team has better orders, nor any two of up to eight, and following them moves nobody" (
  slopes: [Slope; 4],
  teams: u8,
  daylight: UpToThree,
  steps: Steps,
) {
  var exercise = small_exercise(slopes, teams, daylight)
  for step in steps { take_step(edit exercise, step) }
  expect_no_better_orders(exercise)
  for team in 0..exercise.resources.teams { take_step(edit exercise, :follow(u8(team), 1)) }
}

test "before a day's first report, teams take their first areas in order" (
  slopes: [Slope; 4],
  teams: u8,
  daylight: UpToThree,
) {
  exercise = small_exercise(slopes, teams, daylight)
  orders = orders_for(exercise)
  firsts =
    List.filled_by(exercise.resources.teams, team => next_area(exercise, orders, team) else 4)
  expect firsts == firsts.sorted()
}

test "with walks, the example's teams each go to one area" {
  expect orders_for(walked_example()) == [
    [3, 3, 3, 0, 0, 0],
    [0, 0, 0, 2, 0, 0],
    [0, 0, 0, 0, 3, 0],
    [0, 0, 0, 0, 0, 3],
    [0, 0, 0, 0, 0, 0],
  ]
}

// Five team hours leave less than one unit of a meadow's weight.
test "small areas that are alike share the teams, even once whole weights can't tell hours apart" {
  var exercise = Exercise.blank()
  exercise.set_resources(Resources { teams: 12 })
  for _ in 0..3 {
    exercise.add_area(Details {
      name: "Meadow",
      size: 0.08,
      estimate: 30,
      speed: 3,
      width: 30,
      walk: 1,
    })
  }

  expect totals(orders_for(exercise)) == [12, 12, 12]
}

// The most weight that any orders at all could find. It takes each area and then each team in turn,
// and keeps the best for each way that the teams could stand: their hours left, and the area still
// to come that they're in, if any.
fn true_best(exercise: Exercise) -> Int {
  start = List.filled_by(
    exercise.resources.teams,
    team => (
      Int(exercise.hours_left_for(team)),
      exercise.place_of(team).map(letter => Int(letter)) else -1,
    ),
  )
  var best = Map.of([start], teams => (teams, 0))
  for at, curve in curves_of(exercise) {
    var ways = Map.of(best.keys(), teams => ((teams, 0), best.get(teams) else 0))
    for team in 0..start.size {
      var next = Map<(List<(Int, Int)>, Int), Int>()
      for (teams, searched), found in ways {
        (left, place) = teams[team]
        walk = if place == at { 0 } else { exercise.areas[at].details.walk }
        for hours in 0..=max(0, left - walk) {
          var after = copy teams
          after[team] = (
            if hours == 0 { left } else { left - walk - hours },
            if place > at { place } else { -1 },
          )
          after[..=team].sort()
          edit most = next.get_or_insert((after, searched + hours), 0)
          most = max(most, found)
        }
      }

      ways = next
    }

    best = Map()
    for (teams, searched), found in ways {
      edit most = best.get_or_insert(teams, 0)
      most = max(most, found + curve[searched])
    }
  }

  best.values().max() else 0
}

// How many percentage points each plan falls short by, for random exercises of this size. Every
// other one has had some reports that took no notice of its orders.
fn shortfalls(count: Int, resources: Resources, areas: Int) -> List<F64> {
  var draw = random.new(1), short = List<F64>()
  for round in 0..count {
    var exercise = Exercise.blank()
    exercise.set_resources(resources)
    for _ in 0..areas {
      (estimate, width) = (1 + draw.below(40), 3 + draw.below(10) * draw.below(10))
      walk = draw.below(resources.daylight / 2 + 1)
      exercise.add_area(Details { name: "Slope", size: 1, estimate, speed: 2, width, walk })
    }

    for _ in 0..round % 2 * draw.below(resources.teams + 1) {
      by_team = only(draw.below(resources.teams), 1)
      exercise.mark_searched(Letter.all[draw.below(areas)], by_team) catch _ {}
    }

    (curves, planned) = (curves_of(exercise), totals(orders_for(exercise)))
    found = List.filled_by(areas, at => curves[at][planned[at]]).sum()
    short.push(100.0 * F64(true_best(exercise) - found) / F64(exercise.beliefs().total()))
  }

  short
}

// README.md's figures come from this, with larger counts and more sizes.
test "at the example's size, the plan is seldom short of the true best, and not by much" {
  set_time_limit(2m)
  short = shortfalls(100, Resources {}, 5)
  expect short.all(points => 0.0 <= points < 1.0) and short.count(points => points > 0.0) <= 5
}
