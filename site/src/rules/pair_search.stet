// Finds the best orders for one team, or two together, while all the others keep theirs.
//
// It goes through the areas in order, and keeps the best way to reach each pair of hours left. A
// way is dropped as soon as it couldn't beat the present orders even if the two could pool their
// hours, which leaves very few.
import ./area { Walk, max_areas }
import ./detection { Hours }
import ./orders { Field, Orders, Team }
import ./resources { max_daylight }

// `worth[at][hours]` is what all the teams' hours in an area are worth together. These are whole
// numbers whose sums stay under 2^53, so they're exact, and no run of improvements goes in a
// circle.
pub data Goal { worth: List<List<F64>>, walking_cost: F64 = 0.0 }

// The worth of hours that an area mustn't be given.
pub const ruled_out = -F64.infinity()

// An area's worth when it has to keep just the hours that it has.
pub fn held_at(hours: Int, field: Field) -> List<F64> {
  List.filled_by(field.hours_left() + 1, other => if other == hours { 0.0 } else { ruled_out })
}

// Ranges keep a page's arithmetic in plain numbers, which is much faster.
type Position = Int where 0 <= it <= max_areas
type Pool = Int where 0 <= it <= 2 * max_daylight

// A team by itself is paired with this.
const nobody = Team { place: none, hours_left: 0 }

// What the two teams can do in one area. `worth` goes by their own hours.
data Choice { worth: [F64], first_walk: Walk, second_walk: Walk }

fn Choice.walking(self, first_hours: Int, second_hours: Int) -> Int {
  (if first_hours > 0 { @first_walk } else { 0 }) + if second_hours > 0 { @second_walk } else { 0 }
}

// The two teams' hours in the areas so far, and what they have left.
data Way { hours: List<(Hours, Hours)>, first_left: Hours, second_left: Hours, worth: F64 }

// Lets each team improve its own orders. If none can, tries each pair that has one of `movers` in
// it. Returns false if nothing has changed.
pub fn improve_any(edit orders: Orders, field: Field, goal: Goal, movers: [Int]) -> Bool {
  var has_changed = false
  for team in 0..field.teams.size {
    if improve(edit orders, field, goal, team, none) { has_changed = true }
  }

  if has_changed { return true }
  for first in 0..field.teams.size {
    for second in first + 1..field.teams.size {
      if not movers.has(first) and not movers.has(second) { continue }
      if improve(edit orders, field, goal, first, second) { has_changed = true }
    }
  }

  has_changed
}

// Returns false, and changes nothing, unless there are better orders than they have.
fn improve(edit orders: Orders, field: Field, goal: Goal, first: Size, second: Size?) -> Bool {
  (one, other) = (field.teams[first], second.map(team => field.teams[team]) else nobody)
  var choices = List<Choice>(), present = 0.0
  for at, area in field.areas {
    (first_hours, second_hours) = (orders[at][first], second.map(team => orders[at][team]) else 0)
    choice = Choice {
      worth: goal.worth[at][orders[at].sum() - first_hours - second_hours..],
      first_walk: one.walk_to(area),
      second_walk: other.walk_to(area),
    }

    present += choice.worth[first_hours + second_hours]
      - goal.walking_cost * F64(choice.walking(first_hours, second_hours))
    choices.push(choice)
  }

  start = Way { hours: [], first_left: one.hours_left, second_left: other.hours_left, worth: 0.0 }
  best = best_way(start, choices, goal.walking_cost, present) else return false
  for at, (first_hours, second_hours) in best.hours {
    orders[at][first] = first_hours
    if second is some(team) { orders[at][team] = second_hours }
  }

  true
}

fn best_way(take start: Way, choices: [Choice], walking_cost: F64, to_beat: F64) -> Way? {
  bounds = pooled_bounds(start, choices, walking_cost)
  if bounds[cell(0, start.first_left + start.second_left)] <= to_beat { return none }
  var ways: List<Way> = [start]
  for at, choice in choices {
    var next = Map<(Int, Int), Way>()
    for way in ways {
      for first_hours in reverse 0..=max(0, way.first_left - choice.first_walk) {
        for second_hours in reverse 0..=max(0, way.second_left - choice.second_walk) {
          first_left = way.first_left - first_hours - choice.walking(first_hours, 0)
          second_left = way.second_left - second_hours - choice.walking(0, second_hours)
          worth = way.worth
            + choice.worth[first_hours + second_hours]
            - walking_cost * F64(choice.walking(first_hours, second_hours))
          if worth + bounds[cell(at + 1, first_left + second_left)] <= to_beat { continue }
          if next.get((first_left, second_left)) is some(known) and known.worth >= worth {
            continue
          }

          hours = way.hours + [(Hours(first_hours), Hours(second_hours))]
          next[(first_left, second_left)] = Way { hours, first_left, second_left, worth }
        }
      }
    }

    ways = next.values()
  }

  ways.max_by(way => way.worth.ordered_bits())
}

// The bounds are one list, since making a list for each area is slow in a page.
fn cell(at: Position, pool: Pool) -> Int { at * (2 * max_daylight + 1) + pool }

// `result[cell(at, pool)]` is the most that the areas from `at` on could be worth, if the two teams
// could share that many hours between them as they liked.
fn pooled_bounds(start: Way, choices: [Choice], walking_cost: F64) -> List<F64> {
  pool = start.first_left + start.second_left
  var bounds = List.filled(cell(choices.size, pool) + 1, ruled_out)
  bounds[cell(choices.size, 0)..].fill(0.0)
  for at, choice in reverse choices {
    first_most = max(0, start.first_left - choice.first_walk)
    second_most = max(0, start.second_left - choice.second_walk)
    for hours in 0..=first_most + second_most {
      if choice.worth[hours] == ruled_out { continue }

      // One team goes alone if it can.
      walking =
        min(choice.walking(hours, hours - first_most), choice.walking(hours - second_most, hours))
      (used, worth) = (hours + walking, choice.worth[hours] - walking_cost * F64(walking))
      for left in used..=pool {
        most = worth + bounds[cell(at + 1, left - used)]
        if most > bounds[cell(at, left)] { bounds[cell(at, left)] = most }
      }
    }
  }

  bounds
}
