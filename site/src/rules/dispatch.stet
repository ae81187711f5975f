// Gives each team its orders, when there are walks.
//
// Orders aren't saved. They're made for the day's start, and then today's reports are gone through
// in turn. So a report that follows them leaves the rest as they were, and one that's struck out
// leaves no trace.
import ./beliefs { Beliefs, Search }
import ./detection { Curve, Hours, Rate, Weight }
import ./exercise { Exercise }
import ./fixed_orders
import ./hours_used { fixed_hours_after }
import ./log_gains { LogGains }
import ./orders { Field, Orders, Team }
import ./pair_search { Goal, held_at, improve_any }

// With more teams than this, a report only has pairs tried that include a team that made it. Trying
// them all for each report would hold up the page.
const most_teams_all_paired = 8

// This is 2^19. At that, all twelve areas' weights are still worth less than 2^53, so sums are
// exact.
const worth_of_a_unit = 524_288.0

// It's a little under a 32nd of that, so that one unit of weight outweighs the tie breaks of all of
// two teams' 32 hours.
const largest_tie_break = 16_000.0

// The logarithms are in billionths, and a tie break counts them in tenths. So it tells apart hours
// whose gains differ by about a tenth, and doesn't run out until a gain is down to e^−1600.
const billionths_in_a_tenth = 1e8

// An area as the searches so far have left it.
data Ground { weight: Weight, rate: Rate, log_gains: LogGains }

// What each number of hours is worth: the weight that they'd find, and then their logarithms. So
// even an hour that finds less than a unit is better than none.
fn Ground.worth(self, most_hours: Int) -> List<F64> {
  var tie_break = 0.0, worth = List<F64>()
  for hours, found in Curve(@weight, @rate, u16(most_hours)).found {
    worth.push(worth_of_a_unit * F64(found) + tie_break)

    // A gain is less than 1, so its logarithm is negative, and a slighter one takes more off.
    tenths = (@log_gains.of_hour(hours + 1) / billionths_in_a_tenth).floor()
    tie_break += max(1.0, largest_tie_break + tenths)
  }

  worth
}

// The day so far. `worth` has each ground's, since working that out is slow.
data Dispatch {
  field: Field,
  grounds: List<Ground>,
  worth: List<List<F64>>,
  fixed: List<Hours?>,
  orders: Orders,
}

// The search for orders isn't proved, so what it comes up with is checked.
pub fn orders_for(exercise: Exercise) -> Orders {
  claim exercise.field().can_carry_out(result)

  first_of_today =
    exercise.searches.find_where(search => search.day == exercise.day) else exercise.searches.size
  var today = at_dawn(exercise, exercise.searches[..first_of_today])
  for search in exercise.searches[first_of_today..] {
    at = exercise.position(search.letter) else panic("a search is always of an area")

    // Only a file that was put together by hand has an earlier day's search among today's.
    today.report(at, search, if search.day == exercise.day { search.by_team[..] } else { [] })
  }

  exercise.field().checked(today.orders)
}

fn at_dawn(exercise: Exercise, earlier: [Search]) -> Dispatch {
  (areas, resources) = (exercise.areas, exercise.resources)
  field = Field {
    areas,
    teams: List.filled(resources.teams, Team { place: none, hours_left: resources.daylight }),
  }

  weights = Beliefs(areas, exercise.outside, earlier).weights
  grounds = List.filled_by(areas.size, at => {
    rate = areas[at].details.rate(resources.searchers)
    Ground { weight: weights[at], rate, log_gains: LogGains(areas[at], rate, earlier) }
  })

  var dawn = Dispatch {
    field,
    grounds,
    worth: grounds.map(ground => ground.worth(field.hours_left())),
    fixed: areas.map(area => fixed_hours_after(area, earlier)),
    orders: field.no_orders(),
  }

  dawn.plan_again(field.everyone())

  // The teams are all alike at dawn, so they can take their first areas in order.
  turns = field.everyone().sorted_by(team => dawn.orders.map(by_team => -by_team[team]))
  dawn.orders = dawn.orders.map(by_team => turns.map(team => by_team[team]))
  dawn
}

// Takes in a search of the area at `at`, and plans again unless it left the orders standing.
fn Dispatch.report(edit self, at: Size, search: Search, by_team: [Hours]) {
  reporters = List.filled_by(by_team.size, team => team).filter(team => by_team[team] > 0)
  was_ordered = @was_ordered(at, search, by_team)
  for team in reporters { @move_team(team, at, by_team[team]) }
  out_of_time = reporters.filter(team => not @field.has_time(team, @orders))
  for team in out_of_time { @cancel_orders(team) }
  @count_down_fixed(at, search)
  @revise_ground(at, search)

  // No team was following these orders before the hours were fixed, so it's no reshuffle to look
  // again for those that are missing.
  may_fit_more = search.is_before_fixing and fixed_orders.is_short(@orders, @fixed)

  // What's left of orders that couldn't be bettered can't be bettered either.
  if was_ordered and out_of_time.is_empty() and not may_fit_more { return }
  @plan_again(
    if @field.teams.size <= most_teams_all_paired { @field.everyone() } else { reporters }
  )
}

// Whether the orders allowed for this search: it has the rate that they went by, it counts against
// any hours that are fixed there, and no team searched for longer than it was to.
fn Dispatch.was_ordered(self, at: Size, search: Search, by_team: [Hours]) -> Bool {
  if by_team.is_empty() or search.rate != @grounds[at].rate { return false }
  if @fixed[at] is not none and not search.uses_fixed_hours { return false }
  for team, hours in by_team {
    // A search can list more teams than there are now, with no hours for those.
    if hours > 0 and hours > @orders[at][team] { return false }
  }

  true
}

// The team walks to the area if it isn't there, and its hours come off its day and its orders.
fn Dispatch.move_team(edit self, team: Size, at: Size, hours: Hours) {
  (before, area) = (@field.teams[team], @field.areas[at])
  hours_left = before.hours_left - before.walk_to(area) - hours
  @field.teams[team] = Team { place: area.letter, hours_left }
  @orders[at][team] = max(0, @orders[at][team] - hours)
}

fn Dispatch.cancel_orders(edit self, team: Size) {
  for edit by_team in @orders { by_team[team] = 0 }
}

fn Dispatch.count_down_fixed(edit self, at: Size, search: Search) {
  if search.uses_fixed_hours and @fixed[at] is some(fixed) {
    @fixed[at] = Hours(max(0, fixed - search.hours))
  }
}

fn Dispatch.revise_ground(edit self, at: Size, search: Search) {
  edit ground = @grounds[at]
  ground.weight = detection.weight_after(ground.weight, search.rate, search.hours)
  ground.log_gains.count_in(search)
  @worth[at] = ground.worth(@field.hours_left())
}

// Starts from the orders that the teams have, and changes them only for something better.
fn Dispatch.plan_again(edit self, movers: [Int]) {
  fixed_orders.fit_in(edit @orders, @field, @fixed)
  goal = Goal {
    worth: List.filled_by(@worth.size, at => if @fixed[at] is none {
      @worth[at]
    } else {
      held_at(@orders[at].sum(), @field)
    }),
  }

  while improve_any(edit @orders, @field, goal, movers) {}
}
