// Finds teams for the hours that the leader has fixed, when there are walks. The earlier areas are
// served first: each in turn gets all that can be fitted in without taking any from one before it.
import ./detection { Hours }
import ./orders { Field, Orders, take_first, totals }
import ./pair_search { Goal, held_at, improve_any, ruled_out }

// One more fixed hour outweighs all the other hours that two teams could keep, and keeping one of
// those outweighs any walk. Saving a walk still counts, since it makes room for the later areas.
const worth_of_fitting = 1000.0
const worth_of_keeping = 20.0

// The fixed hours that each area would get if no team had orders yet. `wanted` is none for an area
// whose hours aren't fixed.
pub fn fitted_afresh(field: Field, wanted: [Hours?]) -> Orders {
  var orders = field.no_orders()
  serve_in_turn(edit orders, field, wanted)
  orders
}

// Adds to the orders and takes from them. If the fixed hours don't all fit, each area ends up with
// what `fitted_afresh` gives it, which is what + goes by.
pub fn fit_in(edit orders: Orders, field: Field, wanted: [Hours?]) {
  for at, fixed in wanted {
    if fixed is some(hours) {
      _ = take_first(edit orders[at], max(0, orders[at].sum() - hours))
    }
  }

  serve_in_turn(edit orders, field, wanted)
  if not is_short(orders, wanted) { return }
  fresh = fitted_afresh(field, wanted)
  if missing(fresh, wanted) != missing(orders, wanted) { orders = fresh }
  if not is_short(orders, wanted) { return }
  if wanted.sum(hours => hours else 0) > field.hours_left() { return }

  // Teams are only tried two at a time, which can miss a tight fit that another order finds.
  reversed = Field { ..field, areas: field.areas.reversed() }
  backward = fitted_afresh(reversed, wanted.reversed()).reversed()
  if not is_short(backward, wanted) { orders = backward }
}

pub fn is_short(orders: Orders, wanted: [Hours?]) -> Bool { missing(orders, wanted).sum() > 0 }

fn missing(orders: Orders, wanted: [Hours?]) -> List<Int> {
  List.filled_by(wanted.size, at => wanted[at].map(hours => hours - orders[at].sum()) else 0)
}

fn serve_in_turn(edit orders: Orders, field: Field, wanted: [Hours?]) {
  for served, fixed in wanted {
    hours = fixed else continue
    most = min(hours, field.teams.sum(team => team.most_hours_in(field.areas[served])))
    while orders[served].sum() < most {
      goal = goal_of_serving(served, hours, totals(orders), field, wanted)
      if not improve_any(edit orders, field, goal, field.everyone()) { break }
    }
  }
}

fn goal_of_serving(served: Int, hours: Int, had: [Int], field: Field, wanted: [Hours?]) -> Goal {
  worth = List.filled_by(had.size, at => if at == served {
    rising_to(hours, worth_of_fitting, field)
  } else if at < served and wanted[at] is not none {
    held_at(had[at], field)
  } else {
    rising_to(had[at], worth_of_keeping, field)
  })

  Goal { worth, walking_cost: 1.0 }
}

fn rising_to(most: Int, step: F64, field: Field) -> List<F64> {
  List.filled_by(field.hours_left() + 1, hours => if hours <= most {
    step * F64(hours)
  } else {
    ruled_out
  })
}
