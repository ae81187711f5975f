import ./area { Area, Details, Letter }
import ./fixtures { UpToFour, walked_example }
import ./orders { Team }

// The example's areas have walks of 1, 2, 1, 1 and 0.
fn at_base(teams: Int, hours_left: Hours) -> Field {
  Field {
    areas: walked_example().areas,
    teams: List.filled(teams, Team { place: none, hours_left }),
  }
}

test "where fixed areas compete, the earlier is served first, even if it's the further" {
  expect totals(fitted_afresh(at_base(6, 4), [none, 10, none, none, 9])) == [0, 10, 0, 0, 4]
  expect totals(fitted_afresh(at_base(6, 3), [none, 12, none, none, none])) == [0, 6, 0, 0, 0]
}

test "an earlier area's hours move to another team, if that makes room for a later one's" {
  var field = at_base(2, 4)
  field.teams[1].hours_left = 2
  expect fitted_afresh(field, [1, 2, none, none, none])[..2] == [[0, 1], [2, 0]]
}

test "fixed hours that only just fit are all placed, even if the areas' own order doesn't find how" {
  field = at_base(3, 5)
  var orders = field.no_orders()
  fit_in(edit orders, field, [2, 1, 3, 2, 1])
  expect totals(orders) == [2, 1, 3, 2, 1]
}

test "orders that already hold the fixed hours are left alone" {
  kept: Orders = [[3, 0, 0], [0, 0, 2], [0, 0, 0], [0, 3, 0], [0, 0, 0]]
  var orders = copy kept
  fit_in(edit orders, at_base(3, 4), [none, 2, none, 3, 0])
  expect orders == kept
}

test "the first fixed area gets all that fits, none gets too many, and no day is too long" (
  walks: [UpToFour; 3],
  standing: [(UpToFour, UpToFour); 4],
  before: [u8; 2],
  wanted: [UpToFour?; 3],
) {
  field = Field {
    areas: List.filled_by(3, at => Area {
      letter: Letter.all[at],
      details: Details { ..walked_example().areas[0].details, walk: walks[at] },
    }),
    teams: standing.map(((at, hours_left)) => Team { place: Letter.all[..3].get(at), hours_left }),
  }

  var orders = fitted_afresh(field, [Hours(before[0] % 9), none, Hours(before[1] % 9)])
  fixed: List<Hours?> = wanted.map(few => few.map(hours => Hours(2 * hours)))
  fit_in(edit orders, field, fixed)
  for team in 0..4 { expect field.has_time(team, orders) }
  for at, hours in totals(orders) { expect hours <= (fixed[at] else hours) }
  first = fixed.find_where(hours => hours is not none) else return
  room = standing.sum(((at, left)) => max(0, left - if at == first { 0 } else { walks[first] }))
  expect totals(orders)[first] == min(room, fixed[first] else 0)
}
