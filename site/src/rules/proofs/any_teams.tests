import ../area { Letter }
import ../detection { Hours }
import ../example
import ../fixtures { mark }
import ../orders
import ../plan { Plan }
import ../resources { Resources }

// The proof stops short of the planned hours, since their ties are settled in floating point.
test "the plan is the same whether the first teams or the last did each search" (
  resources: Resources,
  searches: List<(u8, u8)>,
) {
  var first = example.lost_walker()
  first.set_resources(resources)
  var last = copy first, free: List<Hours> = List.filled(resources.teams, resources.daylight)
  for (at, length) in searches {
    if first.hours_left() == 0 { break }
    (letter, hours) = (Letter.all[at % 5], 1 + Int(length) % first.hours_left())
    mark(edit first, letter, hours)
    last.mark_searched(letter, orders.take_first(edit free, hours).reversed())
    expect Plan(first).hours() == Plan(last).hours()
  }
}
