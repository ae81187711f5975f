import ./detection { Rate, Weight, certain }

fn bid(weight: Weight, percent_an_hour: Int, fixed: Hours? = none) -> Bid {
  Bid { curve: Curve(weight, certain / 100 * percent_an_hour, 6), fixed }
}

test "hours go to whichever area gains most from the next one" {
  // The first area's hours find 400, 200, 100 and 50, and the second's 120, 108 and 97.
  bids = [bid(800, 50), bid(1200, 10)]
  expect allocate(bids, 0) == [0, 0]
  expect allocate(bids, 2) == [2, 0]
  expect allocate(bids, 4) == [2, 2]
  expect allocate(bids, 5) == [3, 2]
}

test "equal areas take turns, starting with the first" {
  expect allocate([bid(800, 50), bid(800, 50), bid(800, 50)], 4) == [2, 1, 1]
}

test "with no areas, no hours are given" { expect allocate([], 6).is_empty() }

test "fixed hours are kept, and the rest go to the other areas" {
  expect allocate([bid(800, 50, fixed: 0), bid(1200, 10), bid(1, 1, fixed: 2)], 6) == [0, 4, 2]
  expect allocate([bid(800, 50, fixed: 1)], 6) == [1]
}

test "fixed hours are cut short if there aren't enough" {
  expect allocate([bid(800, 50), bid(9, 9, fixed: 4), bid(9, 9, fixed: 4)], 6) == [0, 4, 2]
}

test "trying every split finds none that's better" (areas: [(Weight, Rate); 3]) {
  available = each(0..=6)
  bids = areas.map(((weight, rate)) => Bid { curve: Curve(weight, rate, 6) })
  (a, b, c) = (bids[0].curve.found, bids[1].curve.found, bids[2].curve.found)
  plan = allocate(bids, available)
  for first in 0..=available {
    for second in 0..=available - first {
      other = a[first] + b[second] + c[available - first - second]
      expect other <= a[plan[0]] + b[plan[1]] + c[plan[2]]
    }
  }
}
