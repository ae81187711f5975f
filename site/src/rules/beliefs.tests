import ./area { Details }
import ./detection { certain }

fn slope(letter: Letter, estimate: Estimate) -> Area {
  Area { letter, details: Details { name: "Slope", size: 1, estimate, speed: 1, width: 10 } }
}

// Each hour of this search would spot the walker half the time.
fn search_of(letter: Letter, hours: Hours) -> Search {
  Search { letter, day: 1, hours, rate: certain / 2 }
}

fn percents(beliefs: Beliefs) -> List<Text> {
  inside = List.filled_by(beliefs.weights.size, at => beliefs.in_area(at).percent())
  inside + [beliefs.outside_all().percent()]
}

const areas = [slope(:a, 60), slope(:b, 30)]

test "first estimates are scaled to make 100%" {
  expect percents(Beliefs(areas, 10, [])) == ["60.0%", "30.0%", "10.0%"]
  expect percents(Beliefs(areas, 30, [])) == ["50.0%", "25.0%", "25.0%"]
  expect percents(Beliefs([], 10, [])) == ["100.0%"]
}

test "a search that finds nothing moves likelihood to everywhere else" {
  // 15 of A's 60 points are left, out of 55.
  expect percents(Beliefs(areas, 10, [search_of(:a, 2)])) == ["27.3%", "54.5%", "18.2%"]
}

test "searches add up, in any order" {
  expected = Beliefs(areas, 10, [search_of(:a, 2), search_of(:b, 1)])
  expect Beliefs(areas, 10, [search_of(:a, 1), search_of(:b, 1), search_of(:a, 1)]) == expected
}

test "no amount of searching empties an area, or makes the outside certain" {
  searches = [search_of(:a, 320), search_of(:b, 320), search_of(:a, 320)]
  expect percents(Beliefs(areas, 10, searches)) == ["<0.1%", "<0.1%", ">99.9%"]
}
