import json
import ../area { Details }
import ../example
import ../fixtures { second_day, walked_example }
import ../resources { Resources }
import ../walking

// The claim would hold if every change were refused, so this follows some that mustn't be.
test "a line is corrected after new ground, other teams, fixed hours, a striking and a new day" {
  var start = walked_example()
  start.mark_searched(:b, [0, 1])
  start.fix_hours(:a, 5)
  mistaken = changed(start, :mark_searched(:a, [3])) else panic("there are hours for that")
  right = changed(start, :mark_searched(:a, [1, 0, 2])) else panic("there are hours for that")
  var twins = Twins { mistaken, correct: right, at: 1 }
  later: List<Change> = [
    :mark_searched(:a, [0, 0, 0, 1]),
    :correct_search(2, [0, 0, 0, 2]),
    :fix_hours(:e, 1),
    :strike_search(0),
    :start_next_day,
    :change_area(:a, Details { name: "Woods", size: 3, estimate: 40, speed: 1, width: 9, walk: 3 }),
    :set_resources(Resources { teams: 3, daylight: 3, searchers: 1 }),
  ]
  for change in later {
    before = copy twins.correct
    twins = both_changed(twins, change)
    expect twins.correct != before
  }

  expect changed(twins.mistaken, :correct_search(0, [1, 0, 2])) == twins.correct
}

test "a correction is refused if a team's other searches and walks leave no room for it" {
  var exercise = walked_example()
  exercise.set_resources(Resources { teams: 2, daylight: 8 })
  exercise.mark_searched(:c, [0, 1])
  exercise.mark_searched(:a, [4])
  exercise.mark_searched(:c, [1, 3])
  if each(true, false) { exercise.start_next_day() }
  before = copy exercise
  expect exercise.correct_search(1, [6]) fails :day_too_long(0)
  expect exercise.correct_search(1, [0, 0]) fails :no_hours
  expect exercise.correct_search(1, [4, 0, 1]) fails :day_too_long(2)

  // Team 2 would have to walk to the forest, and back to the gully too.
  expect exercise.correct_search(1, [4, 2]) fails :day_too_long(1)
  expect exercise == before
  exercise.correct_search(1, [5, 1])
  expect walking.walks_in(exercise.searches) == [[0, 1], [1, 1], [1, 1]]
}

test "on an earlier day hours can always be lowered, and are raised only within today's limits" {
  var exercise = second_day()
  exercise.set_resources(Resources { teams: 2, daylight: 2 })
  exercise.correct_search(0, [3, 4, 1])
  exercise.correct_search(3, [0, 0, 0, 0, 0, 3])
  expect exercise.correct_search(0, [4, 4, 1]) fails :day_too_long(0)
  expect exercise.correct_search(0, [3, 4, 2]) fails :day_too_long(2)
  exercise.set_resources(Resources { teams: 7, daylight: 16 })
  exercise.correct_search(0, [16, 0, 0, 0, 0, 0, 1])
  expect exercise.searches[0].hours == 17 and exercise.hours_left() == 112
}

test "a line that names no team isn't corrected, and nor is one past the most hours in a day" {
  var exercise = example.lost_walker()
  exercise.mark_searched(:a, [4])
  exercise.start_next_day()
  text = json.encode(exercise)
  var older = json.decode<Exercise>(text.replace("[4]", "[]"))
  expect older.correct_search(0, [3]) fails :names_no_team
  var by_hand =
    json.decode<Exercise>(text.replace("[4]", "[320]").replace(`"hours":4`, `"hours":320`))
  expect by_hand.correct_search(0, [320, 1]) fails :not_enough_hours
}
