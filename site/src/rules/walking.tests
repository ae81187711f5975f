import json
import ./exercise { Exercise }
import ./fixtures { set_walks, walked_example }
import ./resources { Resources }

test "a team walks to an area that it isn't in, even one that it has left" {
  var exercise = walked_example()
  exercise.set_resources(Resources { daylight: 12 })
  for (letter, spent) in [(Letter.b, 3), (Letter.b, 4), (Letter.e, 5), (Letter.b, 8)] {
    exercise.mark_searched(letter, [0, 1])
    expect exercise.hours_spent() == spent and exercise.hours_spent_by(1) == spent
    expect exercise.place_of(1) == letter and exercise.place_of(0) is none
  }

  exercise.start_next_day()
  expect exercise.place_of(1) is none and exercise.hours_spent() == 0
}

test "a search is refused if a team's day can't hold it and the walk" {
  var exercise = walked_example()
  expect exercise.mark_searched(:b, [2, 3]) fails :not_enough_hours
  exercise.mark_searched(:b, [1, 2])
  expect exercise.mark_searched(:a, [1]) fails :not_enough_hours
  expect exercise.set_resources(Resources { daylight: 3 }) fails :not_enough_hours
  exercise.mark_searched(:b, [1, 0])
  expect exercise.hours_left() == 16
}

test "striking out a search passes its walk to the next" {
  var exercise = walked_example()
  exercise.mark_searched(:b, [1])
  once = copy exercise
  exercise.mark_searched(:b, [1])
  exercise.strike_search(0)
  expect exercise == once and exercise.hours_spent() == 3
}

test "a walk can be changed only while its area has no search of today's" {
  var exercise = walked_example()
  exercise.mark_searched(:b, [1])
  expect set_walks(edit exercise, [1, 1, 1, 1, 0]) fails :searched_today
  set_walks(edit exercise, [8, 2, 0, 0, 0])
  exercise.start_next_day()
  set_walks(edit exercise, [0, 1, 0, 0, 0])
  expect exercise.areas[1].details.walk == 1 and exercise.searches[0].walk == 2
}

test "a file is refused if a team's day is too long, or a walk is cut short or out of range" {
  var exercise = walked_example()
  exercise.mark_searched(:b, [2])
  text = json.encode(exercise)
  expect json.try_decode<Exercise>(text) == exercise
  for (from, to) in [
    (`"walk":2`, `"walk":3`),
    (`[2],"walk":2`, `[2],"walk":1`),
    (`"walk":0`, `"walk":9`),
    (`"walk":0`, `"walk":-1`),
    (`"walk":0`, `"walk":1.5`),
  ] {
    expect text.contains(from) and json.try_decode<Exercise>(text.replace(from, to)) is none
  }
}

test "each line has the walks of its own day, and they pass on there too" {
  var exercise = walked_example()
  exercise.mark_searched(:b, [1])
  exercise.mark_searched(:b, [1, 1])
  exercise.start_next_day()
  set_walks(edit exercise, [1, 3, 1, 1, 0])
  exercise.mark_searched(:b, [0, 1])
  expect walks_in(exercise.searches) == [[2], [0, 2], [0, 3]]
  exercise.strike_search(0)
  expect walks_in(exercise.searches) == [[2, 2], [0, 3]]
}
