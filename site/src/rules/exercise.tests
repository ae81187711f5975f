import ./example
import ./fixtures { hut, mark, second_day }
import ./history
import ./plan { Plan }
import ./rota

const slope = Details { name: "Slope", size: 1, estimate: 10, speed: 1, width: 10 }

test "searches use up the day's hours, and the next day brings more" {
  var exercise = example.lost_walker()
  mark(edit exercise, :a, 20)
  expect exercise.hours_left() == 4
  expect exercise.mark_searched(:b, [0, 0, 0, 0, 0, 5]) fails :not_enough_hours
  mark(edit exercise, :b, 4)
  expect exercise.hours_left() == 0
  exercise.start_next_day()
  expect exercise.hours_left() == 24 and exercise.searches.size == 2
}

test "teams can't be sent home for hours that they've already worked" {
  var exercise = example.lost_walker()
  mark(edit exercise, :a, 20)
  exercise.set_resources(Resources { teams: 5 })
  expect exercise.set_resources(Resources { teams: 4 }) fails :not_enough_hours
}

test "a later change in conditions leaves an earlier search as it was" {
  var exercise = example.lost_walker()
  mark(edit exercise, :a, 5)
  before = exercise.beliefs()
  exercise.change_area(:a, Details { ..exercise.areas[0].details, width: 5 })
  exercise.set_resources(Resources { searchers: 1 })
  expect exercise.beliefs() == before
}

test "an area can be removed once its searches are struck out" {
  var exercise = example.lost_walker()
  mark(edit exercise, :b, 3)
  expect exercise.remove_area(:b) fails :area_was_searched
  exercise.strike_search(0)
  expect exercise == example.lost_walker()
  exercise.remove_area(:b)
  expect exercise.mark_searched(:b, [1]) fails :no_such_area
}

test "fixed hours count only the searches that came after them, and are still in the log" {
  var exercise = example.lost_walker()
  mark(edit exercise, :e, 4)
  exercise.fix_hours(:e, 3)
  mark(edit exercise, :e, 2)
  mark(edit exercise, :e, 2)
  expect exercise.fixed_hours_left(4) == 0
  exercise.strike_search(1)
  expect exercise.fixed_hours_left(4) == 1
  exercise.strike_search(0)
  expect exercise.fixed_hours_left(4) == 1
  exercise.fix_hours(:e, 5)
  exercise.strike_search(0)
  expect exercise.fixed_hours_left(4) == 5
}

test "a new area takes the first free letter, until there are none" {
  var exercise = example.lost_walker()
  exercise.remove_area(:b)
  for _ in 0..8 { exercise.add_area(slope) }
  expect exercise.areas.map(area => area.letter.capital()).join("") == "ACDEBFGHIJKL"
  expect exercise.add_area(slope) fails :too_many_areas
}

test "an area can take all but 1 of the outside's estimate, and only if there's room for it" {
  var exercise = second_day()
  for estimate in [10, 11, 100] {
    expect exercise.take_area(Details { ..hut, estimate }) fails :outside_too_low
  }

  expect exercise == second_day()
  exercise.take_area(Details { ..hut, estimate: 9 })
  expect exercise.outside == 1 and exercise.estimate_total() == 100

  exercise.set_outside(50)
  for _ in 0..6 { exercise.take_area(hut) }
  expect exercise.take_area(hut) fails :too_many_areas
  expect exercise.outside == 14
}

test "an area that wasn't searched can be returned, until the outside would pass 100" {
  var exercise = second_day()
  expect exercise.return_area(:a) fails :area_was_searched
  expect exercise.return_area(:f) fails :no_such_area
  expect exercise == second_day()
  exercise.set_outside(93)
  expect exercise.return_area(:e) fails :outside_too_high
  exercise.set_outside(92)
  exercise.return_area(:e)
  expect exercise.outside == 100 and exercise.position(:e) is none
}

test "taking an area is the same as typing its figures in, and returning it takes that back" (
  drawn: Details,
  outside: Estimate,
) {
  var start = second_day()
  start.set_outside(outside)
  var taken = copy start, by_hand = copy start
  if drawn.estimate >= outside {
    expect taken.take_area(drawn) fails :outside_too_low
    return
  }

  taken.take_area(drawn)
  by_hand.add_area(drawn)
  by_hand.set_outside(outside - drawn.estimate)
  expect taken == by_hand
  taken.return_area(:f)
  expect taken == start
}

test "a saved exercise reads back, unless it has been made to break a rule" {
  var exercise = example.lost_walker()
  mark(edit exercise, :a, 24)
  text = json.encode(exercise)
  expect json.try_decode<Exercise>(text) == exercise
  for (from, to) in [(`"teams":6`, `"teams":5`), (`"outside":10`, `"outside":0`), (`"b"`, `"a"`)] {
    expect json.try_decode<Exercise>(text.replace(from, to)) is none
  }
}

test "a file with any one character damaged is refused, or else gives a whole plan" {
  var sample = example.lost_walker()
  mark(edit sample, :a, 20)
  sample.start_next_day()
  sample.fix_hours(:e, 3)
  mark(edit sample, :e, 2)
  text = json.encode(sample)
  var accepted = 0
  for at in 0..text.size {
    for damage in ["", "0", "9", "999", "-1", "b"] {
      opened = json.try_decode<Exercise>("{text[..at]}{damage}{text[at + 1..]}") else continue
      today = Plan(opened)
      expect today.hours().sum() + opened.hours_spent() == opened.resources.team_hours()
      expect history.revisions(opened).size == opened.searches.size
      expect rota.rota(opened, today).size == opened.resources.teams
      accepted += 1
    }
  }

  expect accepted > 0
}

test "a team can't be given more than its own hours, or be one that isn't there" {
  var exercise = example.lost_walker()
  exercise.mark_searched(:e, [0, 2])
  before = copy exercise
  expect exercise.mark_searched(:a, [1, 3]) fails :not_enough_hours
  expect exercise.mark_searched(:a, [0, 0, 0, 0, 0, 0, 1]) fails :not_enough_hours
  expect exercise.mark_searched(:a, [0, 0]) fails :no_hours
  expect exercise == before
  exercise.mark_searched(:a, [1, 2])
  expect exercise.hours_left_for(0) == 3 and exercise.hours_left_for(1) == 0
}

test "a saved exercise is refused if its teams' hours are missing, too many or don't add up" {
  var exercise = example.lost_walker()
  exercise.mark_searched(:a, [4, 1])
  text = json.encode(exercise)
  expect json.try_decode<Exercise>(text) == exercise
  for wrong in ["[]", "[5]", "[4,2]", "[4,0,0,0,0,0,1]"] {
    expect json.try_decode<Exercise>(text.replace("[4,1]", wrong)) is none
  }
}
