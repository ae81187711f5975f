import ../example
import ../fixtures { hut }
import ../plan { Plan }

// The claims would hold if every change were refused, so this follows some that mustn't be.
test "a mistake is struck out after fixed hours, other searches and another striking" {
  var start = example.lost_walker()
  start.mark_searched(:b, [2])
  start.fix_hours(:e, 3)
  mistaken = changed(start, :mark_searched(:e, [2, 1])) else panic("there are hours for that")
  var twins = Twins { mistaken, correct: start, at: 1 }
  later: List<Change> = [
    :mark_searched(:a, [0, 1]),
    :mark_searched(:e, [0, 0, 1]),
    :strike_search(0),
    :strike_search(1),
  ]
  for change in later {
    twins = both_changed(twins, change) else panic("both can make it")
  }

  expect twins.at == 0
    and twins.correct.searches.map(search => (search.letter, search.hours)) == [(:e, 1)]
  expect changed(twins.mistaken, :strike_search(0)) == twins.correct
  expect Plan(twins.correct).hours() == [9, 4, 5, 3, 2]
}

test "a mistake is struck out after one area was taken from the outside, and another returned" {
  start = example.lost_walker()
  mistaken = changed(start, :mark_searched(:a, [2])) else panic("there are hours for that")
  var twins = Twins { mistaken, correct: start, at: 0 }
  later: List<Change> = [:take_area(hut), :return_area(:e)]
  for change in later {
    twins = both_changed(twins, change) else panic("both can make it")
  }

  expect twins.correct.outside == 12 and twins.correct.areas.last()?.details == hut
  expect changed(twins.mistaken, :strike_search(0)) == twins.correct
}
