import ./example

test "a picked line outlasts a new search, but not a change to the lines that were seen" {
  var exercise = example.lost_walker()
  for _ in 0..2 { exercise.mark_searched(:a, [1]) }
  line = PickedLine { at: 0, seen: exercise.searches }
  exercise.mark_searched(:b, [1])
  expect line.striking(exercise) == :strike_search(0)
  expect line.correcting(exercise, [2]) == :correct_search(0, [2])

  // Its twin now has its position.
  exercise.strike_search(0)
  expect line.striking(exercise) fails :outdated_strike_out
  expect line.correcting(exercise, [2]) fails :outdated_correction
}
