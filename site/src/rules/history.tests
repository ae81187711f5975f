import ./area { Letter }
import ./example
import ./fixtures { mark }

test "the history ends at today's likelihoods" (searches: List<(Letter, u8)>) {
  var exercise = example.lost_walker()
  for (letter, hours) in searches {
    spent = Int(hours) % 8 + 1
    if spent > exercise.hours_left() { continue }
    mark(edit exercise, letter, spent) catch _ { continue }
    last = revisions(exercise).last() else panic("a search was just recorded")
    at = exercise.position(letter) else panic("its area is there")
    expect last.after == exercise.beliefs().in_area(at)
    expect last.outside == exercise.beliefs().outside_all()
    expect 0.0 < last.after.fraction() < last.before.fraction()
  }
}
