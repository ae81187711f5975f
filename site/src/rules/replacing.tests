test "only an untouched exercise, or one that would stay as it is, is replaced unasked" {
  (sample, blank) = (example.lost_walker(), Exercise.blank())
  var searched = copy sample, fixed = copy sample, edited_blank = copy blank
  searched.mark_searched(:b, [1])
  fixed.fix_hours(:e, 1)
  edited_blank.set_outside(11)
  ways: List<Replacement> = [:restart, :blank, :example, :file(searched)]
  for (open, asks) in [
    (sample, [false, false, false, false]),
    (blank, [false, false, false, false]),
    (fixed, [false, true, true, true]),
    (edited_blank, [false, true, true, true]),
    (searched, [true, true, true, false]),
  ] {
    expect ways.map(way => has_to_ask(open, way)) == asks
  }
}
