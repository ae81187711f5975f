fn percent_of(part: Int, whole: Int) -> Text { Chance { part, whole }.percent() }

test "a chance is rounded to a tenth of a percent" {
  expect percent_of(1, 3) == "33.3%"
  expect percent_of(2, 3) == "66.7%"
  expect percent_of(1, 2000) == "0.1%"
  expect percent_of(1, 20) == "5.0%"
}

test "only a certainty reads as 0% or 100%" {
  expect percent_of(0, 7) == "0.0%"
  expect percent_of(7, 7) == "100.0%"
  expect percent_of(1, 2001) == "<0.1%"
  expect percent_of(1, max_whole) == "<0.1%"
  expect percent_of(max_whole - 1, max_whole) == ">99.9%"
}
