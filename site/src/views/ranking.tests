import test_tabs { css, open_tab }
import ../helpers { open_with }
import ../rules/exercise { Exercise }
import ../rules/fixtures { walked_example, without_walks }
import ../rules/resources { Resources }

with test_tabs

test "hours are ranked by what they add, and the first that's left out is named" {
  tab = open_tab("/")
  tab.click("Hour by hour")
  expect tab.texts(css("#charts .letter")).join("") == "BBDACAABCDAACAADCBAACADACABADCAA"
  expect tab.count(css("rect.planned")) == 24
  expect tab.texts(css("#margin")) == [
    "The plan's last hour adds 1.1% to the chance of a find. "
      + "The best hour that's left out would add 1.0%, in area C.",
  ]

  // The trail's first hour adds 22% × (1 − e^−0.6), on an axis that ends at 10%.
  height = tab.attribute(css("#charts g:first-of-type rect"), "height")?.to_float() else 0.0
  expect (10.0 * height / (bottom - top)).is_near(9.93, 0.01)
}

test "an area that has the whole day can also have the best hour that's left out" {
  tab = open_tab("/")
  for _ in 0..5 { tab.click("Fewer teams") }
  for _ in 0..3 { tab.click("Fewer hours of daylight") }
  tab.click("Hour by hour")
  expect tab.has_text(css("#margin"), "The best hour that's left out would add 5.4%, in area B.")
  expect tab.texts(css("#charts .letter")).join("") == "BBDACAABC"
}

test "with no walks, the bars are in the order that a longer day would use them" (
  start: Exercise,
  teams: u8,
) {
  var exercise = without_walks(start)
  exercise.restart()
  exercise.set_resources(Resources { teams: 1 + Int(teams) % 12, daylight: 1 })
  bars = ranked_hours(Plan(exercise))
  expect bars.size == if start.areas.is_empty() { 0 } else { exercise.resources.teams + 8 }
  for count in 1..=bars.size {
    exercise.set_resources(Resources { teams: count, daylight: 1 })
    for assignment in Plan(exercise).assignments {
      expect bars[..count].count(bar => bar.letter == assignment.area.letter) == assignment.hours
    }
  }
}

test "with walks, the bars and the curves count searching only" {
  tab = open_with(walked_example())
  expect tab.attribute(css("[data-area=b] .planned"), "points")?.count(",") == 1 + 2
  tab.click("Hour by hour")
  expect tab.count(css("rect.planned")) == 17

  // The forest's ninth hour is planned, and the trail's third would take another team's walk.
  expect tab.texts(css("#margin")) == [
    "The plan's least useful hour adds 1.4% to the chance of a find. "
      + "The best hour that's left out would add 3.0%, in area B. "
      + "Walking isn't shown, and an hour can be left out for the walk that it would take.",
  ]
}
