// The exercises that tests start from, and ways to set them up with no page.
import json
import ./area { Details, Letter, Walk }
import ./detection { Hours }
import ./example
import ./exercise { Exercise }
import ./orders
import ./resources { Resources }

// Generated numbers that are this small mostly fit in a day, and can be tried in every combination.
pub type UpToThree = Int where 0 <= it <= 3
pub type UpToFour = Int where 0 <= it <= 4

// Records a search by the first teams that have hours left. It leaves no time for a walk.
pub fn mark(edit exercise: Exercise, letter: Letter, team_hours: Hours) {
  var free = List.filled_by(exercise.resources.teams, team => Hours(exercise.hours_left_for(team)))
  by_team = orders.take_first(edit free, team_hours)
  expect by_team.sum() == team_hours
  exercise.mark_searched(letter, by_team)
}

pub fn set_walks(edit exercise: Exercise, walks: [Walk]) {
  for at, area in copy exercise.areas {
    exercise.change_area(area.letter, Details { ..area.details, walk: walks[at] })
  }
}

// The same exercise as a page from before walks would read it.
pub fn without_walks(exercise: Exercise) -> Exercise {
  var text = json.encode(exercise)
  for walk in 1..=8 { text = text.replace(`"walk":` + "{walk}", `"walk":0`) }
  json.decode<Exercise>(text)
}

pub fn walked_example() -> Exercise {
  var walked = example.lost_walker()
  set_walks(edit walked, [1, 2, 1, 1, 0])
  walked
}

pub const hut = Details { name: "Alpine hut", size: 0.2, estimate: 6, speed: 2, width: 30 }

// The example, once its first day's plan has been carried out and found nobody.
pub fn second_day() -> Exercise {
  var exercise = example.lost_walker()
  for at, team_hours in [11, 4, 5, 4] { mark(edit exercise, Letter.all[at], team_hours) }
  exercise.start_next_day()
  exercise
}

// As many areas, teams and hours as there can be, with the longest names and the most extreme
// ground.
pub fn largest_exercise() -> Exercise {
  var largest = Exercise.blank()
  largest.set_resources(Resources { teams: 20, daylight: 16, searchers: 12 })
  vast = Details { name: "W".repeat(40), size: 500, estimate: 100, speed: 0.1, width: 1 }
  tiny = Details { name: "Hut", size: 0.01, estimate: 1, speed: 10, width: 500 }
  for _ in 0..6 {
    largest.add_area(vast)
    largest.add_area(tiny)
  }

  largest
}
