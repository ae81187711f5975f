// What the page tests share. Their figures come from a separate calculation in floating point,
// which tried every split of the hours.
import json
import test_tabs { BrowserTab, css, open_tab }
import ./rules/area { Details, Letter, Walk }
import ./rules/detection { Hours }
import ./rules/example
import ./rules/exercise { Exercise }
import ./rules/orders
import ./rules/resources { Resources }

pub fn hours(tab: BrowserTab) -> List<Text> { tab.texts(css("#plan .count")) }
pub fn likelihoods(tab: BrowserTab) -> List<Text> { tab.texts(css("#plan .likelihood")) }
pub fn names(tab: BrowserTab) -> List<Text> { tab.texts(css("#plan .name")) }

// The hours that are left, the chance of a find, and the chance of being outside every area.
pub fn headline(tab: BrowserTab) -> List<Text> { tab.texts(css(".top-bar dd")) }

// The rota's rows from Team 1 on, with a letter for each hour, and a small letter for a tick. An
// hour of walking is - if it's planned, and = if it's recorded.
pub fn rota_rows(tab: BrowserTab) -> Text {
  rows = List.filled_by(tab.count(css("#teams li")), team => {
    row = "#teams li:nth-child({team + 1})"
    List
      .filled_by(tab.count(css("{row} .tile")), hour => {
        tile = "{row} .tile:nth-child({hour + 2})"
        letter = tab.texts(css("{tile} b")).join("")
        match (tab.count(css("{tile}.walk")) == 1, tab.count(css("{tile}.spent")) == 1) {
          (true, true) => "="
          (true, false) => "-"
          (false, true) => letter.lower_ascii()
          (false, false) => letter
        }
      })
      .join("")
  })

  rows.join(" ")
}

pub fn open_with(exercise: Exercise) -> BrowserTab {
  tab = open_tab("/")
  tab.store(:local, "exercise", json.encode(exercise))
  tab
}

pub fn set_walk(tab: BrowserTab, name: Str, walk: Int) {
  tab.click("Edit {name}")
  tab.type("Walk there in hours", "{walk}")
  tab.click("Save area")
}

pub fn choose(tab: BrowserTab, item: Str) {
  tab.click("Exercise")
  tab.click(item)
}

// Opens "No find", with no hours for any team and every team's field in view.
pub fn open_empty_report(tab: BrowserTab, name: Str) {
  tab.click("No find in {name}")
  tab.click("Clear")
  if tab.is_visible("Other teams") { tab.click("Other teams") }
}

// Records a search by the first teams that have hours left, for a test where it doesn't matter who.
pub fn search(tab: BrowserTab, name: Str, team_hours: Int) {
  open_empty_report(tab, name)
  var wanted = team_hours, team = 1
  while wanted > 0 {
    (left, _) = tab.texts(css("[aria-label='Hours for Team {team}'] + small"))[0].cut(' ')
    part = min(wanted, left.to_int() else panic("each field says how many are left"))
    if part > 0 { tab.type("Hours for Team {team}", "{part}") }
    (wanted, team) = (wanted - part, team + 1)
  }

  tab.click("Record the search")
}

pub fn search_as_planned(tab: BrowserTab, name: Str) {
  tab.click("No find in {name}")
  tab.click("Record the search")
}

// This does what `search` does, with no page. It leaves no time for a walk.
pub fn mark(edit exercise: Exercise, letter: Letter, team_hours: Hours) {
  var free = List.filled_by(exercise.resources.teams, team => Hours(exercise.hours_left_for(team)))
  by_team = orders.take_first(edit free, team_hours)
  expect by_team.sum() == team_hours
  exercise.mark_searched(letter, by_team)
}

pub fn set_walks(edit exercise: Exercise, walks: [Walk]) {
  for at, area in copy exercise.areas {
    exercise.change_area(area.letter, Details { ..area.details, walk: walks[at] })
  }
}

// The same exercise as a page from before walks would read it.
pub fn without_walks(exercise: Exercise) -> Exercise {
  var text = json.encode(exercise)
  for walk in 1..=8 { text = text.replace(`"walk":` + "{walk}", `"walk":0`) }
  json.decode<Exercise>(text)
}

pub fn walked_example() -> Exercise {
  var walked = example.lost_walker()
  set_walks(edit walked, [1, 2, 1, 1, 0])
  walked
}

pub const hut = Details { name: "Alpine hut", size: 0.2, estimate: 6, speed: 2, width: 30 }

// The example, once its first day's plan has been carried out and found nobody.
pub fn second_day() -> Exercise {
  var exercise = example.lost_walker()
  for at, team_hours in [11, 4, 5, 4] { mark(edit exercise, Letter.all[at], team_hours) }
  exercise.start_next_day()
  exercise
}

// While a dialog is open, only a drag can take the pointer out of it.
pub fn click_beside_dialog(tab: BrowserTab, x: F64, y: F64) {
  box = tab.bounding_box(css("dialog"))
  tab.point_at(css("dialog"), 10.0, 10.0)
  tab.pointer_down()
  tab.point_at(css("dialog"), x - box.x, y - box.y)
  tab.pointer_up()
  tab.pointer_down()
  tab.pointer_up()
}

// As many areas, teams and hours as there can be, with the longest names and the most extreme
// ground.
pub fn largest_exercise() -> Exercise {
  var largest = Exercise.blank()
  largest.set_resources(Resources { teams: 20, daylight: 16, searchers: 12 })
  vast = Details { name: "W".repeat(40), size: 500, estimate: 100, speed: 0.1, width: 1 }
  tiny = Details { name: "Hut", size: 0.01, estimate: 1, speed: 10, width: 500 }
  for _ in 0..6 {
    largest.add_area(vast)
    largest.add_area(tiny)
  }

  largest
}
