// What the page tests share. Their figures come from a separate calculation in floating point,
// which tried every split of the hours.
import json
import test_tabs { BrowserTab, css, open_tab }
import ./rules/exercise { Exercise }

pub fn hours(tab: BrowserTab) -> List<Text> { tab.texts(css("#plan .count")) }
pub fn likelihoods(tab: BrowserTab) -> List<Text> { tab.texts(css("#plan .likelihood")) }
pub fn names(tab: BrowserTab) -> List<Text> { tab.texts(css("#plan .name")) }

// The hours that are left, the chance of a find, and the chance of being outside every area.
pub fn headline(tab: BrowserTab) -> List<Text> { tab.texts(css(".top-bar dd")) }

// The rota's rows from Team 1 on, with a letter for each hour, and a small letter for a tick. An
// hour of walking is - if it's planned, and = if it's recorded.
pub fn rota_rows(tab: BrowserTab) -> Text {
  rows = List.filled_by(tab.count(css("#teams li")), team => {
    row = "#teams li:nth-child({team + 1})"
    List
      .filled_by(tab.count(css("{row} .tile")), hour => {
        tile = "{row} .tile:nth-child({hour + 2})"
        letter = tab.texts(css("{tile} b")).join("")
        match (tab.count(css("{tile}.walk")) == 1, tab.count(css("{tile}.spent")) == 1) {
          (true, true) => "="
          (true, false) => "-"
          (false, true) => letter.lower_ascii()
          (false, false) => letter
        }
      })
      .join("")
  })

  rows.join(" ")
}

// What's in the browser's storage.
pub fn saved_text(tab: BrowserTab) -> Text {
  tab.stored(:local, "exercise") else panic("nothing is saved")
}

// Saves as another tab would. Unless it `is_heard`, this tab only finds out when it next looks.
pub fn save_elsewhere(tab: BrowserTab, exercise: Exercise, is_heard: Bool = true) {
  save_text_elsewhere(tab, json.encode(exercise), is_heard: is_heard)
}

pub fn save_text_elsewhere(tab: BrowserTab, text: Str, is_heard: Bool = true) {
  tab.store(:local, "exercise", text, is_heard: is_heard)
}

pub fn open_with(exercise: Exercise) -> BrowserTab { open_with_text(json.encode(exercise)) }

pub fn open_with_text(text: Str) -> BrowserTab {
  tab = open_tab("/")
  save_text_elsewhere(tab, text)
  tab
}

pub fn set_walk(tab: BrowserTab, name: Str, walk: Int) {
  tab.click("Edit {name}")
  tab.type("Walk there in hours", "{walk}")
  tab.click("Save area")
}

pub fn choose(tab: BrowserTab, item: Str) {
  tab.click("Exercise")
  tab.click(item)
}

// Opens "No find", with no hours for any team and every team's field in view.
pub fn open_empty_report(tab: BrowserTab, name: Str) {
  tab.click("No find in {name}")
  tab.click("Clear")
  if tab.is_visible("Other teams") { tab.click("Other teams") }
}

// Records a search by the first teams that have hours left, for a test where it doesn't matter who.
pub fn search(tab: BrowserTab, name: Str, team_hours: Int) {
  open_empty_report(tab, name)
  var wanted = team_hours, team = 1
  while wanted > 0 {
    (left, _) = tab.texts(css("[aria-label='Hours for Team {team}'] + small"))[0].cut(' ')
    part = min(wanted, left.to_int() else panic("each field says how many are left"))
    if part > 0 { tab.type("Hours for Team {team}", "{part}") }
    (wanted, team) = (wanted - part, team + 1)
  }

  tab.click("Record the search")
}

pub fn search_as_planned(tab: BrowserTab, name: Str) {
  tab.click("No find in {name}")
  tab.click("Record the search")
}

// While a dialog is open, only a drag can take the pointer out of it.
pub fn click_beside_dialog(tab: BrowserTab, x: F64, y: F64) {
  box = tab.bounding_box(css("dialog"))
  tab.point_at(css("dialog"), 10.0, 10.0)
  tab.pointer_down()
  tab.point_at(css("dialog"), x - box.x, y - box.y)
  tab.pointer_up()
  tab.pointer_down()
  tab.pointer_up()
}
