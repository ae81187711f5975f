import json
import test_tabs { BrowserTab, css, open_tab }
import ./helpers { headline, hours, search }
import ./rules/area { Details }
import ./rules/exercise { Exercise, Resources }

with test_tabs

// As many areas, teams and hours as there can be, with the longest names and the most extreme
// ground.
fn largest_exercise() -> Exercise {
  var largest = Exercise.blank()
  largest.set_resources(Resources { teams: 20, daylight: 16, searchers: 12 })
  vast = Details { name: "W".repeat(40), size: 500, estimate: 100, speed: 0.1, width: 1 }
  tiny = Details { name: "Hut", size: 0.01, estimate: 1, speed: 10, width: 500 }
  for _ in 0..6 {
    largest.add_area(vast)
    largest.add_area(tiny)
  }

  largest
}

fn is_outside_in_sight(tab: BrowserTab) -> Bool {
  box = tab.bounding_box(css("#outside"))
  covers = tab.count(css("dialog")) > 0 and tab.bounding_box(css("dialog")).y < box.y + box.height
  0.0 <= box.y <= 64.0 and not covers
}

test "the outside chance stays in sight, far down the page and beside a tall dialog" {
  tab = open_tab("/")
  tab.store(:local, "exercise", json.encode(largest_exercise()))
  for (width, height) in [(1280, 800), (340, 560)] {
    tab.resize(width, height)
    tab.hover(css("#teams .note"))
    expect tab.bounding_box(css(".hero")).y < 0.0 and is_outside_in_sight(tab)
    tab.click("First estimates")
    expect is_outside_in_sight(tab)
    tab.click("Cancel")
  }
}

test "the largest exercise hands out all its hours, and fits any screen" {
  tab = open_tab("/")
  tab.store(:local, "exercise", json.encode(largest_exercise()))
  expect hours(tab).sum(text => text.to_int() else 0) == 320
  expect tab.is_disabled("Add area") and tab.is_disabled("More teams")
  for width in [340, 800, 1220] {
    tab.resize(width, 800)
    expect not tab.overflows_horizontally(css("html"))
  }
}

test "a saved exercise that overspends its hours is set aside, and the page says so" {
  notice = "The saved exercise couldn't be read, so this is the example."
  tab = open_tab("/")
  search(tab, "Larch forest", 24)
  expect not tab.is_visible(notice)
  saved = tab.stored(:local, "exercise") else ""
  tab.store(:local, "exercise", saved.replace(`"hours":24`, `"hours":25`))
  tab.reload()
  expect tab.is_visible(notice) and headline(tab) == ["24 of 24", "66.2%", "10.0%"]
}

test "pressing things at random never breaks the page or its rules" {
  set_time_limit(2m)
  tab = open_tab("/")
  for _ in 0..8 {
    tab.run_random_steps(15)
    (left, _) = headline(tab)[0].cut(' ')
    assigned = hours(tab).sum(text => text.to_int() else panic("hours have to be whole"))
    expect assigned <= (left.to_int() else -1)
    expect headline(tab)[2] != "0.0%"
  }
}
