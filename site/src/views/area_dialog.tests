import json
import test_tabs { BrowserTab, css, open_blank_tab, open_tab, role }
import ../rules/example
import ../helpers {
  click_beside_dialog, headline, hours, likelihoods, names, open_with, search, second_day,
  walked_example,
}

with test_tabs

fn describe_lake_shore(tab: BrowserTab) {
  tab.click("Add area")
  tab.type("Name", " Lake shore ")
  tab.type("Size in km²", "0.4")
  tab.type("First estimate in %", "25")
  tab.type("Walking speed in km/h", "2.5")
  tab.type("Sweep width in m", "20")
}

test "a new area takes its share of the likelihood and of the hours" {
  tab = open_tab("/")
  describe_lake_shore(tab)
  expect tab.texts(css(".preview dd")) == ["39.3%", "20.0%"]
  expect tab.is_visible("The estimates add up to 125, so this one counts as")
  tab.double_click("Save area")
  expect names(tab)[4..] == ["Boulder field", "Lake shore"]
  expect tab.texts(css("#plan .walk"))[5] == "No walk"
  expect likelihoods(tab) == ["25.6%", "17.6%", "12.8%", "9.6%", "6.4%", "20.0%"]
  expect hours(tab) == ["9", "4", "4", "3", "0", "4"]
  expect headline(tab) == ["24 of 24", "66.5%", "8.0%"]
}

test "a figure that can't be right is explained, and nothing is saved" {
  set_time_limit(2m)
  (label, mistake, message) = each(
    ("Size in km²", "0", "Give a size from 0.01 to 500 km²."),
    ("First estimate in %", "0", "Give a whole number from 1 to 100."),
    ("Walking speed in km/h", "-2", "Give a speed from 0.1 to 10 km/h."),
    ("Sweep width in m", "501", "Give a whole number from 1 to 500."),
    ("Walk there in hours", "9", "Give a whole number from 0 to 8."),
    ("Walk there in hours", "-1", "Give a whole number from 0 to 8."),
    ("Walk there in hours", "1.5", "Enter a whole number."),
    ("Name", "x".repeat(41)[..], "Give a name of up to 40 characters."),
  )
  tab = open_tab("/")
  describe_lake_shore(tab)
  tab.type(label, mistake)
  tab.click("Save area")
  expect tab.texts(css(".field-error")) == [message]
  expect names(tab).size == 5
}

test "a form that's left half filled changes nothing, and starts afresh" {
  tab = open_tab("/")
  tab.click("Add area")
  tab.type("Name", "Hut")
  tab.click("Save area")
  expect tab.count(css(".field-error")) == 4
  tab.click("Cancel")
  tab.click("Edit Summit trail")
  expect tab.value("Name") == "Summit trail"
  tab.type("Sweep width in m", "1")
  tab.press("escape")
  expect tab.count(role(:dialog)) == 0 and hours(tab) == ["11", "4", "5", "4", "0"]
}

test "a click that misses the dialog doesn't throw away a new area" {
  tab = open_tab("/")
  describe_lake_shore(tab)
  click_beside_dialog(tab, 1.0, 300.0)
  expect tab.is_visible("Save area")
  tab.click("Save area")
  expect names(tab).last() == "Lake shore"
}

test "a wider sweep brings the boulder field into the plan" {
  tab = open_tab("/")
  tab.click("Edit Boulder field")
  tab.type("Sweep width in m", "150")
  expect tab.texts(css(".preview dd")) == ["39.3%"]
  tab.click("Save area")
  expect hours(tab) == ["10", "4", "5", "3", "2"]
}

test "only an area that hasn't been searched can be removed" {
  tab = open_tab("/")
  search(tab, "Summit trail", 1)
  tab.click("Edit Summit trail")
  expect not tab.is_visible("Remove")
  tab.click("Cancel")
  tab.click("Edit Larch forest")
  expect tab.is_visible("Remove")
  tab.click("Remove")
  expect names(tab) == ["Summit trail", "Stream gully", "High pasture", "Boulder field"]
}

test "a dialog closes for good when another tab removes its area" {
  (first, second) = (open_tab("/"), open_tab("/"))
  first.click("No find in Larch forest")
  second.click("Edit Larch forest")
  second.click("Remove")
  describe_lake_shore(second)
  second.click("Save area")
  expect first.count(role(:dialog)) == 0 and names(first)[4] == "Lake shore"
}

test "a size or a speed can have a decimal comma, in any language" {
  set_time_limit(2m)
  tab = open_blank_tab()
  tab.set_language(each("en", "de-CH", "fr"))
  tab.visit("/")
  describe_lake_shore(tab)
  tab.type("Size in km²", "1,5,0")
  tab.type("Walking speed in km/h", "2,25")
  tab.click("Save area")
  expect tab.count(css(".field-error")) == 1 and names(tab).size == 5
  tab.type("Size in km²", "1,5")
  expect tab.value("Size in km²") == "1,5" and tab.texts(css(".preview dd"))[0] == "11.3%"
  tab.click("Save area")
  expect tab.texts(css(".terrain"))[5] == "1.5 km² · 2.25 km/h · 20 m"
}

test "fields that are side by side line up on a phone, even beside a mistake" {
  set_time_limit(2m)
  tab = open_tab("/")
  tab.click("Edit Larch forest")
  tab.type("Size in km²", "0")
  tab.click("Save area")
  for width in [320, 360, 390] {
    tab.resize(width, 800)
    expect tab.bounding_box("Size in km²").y == tab.bounding_box("First estimate in %").y
    expect tab.bounding_box("Walking speed in km/h").y == tab.bounding_box("Sweep width in m").y
  }
}

test "a walk that's typed is put back if another tab searches the area, and the rest is saved" {
  set_time_limit(2m)
  why = "This area has been searched today, so its walk can't be changed until tomorrow."
  var other = walked_example()
  tab = open_with(other)
  tab.click("Edit Summit trail")
  tab.type("Name", "Ridge")
  tab.type("Walk there in hours", "1")
  expect not tab.is_visible(why)
  other.mark_searched(:b, [1])
  tab.store(:local, "exercise", json.encode(other))
  expect tab.is_visible(why) and tab.is_disabled("Walk there in hours")
  expect tab.value("Walk there in hours") == "2"
  tab.click("Save area")
  expect names(tab)[1] == "Ridge" and tab.texts(css("#plan .walk"))[1] == "Walk of 2 h"
}

fn set_outside(tab: BrowserTab, estimate: Int) {
  tab.click("First estimates")
  tab.type("Estimate for outside", "{estimate}")
  tab.click("Save estimates")
}

// The areas' in order, and then the outside's.
fn first_estimates(tab: BrowserTab) -> Text {
  places = names(tab) + ["outside"]
  tab.click("First estimates")
  estimates = places.map(name => tab.value("Estimate for {name}"))
  tab.click("Cancel")
  estimates.join(" ")
}

test "returning an area leaves the others' likelihoods as they were, and removing it doesn't" {
  set_time_limit(2m)
  tab = open_with(second_day())
  expect likelihoods(tab) == ["21.8%", "5.9%", "12.5%", "6.6%", "23.6%"]
  logged = tab.texts(css("#log .effect span, #so-far b"))
  tab.click("Edit Boulder field")

  // It's the saved estimate that goes back.
  tab.type("First estimate in %", "50")
  tab.click("Return to the outside")
  expect likelihoods(tab) == ["21.8%", "5.9%", "12.5%", "6.6%"]
  expect hours(tab) == ["11", "3", "6", "4"] and headline(tab) == ["24 of 24", "37.0%", "53.2%"]
  expect first_estimates(tab) == "32 22 16 12 18"
  expect logged.size == 5 and tab.texts(css("#log .effect span, #so-far b")) == logged

  tab.click("Undo")
  expect tab.is_disabled("Undo") and first_estimates(tab) == "32 22 16 12 8 10"
  tab.click("Edit Boulder field")
  tab.click("Remove")
  expect likelihoods(tab)[0] == "28.6%" and headline(tab)[2] == "38.7%"
  tab.click("Edit Larch forest")
  expect not tab.is_visible("Return to the outside")
  expect tab.has_text(css("dialog"), "so it can't be removed or returned to the outside.")
}

test "an area can't be returned if the outside would pass 100, though it can be removed" {
  set_time_limit(2m)
  why = "This area can't be returned, since its 8 and the outside's 93 would make a first estimate of more than 100."
  tab = open_tab("/")
  set_outside(tab, 93)
  tab.click("Edit Boulder field")
  expect tab.is_disabled("Return to the outside") and tab.texts(css("dialog .note")) == [why]
  tab.click("Remove")
  expect first_estimates(tab) == "32 22 16 12 93"

  tab.click("Undo")
  set_outside(tab, 92)
  expect likelihoods(tab)[0] == "17.6%"
  tab.click("Edit Boulder field")
  expect tab.texts(css("dialog .note")).is_empty()
  tab.click("Return to the outside")
  expect likelihoods(tab)[0] == "17.6%" and headline(tab)[2] == "54.9%"
  expect first_estimates(tab) == "32 22 16 12 100"
}

test "an area isn't returned if another tab has only just searched it, or raised the outside" {
  set_time_limit(2m)
  var other = example.lost_walker()
  if each(true, false) { other.mark_searched(:e, [1]) } else { other.set_outside(93) }
  tab = open_tab("/")
  tab.click("Edit Boulder field")
  tab.store(:local, "exercise", json.encode(other), is_heard: false)
  tab.click("Return to the outside")
  expect tab.stored(:local, "exercise") == json.encode(other) and tab.count(css(".toast")) == 1
}
