import json
import test_tabs { BrowserTab, css, open_blank_tab, open_tab, role }
import ../rules/example
import ../helpers {
  choose, click_beside_dialog, headline, hours, likelihoods, names, open_with, rota_rows,
  save_elsewhere, saved_text, search, search_as_planned,
}
import ../rules/fixtures { hut, largest_exercise, second_day, walked_example }

with test_tabs

const take_box = "Take it from the outside"

// Its name has spaces round it, for the dialog to trim.
const lake_shore = Details { name: " Lake shore ", size: 0.4, estimate: 25, speed: 2.5, width: 20 }

// Fills in the dialog for a new area, and leaves it open.
fn describe(tab: BrowserTab, details: Details) {
  tab.click("Add area")
  tab.type("Name", details.name)
  tab.type("Size in km²", "{F64(details.size)}")
  tab.type("First estimate in %", "{details.estimate}")
  tab.type("Walking speed in km/h", "{F64(details.speed)}")
  tab.type("Sweep width in m", "{details.width}")
}

test "a new area takes its share of the likelihood and of the hours" {
  tab = open_tab("/")
  describe(tab, lake_shore)
  expect tab.texts(css(".preview dd")) == ["39.3%", "20.0%", "10.0% → 8.0%"]
  tab.double_click("Save area")
  expect names(tab)[4..] == ["Boulder field", "Lake shore"]
  expect tab.texts(css("#plan .walk"))[5] == "No walk"
  expect likelihoods(tab) == ["25.6%", "17.6%", "12.8%", "9.6%", "6.4%", "20.0%"]
  expect hours(tab) == ["9", "4", "4", "3", "0", "4"]
  expect headline(tab) == ["24 of 24", "66.5%", "8.0%"]
}

test "a figure that can't be right is explained, and nothing is saved" {
  set_time_limit(2m)
  (label, mistake, message) = each(
    ("Size in km²", "0", "Give a size from 0.01 to 500 km²."),
    ("First estimate in %", "0", "Give a whole number from 1 to 100."),
    ("Walking speed in km/h", "-2", "Give a speed from 0.1 to 10 km/h."),
    ("Sweep width in m", "501", "Give a whole number from 1 to 500."),
    ("Walk there in hours", "9", "Give a whole number from 0 to 8."),
    ("Walk there in hours", "-1", "Give a whole number from 0 to 8."),
    ("Walk there in hours", "1.5", "Enter a whole number."),
    ("Name", "x".repeat(41)[..], "Give a name of up to 40 characters."),
  )
  tab = open_tab("/")
  describe(tab, lake_shore)
  tab.type(label, mistake)
  tab.click("Save area")
  expect tab.texts(css(".field-error")) == [message]
  expect names(tab).size == 5
}

test "a form that's left half filled changes nothing, and starts afresh" {
  tab = open_tab("/")
  tab.click("Add area")
  tab.type("Name", "Hut")
  tab.click("Save area")
  expect tab.count(css(".field-error")) == 4
  tab.click("Cancel")
  tab.click("Edit Summit trail")
  expect tab.value("Name") == "Summit trail"
  tab.type("Sweep width in m", "1")
  tab.press("escape")
  expect tab.count(role(:dialog)) == 0 and hours(tab) == ["11", "4", "5", "4", "0"]
}

test "a click that misses the dialog doesn't throw away a new area" {
  tab = open_tab("/")
  describe(tab, lake_shore)
  click_beside_dialog(tab, 1.0, 300.0)
  expect tab.is_visible("Save area")
  tab.click("Save area")
  expect names(tab).last() == "Lake shore"
}

test "a wider sweep brings the boulder field into the plan" {
  tab = open_tab("/")
  tab.click("Edit Boulder field")
  tab.type("Sweep width in m", "150")
  expect tab.texts(css(".preview dd")) == ["39.3%", "8.0%", "10.0% → 10.0%"]
  tab.click("Save area")
  expect hours(tab) == ["10", "4", "5", "3", "2"]
}

test "an estimate that's changed is shown as it will be scaled, and has no box to tick" {
  tab = open_tab("/")
  tab.click("Edit Boulder field")
  tab.type("First estimate in %", "33")
  expect tab.texts(css(".preview dd")) == ["4.9%", "26.4%", "10.0% → 8.0%"]
  expect tab.is_visible("Its likelihood in the plan")
  expect not tab.is_visible(take_box)
}

test "only an area that hasn't been searched can be removed" {
  tab = open_tab("/")
  search(tab, "Summit trail", 1)
  tab.click("Edit Summit trail")
  expect not tab.is_visible("Remove")
  tab.click("Cancel")
  tab.click("Edit Larch forest")
  expect tab.is_visible("Remove")
  tab.click("Remove")
  expect names(tab) == ["Summit trail", "Stream gully", "High pasture", "Boulder field"]
}

test "a dialog closes for good when another tab removes its area" {
  (first, second) = (open_tab("/"), open_tab("/"))
  first.click("No find in Larch forest")
  second.click("Edit Larch forest")
  second.click("Remove")
  describe(second, lake_shore)
  second.click("Save area")
  expect first.count(role(:dialog)) == 0 and names(first)[4] == "Lake shore"
}

test "a size or a speed can have a decimal comma, in any language" {
  set_time_limit(2m)
  tab = open_blank_tab()
  tab.set_language(each("en", "de-CH", "fr"))
  tab.visit("/")
  describe(tab, lake_shore)
  tab.type("Size in km²", "1,5,0")
  tab.type("Walking speed in km/h", "2,25")
  tab.click("Save area")
  expect tab.count(css(".field-error")) == 1 and names(tab).size == 5
  tab.type("Size in km²", "1,5")
  expect tab.value("Size in km²") == "1,5" and tab.texts(css(".preview dd"))[0] == "11.3%"
  tab.click("Save area")
  expect tab.texts(css(".terrain"))[5] == "1.5 km² · 2.25 km/h · 20 m"
}

test "fields that are side by side line up on a phone, even beside a mistake" {
  set_time_limit(2m)
  tab = open_tab("/")
  tab.click("Edit Larch forest")
  tab.type("Size in km²", "0")
  tab.click("Save area")
  for width in [320, 360, 390] {
    tab.resize(width, 800)
    expect tab.bounding_box("Size in km²").y == tab.bounding_box("First estimate in %").y
    expect tab.bounding_box("Walking speed in km/h").y == tab.bounding_box("Sweep width in m").y
  }
}

test "a walk that's typed is put back if another tab searches the area, and the rest is saved" {
  set_time_limit(2m)
  why = "This area has been searched today, so its walk can't be changed until tomorrow."
  var other = walked_example()
  tab = open_with(other)
  tab.click("Edit Summit trail")
  tab.type("Name", "Ridge")
  tab.type("Walk there in hours", "1")
  expect not tab.is_visible(why)
  other.mark_searched(:b, [1])
  save_elsewhere(tab, other)
  expect tab.is_visible(why) and tab.is_disabled("Walk there in hours")
  expect tab.value("Walk there in hours") == "2"
  tab.click("Save area")
  expect names(tab)[1] == "Ridge" and tab.texts(css("#plan .walk"))[1] == "Walk of 2 h"
}

fn set_outside(tab: BrowserTab, estimate: Int) {
  tab.click("First estimates")
  tab.type("Estimate for outside", "{estimate}")
  tab.click("Save estimates")
}

// The areas' in order, and then the outside's.
fn first_estimates(tab: BrowserTab) -> Text {
  places = names(tab) + ["outside"]
  tab.click("First estimates")
  estimates = places.map(name => tab.value("Estimate for {name}"))
  tab.click("Cancel")
  estimates.join(" ")
}

test "returning an area leaves the others' likelihoods as they were, and removing it doesn't" {
  set_time_limit(2m)
  tab = open_with(second_day())
  expect likelihoods(tab) == ["21.8%", "5.9%", "12.5%", "6.6%", "23.6%"]
  logged = tab.texts(css("#log .effect span, #so-far b"))
  tab.click("Edit Boulder field")

  // It's the saved estimate that goes back.
  tab.type("First estimate in %", "50")
  tab.click("Return to the outside")
  expect likelihoods(tab) == ["21.8%", "5.9%", "12.5%", "6.6%"]
  expect hours(tab) == ["11", "3", "6", "4"] and headline(tab) == ["24 of 24", "37.0%", "53.2%"]
  expect first_estimates(tab) == "32 22 16 12 18"
  expect logged.size == 5 and tab.texts(css("#log .effect span, #so-far b")) == logged

  tab.click("Undo")
  expect tab.is_disabled("Undo") and first_estimates(tab) == "32 22 16 12 8 10"
  tab.click("Edit Boulder field")
  tab.click("Remove")
  expect likelihoods(tab)[0] == "28.6%" and headline(tab)[2] == "38.7%"
  tab.click("Edit Larch forest")
  expect not tab.is_visible("Return to the outside")
  expect tab.has_text(css("dialog"), "so it can't be removed or returned to the outside.")
}

test "an area can't be returned if the outside would pass 100, though it can be removed" {
  set_time_limit(2m)
  why = "This area can't be returned, since its 8 and the outside's 93 would make a first estimate of more than 100."
  tab = open_tab("/")
  set_outside(tab, 93)
  tab.click("Edit Boulder field")
  expect tab.is_disabled("Return to the outside") and tab.texts(css("dialog .note")) == [why]
  tab.click("Remove")
  expect first_estimates(tab) == "32 22 16 12 93"

  tab.click("Undo")
  set_outside(tab, 92)
  expect likelihoods(tab)[0] == "17.6%"
  tab.click("Edit Boulder field")
  expect tab.texts(css("dialog .note")).is_empty()
  tab.click("Return to the outside")
  expect likelihoods(tab)[0] == "17.6%" and headline(tab)[2] == "54.9%"
  expect first_estimates(tab) == "32 22 16 12 100"
}

test "an area isn't returned if another tab has only just searched it, or raised the outside" {
  set_time_limit(2m)
  var other = example.lost_walker()
  if each(true, false) { other.mark_searched(:e, [1]) } else { other.set_outside(93) }
  tab = open_tab("/")
  tab.click("Edit Boulder field")
  save_elsewhere(tab, other, is_heard: false)
  tab.click("Return to the outside")
  expect saved_text(tab) == json.encode(other) and tab.count(css(".toast")) == 1
}

// The area's likelihood, and the outside's before and after.
fn shown_figures(tab: BrowserTab) -> List<Text> { tab.texts(css(".preview dd"))[1..] }

test "an area that's taken from the outside costs no other area anything, even in the log" {
  set_time_limit(2m)
  tab = open_tab("/")
  for name in names(tab)[..4] { search_as_planned(tab, name) }
  tab.click("Start day 2")
  (before, logged) = (likelihoods(tab), tab.texts(css("#log .effect span")))
  expect before == ["21.8%", "5.9%", "12.5%", "6.6%", "23.6%"] and logged[3] == "32.0% → 9.8%"
  describe(tab, hut)
  expect tab.is_checked(take_box) and shown_figures(tab) == ["17.7%", "29.6% → 11.8%"]
  tab.double_click("Save area")
  for _ in 0..2 {
    expect likelihoods(tab) == before + ["17.7%"] and hours(tab) == ["8", "2", "5", "2", "4", "3"]
    expect headline(tab) == ["24 of 24", "52.9%", "11.8%"]
    expect first_estimates(tab) == "32 22 16 12 8 6 4"
    expect tab.texts(css("#so-far b")) == ["66.2%"]
      and tab.texts(css("#log .effect span")) == logged
    expect tab.texts(css("#log .effect small"))[0] == "outside 11.8%"
    tab.reload()
  }
}

test "with the box unticked, every place pays for a new area, as its dialog said" {
  set_time_limit(2m)
  tab = open_with(second_day())
  describe(tab, hut)
  tab.click(take_box)
  expect shown_figures(tab) == ["15.1%", "29.6% → 25.1%"]
  tab.click("Save area")
  expect likelihoods(tab)[0] == "18.5%" and likelihoods(tab)[5] == "15.1%"
  expect headline(tab) == ["24 of 24", "44.9%", "25.1%"]
  expect first_estimates(tab) == "32 22 16 12 8 6 10"
  tab.click("Add area")
  expect tab.is_checked(take_box)
}

test "one Undo takes back an area from the outside, and so does returning it" {
  set_time_limit(2m)
  tab = open_with(second_day())
  describe(tab, hut)
  tab.click("Save area")
  tab.click("Undo")
  expect saved_text(tab) == json.encode(second_day())
  expect names(tab).size == 5 and headline(tab)[2] == "29.6%"
  tab.click("Redo")
  expect headline(tab)[2] == "11.8%"
  tab.click("Edit Alpine hut")
  tab.click("Return to the outside")
  expect saved_text(tab) == json.encode(second_day())
  expect names(tab).size == 5 and headline(tab)[2] == "29.6%"
}

test "an area from the outside stays when an earlier search is struck out" {
  set_time_limit(2m)
  tab = open_with(second_day())
  describe(tab, hut)
  tab.click("Save area")
  tab.click("Strike out 11 h in Larch forest on day 1")
  tab.click("Strike out")
  expect names(tab)[5] == "Alpine hut" and likelihoods(tab)[5] == "10.3%"
  expect likelihoods(tab)[0] == "54.7%" and headline(tab)[2] == "6.8%"
}

test "before any search the box starts unticked, and works on estimates that are scaled" {
  set_time_limit(2m)
  tab = open_tab("/")
  tab.click("Add area")
  expect not tab.is_checked(take_box)
  tab.click("Cancel")
  set_outside(tab, 30)
  expect likelihoods(tab)[0] == "26.7%"
  describe(tab, Details { ..hut, estimate: 12 })
  tab.click(take_box)
  expect shown_figures(tab) == ["10.0%", "25.0% → 15.0%"]
  tab.click("Save area")
  expect likelihoods(tab)[0] == "26.7%" and likelihoods(tab)[5] == "10.0%"
  expect headline(tab)[2] == "15.0%"
}

// Each one can be scrolled to, and is then wholly in the window and below the top bar.
fn expect_in_reach(tab: BrowserTab, controls: [Str], width: Int, height: Int) {
  expect not tab.overflows_horizontally(css("dialog"))
  for control in controls {
    tab.hover(control)
    box = tab.bounding_box(control)
    expect 0.0 <= box.x and box.x + box.width <= F64(width)
    expect 64.0 <= box.y and box.y + box.height <= F64(height)
  }

  for button in ["Cancel", "Save area"] { expect tab.bounding_box(button).height >= 30.0 }
}

test "on a phone, an area is taken from the outside partway through a day with walks" {
  set_time_limit(2m)
  (width, height) = each((320, 560), (390, 800))
  var walked = walked_example()
  walked.mark_searched(:b, [0, 0, 0, 2])
  tab = open_with(walked)
  tab.resize(width, height)
  expect likelihoods(tab)[0] == "37.8%"
  describe(tab, hut)
  tab.type("Walk there in hours", "1")
  expect shown_figures(tab) == ["7.1%", "11.8% → 4.7%"]
  fields = [
    "Name",
    "Size in km²",
    "First estimate in %",
    "Walking speed in km/h",
    "Sweep width in m",
    "Walk there in hours",
  ]
  expect_in_reach(tab, fields + [take_box, "Cancel", "Save area"], width, height)
  tab.click("Save area")
  expect likelihoods(tab)[0] == "37.8%" and likelihoods(tab)[5] == "7.1%"
  expect headline(tab)[0] == "20 of 24" and headline(tab)[2] == "4.7%"
  expect rota_rows(tab).split(' ').list()[3] == "==bb"
  tab.click("Edit Alpine hut")
  expect_in_reach(tab, ["Remove", "Return to the outside", "Cancel", "Save area"], width, height)
}

test "an area can't take all that the outside has, and its dialog says what to do" {
  set_time_limit(2m)
  why = "The outside has to keep a first estimate of at least 1."
  tab = open_with(second_day())
  describe(tab, Details { ..hut, estimate: 10 })
  expect tab.texts(css("dialog .alert")) == ["{why} Give this area at most 9, or untick the box."]
  expect tab.is_disabled("Save area") and shown_figures(tab).is_empty()
  tab.press_in("Name", "enter")
  tab.type("First estimate in %", "9")
  expect tab.count(css("dialog .alert")) == 0
  tab.click("Save area")
  expect first_estimates(tab) == "32 22 16 12 8 9 1"

  describe(tab, Details { ..hut, estimate: 1 })
  expect tab.texts(css("dialog .alert")) == ["{why} Raise it first, or untick the box."]
  tab.click(take_box)
  tab.click("Save area")
  expect names(tab).size == 7 and tab.count(role(:dialog)) == 0
}

test "a new area isn't saved on figures that another tab has only just changed" {
  set_time_limit(2m)
  (is_ticked, likelihood, outside) = each((true, "10.3%", "6.8%"), (false, "9.3%", "15.5%"))
  var other = second_day()
  tab = open_with(other)
  describe(tab, hut)
  if not is_ticked { tab.click(take_box) }
  other.strike_search(0)
  save_elsewhere(tab, other, is_heard: false)
  tab.click("Save area")
  expect saved_text(tab) == json.encode(other)
  expect tab.is_visible("Another tab has changed the figures, so the area wasn't added.")
  expect shown_figures(tab) == [likelihood, "17.1% → {outside}"]
  tab.click("Save area")
  expect likelihoods(tab)[5] == likelihood and headline(tab)[2] == outside
}

test "two tabs can't both take the same part of the outside, or the last place for an area" {
  set_time_limit(2m)
  first = open_with(second_day())
  second = open_tab("/")
  describe(first, hut)
  describe(second, hut)
  first.click("Save area")
  expect second.is_disabled("Save area") and second.has_text(css("dialog .alert"), "at most 3,")
  save_elsewhere(second, largest_exercise())
  expect second.is_disabled("Save area")
  expect second.texts(css("dialog .alert")) == ["There's no room for another area."]
}

test "a click that misses the dialog doesn't throw away a tick" {
  tab = open_tab("/")
  tab.click("Add area")
  tab.click(take_box)
  click_beside_dialog(tab, 1.0, 300.0)
  expect tab.is_visible(take_box)
}

test "editing an estimate shows the figures that the page has once it's saved" {
  set_time_limit(2m)
  (at, estimate, likelihood, before, after) =
    each((0, 40, "25.9%", "29.6%", "28.0%"), (5, 7, "20.1%", "11.8%", "11.5%"))
  var exercise = second_day()
  if at == 5 { exercise.take_area(hut) }
  tab = open_with(exercise)
  tab.click("Edit {names(tab)[at]}")
  tab.type("First estimate in %", "{estimate}")
  expect shown_figures(tab) == [likelihood, "{before} → {after}"]
  tab.click("Save area")
  expect likelihoods(tab)[at] == likelihood and headline(tab)[2] == after
}

test "an edit isn't saved on figures that another tab has only just changed" {
  set_time_limit(2m)
  var other = second_day()
  tab = open_with(other)
  tab.click("Edit Larch forest")
  tab.type("First estimate in %", "40")
  other.strike_search(0)
  save_elsewhere(tab, other, is_heard: false)
  tab.click("Save area")
  expect saved_text(tab) == json.encode(other)
  expect tab.is_visible("Another tab has changed the figures, so the area wasn't saved.")
  expect shown_figures(tab) == ["60.2%", "17.1% → 15.0%"]
  tab.click("Save area")
  expect likelihoods(tab)[0] == "60.2%" and headline(tab)[2] == "15.0%"
}

test "an edit is refused too if just the outside chance before it has changed" {
  set_time_limit(2m)
  var other = example.lost_walker()
  tab = open_tab("/")
  tab.click("Edit Boulder field")
  tab.type("First estimate in %", "33")
  other.set_estimate(:e, 18)
  save_elsewhere(tab, other, is_heard: false)
  tab.click("Save area")
  expect saved_text(tab) == json.encode(other)
  expect shown_figures(tab) == ["26.4%", "9.1% → 8.0%"]
}

test "a size that's typed for the hut isn't saved to the example's area with its letter" {
  set_time_limit(2m)
  var with_hut = example.lost_walker()
  with_hut.remove_area(:e)
  with_hut.add_area(hut)
  (first, second) = (open_with(with_hut), open_tab("/"))
  first.click("Edit Alpine hut")
  first.type("Size in km²", "0.05")
  choose(second, "Load the example")
  second.click("Replace")
  expect first.count(role(:dialog)) == 0
  expect first.is_visible(
    "Another tab has removed or renamed Alpine hut, so its dialog was closed."
  )
  expect first.texts(css(".terrain"))[4] == "1.2 km² · 1 km/h · 15 m"
}

test "two tabs that edit different figures of one area keep both" {
  set_time_limit(2m)
  (first, second) = (open_tab("/"), open_tab("/"))
  for tab in [first, second] { tab.click("Edit Larch forest") }
  first.type("Size in km²", "1")
  second.type("Walking speed in km/h", "3")
  for tab in [second, first] { tab.click("Save area") }
  expect second.texts(css(".terrain"))[0] == "1 km² · 3 km/h · 25 m"
}

test "renaming an area in its own dialog isn't taken for another tab's doing" {
  tab = open_tab("/")
  tab.click("Edit Larch forest")
  tab.type("Name", "Woods")
  tab.click("Save area")
  expect names(tab)[0] == "Woods" and tab.count(css(".toast")) == 0
}
