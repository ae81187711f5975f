import json
import test_tabs { css }
import ../helpers { click_beside_dialog, open_with, save_text_elsewhere, saved_text }
import ../rules/example
import ../rules/fixtures { second_day }

with test_tabs

test "what's typed in any dialog is only discarded on purpose" {
  set_time_limit(2m)
  (opener, field) = each(
    ("Add area", "Name"),
    ("Edit Larch forest", "Sweep width in m"),
    ("First estimates", "Estimate for Summit trail"),
    ("No find in Larch forest", "Hours for Team 1"),
    ("Correct 4 h in High pasture on day 1", "Hours for Team 6"),
  )
  tab = open_with(second_day())
  tab.click(opener)
  tab.type(field, "7")
  click_beside_dialog(tab, 1.0, 300.0)
  expect tab.is_visible(field) and tab.value(field) == "7"
  tab.press("escape")
  expect not tab.is_visible(field) and tab.is_disabled("Undo")

  tab.reload()
  expect tab.browser_messages().is_empty()
  tab.click(opener)
  tab.type(field, "7")
  tab.reload()
  expect tab.browser_messages() == ["Leave site?"]
}

// The other areas differ only in their names, so that there's no other reason to refuse anything.
test "no button in any dialog acts on an area that has taken its own one's letter" {
  set_time_limit(2m)
  (opener, field, button) = each(
    ("Edit Boulder field", "Sweep width in m", "Save area"),
    ("Edit Boulder field", "Sweep width in m", "Remove"),
    ("Edit Boulder field", "Sweep width in m", "Return to the outside"),
    ("First estimates", "Estimate for Boulder field", "Save estimates"),
    ("No find in Boulder field", "Hours for Team 6", "Record the search"),
    ("Correct 1 h in Larch forest on day 1", "Hours for Team 1", "Save the correction"),
  )
  var start = example.lost_walker()
  start.mark_searched(:a, [1])
  other = json.encode(start).replace("Larch forest", "Lake").replace("Boulder field", "Hut")
  tab = open_with(start)
  tab.click(opener)
  tab.type(field, "2")
  expect not tab.is_disabled(button)
  save_text_elsewhere(tab, other, is_heard: each(true, false))
  if tab.is_visible(button) { tab.click(button) }
  expect saved_text(tab) == other and not tab.is_visible(button)
}

test "each dialog shows what its change would do, and Cancel changes nothing" {
  set_time_limit(2m)
  tab = open_with(second_day())
  tab.click("No find in Boulder field")
  expect tab.texts(css(".preview div > *"))[2..]
    == ["Likelihood of this area", "23.6% → 19.4%", "Outside every area", "29.6% → 31.2%"]
  tab.click("Cancel")

  tab.click("Correct 5 h in Stream gully on day 1")
  tab.type("Hours for Team 5", "2")
  expect tab.texts(css(".preview div > *"))
    == ["Its likelihood in the plan", "12.5% → 19.5%", "Outside every area", "29.6% → 27.2%"]
  expect tab.texts(css("[aria-label='Hours for Team 4'] + small")) == ["was 1"]
  expect tab.texts(css("[aria-label='Hours for Team 5'] + small")) == ["was 4"]
  tab.click("Cancel")

  tab.click("Edit Boulder field")
  tab.type("First estimate in %", "12")
  expect tab.texts(css(".preview div > *"))[2..]
    == ["Its likelihood in the plan", "31.7%", "Outside every area", "29.6% → 26.4%"]
  tab.click("Cancel")
  expect saved_text(tab) == json.encode(second_day()) and tab.is_disabled("Undo")
}
