import test_tabs
import ../helpers { click_beside_dialog, open_with, second_day }

with test_tabs

test "what's typed in any dialog is only discarded on purpose" {
  set_time_limit(2m)
  (opener, field) = each(
    ("Add area", "Name"),
    ("Edit Larch forest", "Sweep width in m"),
    ("First estimates", "Estimate for Summit trail"),
    ("No find in Larch forest", "Hours for Team 1"),
    ("Correct 4 h in High pasture on day 1", "Hours for Team 6"),
  )
  tab = open_with(second_day())
  tab.click(opener)
  tab.type(field, "7")
  click_beside_dialog(tab, 1.0, 300.0)
  expect tab.is_visible(field) and tab.value(field) == "7"
  tab.press("escape")
  expect not tab.is_visible(field) and tab.is_disabled("Undo")

  tab.reload()
  expect tab.browser_messages().is_empty()
  tab.click(opener)
  tab.type(field, "7")
  tab.reload()
  expect tab.browser_messages() == ["Leave site?"]
}
