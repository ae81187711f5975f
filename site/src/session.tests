// No change in one tab may erase a different change from another.
import json
import test_tabs { BrowserTab, open_tab }
import ./helpers { save_elsewhere, saved_text }
import ./rules/area { Details }

with test_tabs

fn saved(tab: BrowserTab) -> Exercise { json.decode<Exercise>(saved_text(tab)) }

// This differs from the example in each part that a form or Undo could put back. The forest keeps
// its name, since a new one would close its dialog.
fn changed_elsewhere() -> Exercise {
  var other = example.lost_walker()
  other.change_area(:a, Details { name: "Larch forest", size: 3, estimate: 40, speed: 1, width: 9 })
  other.remove_area(:c)
  other.add_area(Details { name: "Hut", size: 0.1, estimate: 5, speed: 1, width: 9 })
  other.remove_area(:d)
  other.set_outside(25)
  other.mark_searched(:b, [2])
  other
}

test "saving a form untouched leaves all that another tab did while it was open" {
  set_time_limit(2m)
  (opener, save) = each(("First estimates", "Save estimates"), ("Edit Larch forest", "Save area"))
  tab = open_tab("/")
  tab.click(opener)
  save_elsewhere(tab, changed_elsewhere())
  tab.click(save)
  expect not tab.is_visible(save) and saved(tab) == changed_elsewhere()
}

test "no run of Undo and Redo erases what another tab did, whether or not that was heard" {
  set_time_limit(2m)
  (key, is_heard) = (each("control+z", "control+shift+z"), each(true, false))
  tab = open_tab("/")
  for _ in 0..2 { tab.click("More teams") }
  tab.click("Undo")
  save_elsewhere(tab, changed_elsewhere(), is_heard: is_heard)
  tab.press(key)
  expect saved(tab) == changed_elsewhere()

  tab.click("More hours in Boulder field")
  save_elsewhere(tab, example.lost_walker(), is_heard: is_heard)
  tab.click("More hours in Summit trail")
  for _ in 0..2 { tab.press("control+z") }
  expect saved(tab) == example.lost_walker()
}
