// The outside chance always stays visible. Being in the right place isn't enough for that, so these
// tests also ask the browser what's on top there.
import test_tabs { BrowserTab, css, open_tab, role }
import ../helpers { choose, click_beside_dialog, open_with, save_text_elsewhere, saved_text }
import ../rules/area { Details, Identity }
import ../rules/fixtures { largest_exercise }
import ../rules/picked_line { PickedLine }
import ./dialogs { Kind }

with test_tabs

data Screen { width: Int, height: Int }

// A laptop, and a small phone that's held each way.
const screens = [
  Screen { width: 1280, height: 800 },
  Screen { width: 340, height: 560 },
  Screen { width: 560, height: 260 },
]

// The top bar is at its fullest, the page at its longest, and each dialog at its tallest.
fn open_crowded(screen: Screen) -> BrowserTab {
  var crowded = largest_exercise()
  for _ in 1..99 { crowded.start_next_day() }
  crowded.change_area(:a, Details { ..crowded.areas[0].details, name: "Ridge" })
  crowded.change_area(:b, Details { ..crowded.areas[1].details, name: "Cave" })
  crowded.mark_searched(:a, [1])
  tab = open_with(crowded)
  tab.resize(screen.width, screen.height)
  tab
}

fn scrolled(tab: BrowserTab) -> F64 { -tab.bounding_box(css("html")).y }

// The figure and its label are wholly in the window, and above whatever floats over the page.
fn expect_in_place(tab: BrowserTab, screen: Screen) {
  expect tab.texts(css(".top-bar .outside > *")) == ["Outside every area", "1.6%"]
  box = tab.bounding_box(css(".top-bar .outside"))
  expect 0.0 <= box.x and box.x + box.width <= F64(screen.width)
  expect 0.0 <= box.y and box.y + box.height <= 64.0
  for floating in [css("dialog"), role(:menu), css(".toasts:has(.toast)")] {
    if tab.is_visible(floating) { expect tab.bounding_box(floating).y >= box.y + box.height }
  }
}

// Pointing at the bar itself would scroll the page, so this points at the page where the bar is.
fn expect_on_top(tab: BrowserTab) {
  box = tab.bounding_box(css(".top-bar .outside"))
  for share in [0.05, 0.5, 0.95] {
    tab.point_at(css("html"), box.x + share * box.width, scrolled(tab) + box.y + share * box.height)
    expect tab.count(css(".top-bar .outside:hover")) == 1
  }
}

// A new kind of dialog needs an arm here, and a place in the list below.
fn open_dialog(tab: BrowserTab, kind: Kind) {
  match kind {
    :search(_) => tab.click("No find in Ridge")
    :correct(_, _) => tab.click("Correct 1 h in Ridge on day 99")
    :change_area(_) => tab.click("Edit Ridge")
    :estimates => tab.click("First estimates")
    :open_file => choose(tab, "Open a file…")
    :replace(_) => choose(tab, "Load the example")
    :new_area => {
      // This makes room for one.
      tab.click("Edit Cave")
      tab.click("Remove")
      tab.click("Add area")
    }
  }
}

const ridge = Identity { letter: :a, name: "Ridge" }

const kinds: List<Kind> = [
  :search(ridge),
  :correct(ridge, PickedLine { at: 0, seen: [] }),
  :change_area(ridge),
  :estimates,
  :open_file,
  :replace(:example),
  :new_area,
]

test "the outside chance stays on top, all the way down the page" {
  set_time_limit(2m)
  screen = screens[each(0..screens.size)]
  tab = open_crowded(screen)
  length = tab.bounding_box(css("html")).height - F64(screen.height)
  for stop in 0..=8 {
    tab.scroll_by(css("html"), 0.0, length * F64(stop) / 8.0 - scrolled(tab))
    expect_in_place(tab, screen)
    expect_on_top(tab)
  }

  expect length > 1000.0 and scrolled(tab).is_near(length, 1.0)
}

test "no dialog covers the outside chance, and nor does its backdrop" {
  set_time_limit(2m)
  screen = screens[each(0..screens.size)]
  tab = open_crowded(screen)
  for kind in kinds {
    open_dialog(tab, kind)
    expect_in_place(tab, screen)

    // A click closes the dialog wherever its backdrop is.
    box = tab.bounding_box(css("#outside"))
    click_beside_dialog(tab, box.x + box.width / 2.0, box.y + box.height - 1.0)
    expect tab.count(css("dialog")) == 1
    click_beside_dialog(tab, 1.0, F64(screen.height - 1))
    expect tab.count(css("dialog")) == 0
  }

  tab.click("Strike out 1 h in Ridge on day 99")
  expect tab.count(css("dialog")) == 1 and tab.bounding_box(css(".hero")).y < 0.0
  expect_in_place(tab, screen)
}

test "the menu doesn't cover the outside chance, wherever it's opened or scrolled to" {
  set_time_limit(2m)
  screen = screens[each(0..screens.size)]
  tab = open_crowded(screen)
  tab.focus("Exercise")
  for button_y in [200.0, 10.0, -100.0] {
    tab.scroll_by(css("html"), 0.0, tab.bounding_box("Exercise").y - button_y)
    tab.press("enter")
    expect tab.is_visible(role(:menu))
    expect_in_place(tab, screen)
    tab.scroll_by(css("html"), 0.0, button_y + 60.0)
    expect_in_place(tab, screen)
    tab.press("escape")
  }
}

test "a pile of notices doesn't cover the outside chance" {
  set_time_limit(2m)
  screen = screens[each(0..screens.size)]
  tab = open_crowded(screen)

  // Only errors pile up. Each press is refused, since another tab has just started the last day.
  last_day = saved_text(tab)
  for _ in 0..16 {
    save_text_elsewhere(tab, last_day.replace(`"day":99`, `"day":98`))
    save_text_elsewhere(tab, last_day, is_heard: false)
    tab.press_in("Start day 99", "enter")
  }

  expect tab.count(css(".toast")) == 16
  expect_in_place(tab, screen)
}
