import test_tabs { BrowserTab, css, open_tab, role }
import ./chart_layout { left }

with test_tabs

// Reads a mark's hours and percent off the axes, as a person would.
fn read_mark(tab: BrowserTab, mark: Str) -> Text {
  x = tab.attribute(css(mark), "cx")?.to_float() else panic("the mark has no x")
  y = tab.attribute(css(mark), "cy")?.to_float() else panic("the mark has no y")
  hours = (x - left) / (right - left) * last_tick(tab, ".hour-tick")
  percent = (bottom - y) / (bottom - top) * last_tick(tab, ".chance-tick")
  "{hours.to_fixed(0)} h, {percent.to_fixed(1)}%"
}

fn last_tick(tab: BrowserTab, ticks: Str) -> F64 {
  tab.texts(css(ticks)).last()?.replace("%", "").to_float() else panic("the axis has no ticks")
}

test "each area's dot is at its planned hours and its chance of a find" {
  tab = open_tab("/")
  expect read_mark(tab, "[data-area=a] .stop") == "11 h, 24.6%"
  expect read_mark(tab, "[data-area=c] .stop") == "5 h, 11.8%"
  expect tab.count(css(".stop")) == 4 and tab.count(css(".curve")) == 5

  // The trail's solid line has a point for each hour, up to 4 of 16 hours and 20.004 of 30%.
  points = tab.attribute(css("[data-area=b] .planned"), "points") else ""
  expect points.words().list().size == 5 and points.ends_with("157,104.6")

  // The boulder field's dashed line goes on to 16 hours, which would find 8% × (1 − e^−0.8).
  dashes = tab.attribute(css("[data-area=e] .possible"), "points") else ""
  expect dashes.ends_with(" 484,246.1")
}

test "pointing at the chart reads off every curve" {
  tab = open_tab("/")
  tab.point_at(css("#charts svg"), 160.0, 50.0)
  expect tab.is_visible("With 4 h:")
  expect tab.texts(css(".reading b")) == ["13.2%", "20.0%", "10.5%", "9.8%", "1.5%"]
}

test "the keys read off every hour that the pointer can" {
  set_time_limit(2m)
  tab = open_tab("/")
  tab.focus(role(:tab, "Curves"))
  for _ in 0..2 {
    if tab.count(css("[role=slider]:focus")) == 0 { tab.press("tab") }
  }

  for _ in 0..4 { tab.press("right") }
  expect tab.texts(css(".reading b")) == ["13.2%", "20.0%", "10.5%", "9.8%", "1.5%"]
  for _ in 0..13 { tab.press("right") }
  expect tab.is_visible("With 16 h:")
  for _ in 0..16 { tab.press("left") }
  expect tab.is_visible("With 1 h:")
  tab.press("shift+tab")
  expect tab.count(css(".reading")) == 0
}

test "pointing at an area's row dims the other curves" {
  tab = open_tab("/")
  tab.hover(css(".name", text: "Stream gully"))
  expect tab.texts(css(".curve:not(.dimmed) .letter")) == ["C"]
  tab.hover(css("h1"))
  expect tab.count(css(".dimmed")) == 0
}
