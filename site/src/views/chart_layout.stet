// Where things go in the chart, in the units of its viewBox.

pub const width = 520.0
pub const height = 330.0
pub const left = 48.0
pub const right = 484.0
pub const top = 14.0
pub const bottom = 286.0

const label_gap = 21.0

// The axes run from 0 to `hours`, and from 0 to `lines` steps of `step` percent.
pub data Axes { hours: Int, step: F64, lines: Int }

// `highest` is the largest chance to draw, from 0 to 1.
pub fn Axes.new(hours: Int, highest: F64) -> Axes {
  steps = [0.01, 0.02, 0.05, 0.1, 0.2, 0.5, 1.0, 2.0, 5.0, 10.0]
  percent = highest * 100.0
  step = steps.first_where(size => percent <= size * 6.0) else 20.0
  Axes { hours, step, lines: (percent / step).ceil().to_int_clamped(1, 6) }
}

pub fn Axes.x(self, hour: Int) -> F64 {
  (left + (right - left) * F64(hour) / F64(@hours)).round_to(1)
}

pub fn Axes.y(self, chance: F64) -> F64 {
  (bottom - (bottom - top) * chance * 100.0 / (@step * F64(@lines))).round_to(1)
}

pub fn Axes.line_y(self, line: Int) -> F64 { @y(@step * F64(line) / 100.0) }

pub fn Axes.line_label(self, line: Int) -> Text { "{(@step * F64(line)).round_to(2)}%" }

pub fn Axes.hour_ticks(self) -> List<Int> {
  step = [1, 2, 4, 10, 20].first_where(size => @hours <= size * 12) else 40
  List.filled_by(@hours / step + 1, tick => tick * step)
}

pub fn Axes.nearest_hour(self, x: F64) -> Int {
  ((x - left) / (right - left) * F64(@hours)).round().to_int_clamped(1, @hours)
}

// Shows far enough past the plan for the curves to be seen flattening, but no more than a day.
pub fn hours_to_show(most_assigned: Int, hours_in_day: Int) -> Int {
  min(hours_in_day, max(2, most_assigned / 3 + 1) * 4)
}

// Moves labels up or down from the heights that they want, until none overlaps another.
pub fn spread_out(wanted: [F64]) -> List<F64> {
  order = List.filled_by(wanted.size, at => at).sorted_by(at => wanted[at].ordered_bits())
  var heights = List.filled(wanted.size, 0.0), limit = top
  for at in order {
    heights[at] = max(wanted[at], limit)
    limit = heights[at] + label_gap
  }

  limit = bottom
  for at in reverse order {
    heights[at] = min(heights[at], limit)
    limit = heights[at] - label_gap
  }

  heights
}

test "the axes end at the first round number that holds every curve" {
  axes = Axes(24, 0.307)
  expect axes.line_label(axes.lines) == "40%"
  expect (axes.x(0), axes.x(24), axes.y(0.0), axes.y(0.4)) == (left, right, bottom, top)
  expect axes.hour_ticks()[..3] == [0, 2, 4]
  expect Axes(24, 0.0011).line_label(3) == "0.06%"
  expect Axes(1, 0.0).lines == 1
}

test "crowded labels keep their order and stay in the chart" {
  expect spread_out([100.0, 50.0, 105.0]) == [100.0, 50.0, 121.0]
  expect spread_out([bottom, bottom]) == [bottom - label_gap, bottom]
}
