import ./chart_layout { Axes, bottom, left, right }

pub view Grid(axes: Axes, ticks: [Int], title: Str) {
  for line in 0..=axes.lines {
    <line x1={left} x2={right} y1={axes.line_y(line)} y2={axes.line_y(line)}/>
    <text class="chance-tick" x={left - 8.0} y={axes.line_y(line)}>{axes.line_label(line)}</text>
  }
  for hour in ticks {
    <text class="hour-tick" x={axes.x(hour)} y={bottom + 18.0}>"{hour}"</text>
  }
  <text x={(left + right) / 2.0} y={bottom + 38.0}>{title}</text>
}
