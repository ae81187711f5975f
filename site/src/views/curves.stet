// The curves of diminishing returns, with each area's planned hours marked on its own.
import ../rules/plan { Assignment }
import ../session
import ./badge { Badge }
import ./chart_grid { Grid }
import ./chart_layout { Axes, bottom, right, top }
import ./highlight

pub view Curves() {
  var chosen_hour: Int? = none

  live assignments = session.plan.assignments
  live most_assigned = session.plan.hours().max() else 0
  live hours = chart_layout.hours_to_show(@most_assigned, session.exercise.resources.team_hours())
  live ends = @assignments.map(assignment => assignment.find_with(@hours).fraction())
  live axes = Axes(@hours, @ends.max() else 0.0)
  live label_heights = chart_layout.spread_out(@ends.map(end => @axes.y(end)))

  // A change to the plan can shorten the axis.
  live pointed_hour = @chosen_hour.map(hour => min(hour, @hours))

  fn move_by(step: Int) {
    @chosen_hour = ((@pointed_hour else 0) + step).clamp(1, @hours)
  }

  <div
    role="slider"
    tabindex="0"
    aria-label="Hour to read off"
    aria-valuemin={1}
    aria-valuemax={@hours}
    aria-valuenow={@pointed_hour else 1}
    on.keydown.left.prevent={move_by(-1)}
    on.keydown.right.prevent={move_by(1)}
    on.blur={@chosen_hour = none}
  >
    <svg
      viewBox="0 0 {chart_layout.width} {chart_layout.height}"
      role="img"
      aria-label="The chance of a find in each area, against the team hours spent searching there"
      on.pointermove={@chosen_hour = @axes.nearest_hour(event.x * chart_layout.width / event.width)}
      on.pointerleave={@chosen_hour = none}
    >
      <Grid axes={@axes} ticks={@axes.hour_ticks()} title="Team hours of searching in one area"/>
      if @pointed_hour is some(hour) {
        <line class="pointer" x1={@axes.x(hour)} x2={@axes.x(hour)} y1={top} y2={bottom}/>
      }
      for at, assignment in @assignments key assignment.area.letter {
        <Curve assignment={assignment} axes={@axes} label_y={@label_heights[at]}/>
      }
    </svg>
  </div>
  <div class="readout note">
    if @pointed_hour is some(hour) { <Readout hour={hour}/> }
    <p class.gives-way={@pointed_hour is not none}>
      "The chance of a find climbs fast at first, and then flattens. "
      "Each dot is where the plan stops. Point, or use ← and →, to read off any hour."
    </p>
  </div>
}

view Curve(assignment: Assignment, axes: Axes, label_y: F64) {
  fn y(hour: Int) -> F64 { axes.y(assignment.find_with(hour).fraction()) }

  fn points_to(last: Int) -> Text {
    List.filled_by(last + 1, hour => "{axes.x(hour)},{y(hour)}").join(" ")
  }

  letter = assignment.area.letter

  <g class="curve" data-area={letter} class.dimmed={highlight.is_dimmed(letter)}>
    <polyline class="possible" points={points_to(axes.hours)}/>
    <polyline class="planned" points={points_to(assignment.hours)}/>
    if assignment.hours > 0 {
      <circle class="stop" cx={axes.x(assignment.hours)} cy={y(assignment.hours)} r="6"/>
    }
    <circle class="label" cx={right + 20.0} cy={label_y} r="10"/>
    <text class="letter" x={right + 20.0} y={label_y}>{letter.capital()}</text>
  </g>
}

view Readout(hour: Int) {
  <span>"With {hour} h:"</span>
  for assignment in session.plan.assignments key assignment.area.letter {
    <span class="reading">
      <Badge letter={assignment.area.letter}/>
      <b>{assignment.find_with(hour).percent()}</b>
    </span>
  }
}
