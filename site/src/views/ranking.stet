// Every planned hour of searching as a bar, best first, and then the best of those that were left
// out.
import ../rules/area { Letter }
import ../rules/chance { Chance }
import ../rules/plan { Plan, hours_to_rank_after }
import ../session
import ./chart_grid { Grid }
import ./chart_layout { Axes, bottom, top }
import ./highlight

// With more bars than this, their letters don't fit.
const most_lettered = 36

// `found` and `log_gain` are what the hours were handed out by.
data Bar { letter: Letter, gain: Chance, found: Int, log_gain: F64, is_planned: Bool }

fn ranked_hours(shown: Plan) -> List<Bar> {
  var bars = List<Bar>()
  for assignment in shown.assignments {
    for hour in 1..assignment.curve.found.size {
      is_planned = hour <= assignment.hours
      bars.push(Bar {
        letter: assignment.area.letter,
        gain: assignment.gain(hour),
        found: assignment.curve.gain(hour),
        log_gain: assignment.log_gains.of_hour(hour),
        is_planned,
      })
    }
  }

  bars.sort_by(bar => (not bar.is_planned, -bar.found, (-bar.log_gain).ordered_bits()))
  planned = shown.hours().sum()
  bars.truncate(planned + hours_to_rank_after(planned))
  bars
}

pub view Ranking() {
  live bars = ranked_hours(session.plan)
  live planned = session.plan.hours().sum()
  live axes = Axes(max(1, @bars.size), @bars.map(bar => bar.gain.fraction()).max() else 0.0)

  has_walks = session.exercise.has_walks()

  <svg
    viewBox="0 0 {chart_layout.width} {chart_layout.height}"
    role="img"
    aria-label="What each team hour of searching adds to the chance of a find, best first"
  >
    <Grid
      axes={@axes}
      ticks={if @bars.size > most_lettered { @axes.hour_ticks() } else { [] }}
      title="Team hours of searching, best first"
    />
    for at, bar in @bars key at { <HourBar bar={bar} at={at} axes={@axes}/> }
    <line x1={@axes.x(@planned)} x2={@axes.x(@planned)} y1={top} y2={bottom}/>
    <text class="cutoff" x={@axes.x(@planned) + 6.0} y={top + 20.0}>"Left out"</text>
  </svg>
  <p class="note" id="margin">
    if @planned > 0 and @bars.get(@planned - 1) is some(last) {
      "The plan's {if has_walks { "least useful" } else { "last" }} hour adds {last.gain.percent()} to the chance of a find. "
    }
    if @bars.get(@planned) is some(next) {
      "The best hour that's left out would add {next.gain.percent()}, in area {next.letter.capital()}."
    }
    if has_walks {
      " Walking isn't shown, and an hour can be left out for the walk that it would take."
    }
  </p>
}

view HourBar(bar: Bar, at: Int, axes: Axes) {
  (x, y) = (axes.x(at), axes.y(bar.gain.fraction()))
  step = axes.x(at + 1) - x

  <g data-area={bar.letter} class.dimmed={highlight.is_dimmed(bar.letter)}>
    <rect
      class.planned={bar.is_planned}
      x={x + step * 0.08}
      y={y}
      width={step * 0.84}
      height={bottom - y}
    />
    if axes.hours <= most_lettered {
      <text class="letter" x={x + step / 2.0} y={bottom + 16.0}>{bar.letter.capital()}</text>
    }
  </g>
}
