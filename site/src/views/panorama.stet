// The likelihoods as a mountain range. A peak sinks when its area is searched, and the rest rise.
import ../rules/area { Letter }
import ../rules/chance { Chance }
import ../rules/plan { Plan }
import ../session
import ./highlight

// Each shape fills a box of 100 by 100, with its summit at the middle of the top edge.
table Shape | outline: Literal                                    | shade: Literal                                    | snow: Literal {
  horn      | "M0 100 18 66 27 58 38 24 50 0 60 26 69 38 80 70 100 100" | "M50 0 60 26 69 38 80 70 100 100H58L49 66 55 40Z" | "M50 0 60 26 55 21 51 31 45 20 38 24Z"
  ridge     | "M0 100 15 74 25 44 33 38 50 0 61 22 74 56 82 62 100 100" | "M50 0 61 22 74 56 82 62 100 100H46L55 68 47 36Z" | "M50 0 61 22 56 28 51 19 46 29 41 20Z"
  tooth     | "M0 100 22 62 39 20 50 0 62 34 70 30 83 68 100 100" | "M50 0 62 34 70 30 83 68 100 100H62L52 72 54 38Z" | "M50 0 58 23 53 19 48 29 44 18 39 20Z"
}

pub view Panorama() {
  live tallest = highest_share(session.plan)

  <ul class="range" aria-label="Where the walker may be">
    for assignment in session.plan.assignments key assignment.area.letter {
      letter = assignment.area.letter
      <li
        data-area={letter}
        class.dimmed={highlight.is_dimmed(letter)}
        on.pointerenter={highlight.point_at(letter)}
        on.pointerleave={highlight.point_at(none)}
      >
        <Peak
          shape={shape_for(letter)}
          now={assignment.likelihood}
          first={assignment.first_likelihood}
          tallest={@tallest}
        />
        <span class="caption">
          <b>{letter.capital()}</b> <span class="place">" {assignment.area.details.name}"</span>
        </span>
      </li>
    }
    <li class="outside">
      <Peak
        shape={:ridge}
        now={session.plan.outside}
        first={session.plan.first_outside}
        tallest={@tallest}
      />
      <span class="caption"><b>"?"</b> <span class="place">" Outside"</span></span>
    </li>
  </ul>
}

view Peak(shape: Shape, now: Chance, first: Chance, tallest: F64) {
  fn height(chance: Chance) -> F64 { (100.0 * chance.fraction() / tallest).round_to(1) }

  <div class="sky">
    <div class="peak" style.height="{height(now)}%">
      <span class="share">{now.percent()}</span>
      <svg viewBox="0 0 100 100" preserveAspectRatio="none" aria-hidden="true">
        <path class="rock" d={shape.outline}/>
        <path class="snow" d={shape.snow}/>
        <path class="shade" d={shape.shade}/>
      </svg>
    </div>
    if now.part < first.part {
      <div class="former" style.height="{height(first)}%">
        <svg viewBox="0 0 100 100" preserveAspectRatio="none" aria-hidden="true">
          <path d={shape.outline}/>
        </svg>
      </div>
    }
  </div>
}

fn shape_for(letter: Letter) -> Shape { Shape.all[Int(letter) % Shape.all.size] }

// Peaks and their outlines share one scale, which the highest of them fills.
fn highest_share(shown: Plan) -> F64 {
  var highest = max(shown.outside.fraction(), shown.first_outside.fraction())
  for assignment in shown.assignments {
    highest =
      max(highest, max(assignment.likelihood.fraction(), assignment.first_likelihood.fraction()))
  }

  highest
}
