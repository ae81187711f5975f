// The plan beside some rules of thumb. Each bar is cut into what each area adds.
import ../rules/detection { Hours }
import ../rules/rules_of_thumb { RuleOfThumb }
import ../session
import ./highlight

pub view Comparison() {
  if session.plan.available == 0 or session.plan.assignments.is_empty() { return }

  has_walks = session.exercise.has_walks()

  <section class="panel" id="comparison">
    <header><h2>"Against the rules of thumb"</h2></header>
    <ul>
      <Split
        label={if has_walks { "The page's own plan" } else { "Where each hour adds most" }}
        hours={session.unfixed_plan.hours()}
      />
      if session.exercise.has_fixed_hours() {
        <Split label="With the hours that you've fixed" hours={session.plan.hours()}/>
      }
      for rule in RuleOfThumb.all {
        <Split label={rule.label} hours={rule.searching(session.plan)}/>
      }
    </ul>
    <p class="note">
      "Each bar is the chance of a find with the hours that are left. "
      if has_walks {
        "A rule's hours are dealt out from Team 1 on, and lose what's walked. "
      }
      "None can reach the striped end, where the walker is outside every area."
    </p>
  </section>
}

view Split(label: Str, hours: [Hours]) {
  plan = session.plan

  <li>
    <span class="label">{label}</span>
    <b>{plan.find_with(hours).percent()}</b>
    <div class="bar" aria-hidden="true">
      for at, assignment in plan.assignments key assignment.area.letter {
        <span
          data-area={assignment.area.letter}
          class.dimmed={highlight.is_dimmed(assignment.area.letter)}
          style.width="{100.0 * assignment.find_with(hours[at]).fraction()}%"
        ></span>
      }
      <span class="outside" style.width="{100.0 * plan.outside.fraction()}%"></span>
    </div>
  </li>
}
