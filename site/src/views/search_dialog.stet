// Asks how long an area was searched, and shows what that would do before it's recorded.
import ../rules/area { Letter }
import ../rules/chance { Chance }
import ../rules/detection { Hours }
import ../rules/plan { Plan }
import ../session
import ./badge { Badge }
import ./form_dialog { FormDialog }

pub view SearchDialog(letter: Letter, on.close) {
  var suggested = max(1, session.plan.assignment_for(letter)?.hours else 1)
  var typed: Int? = @suggested

  live hours = @typed.map(number => hours_if_available(number)) else none

  fn submit() {
    if @hours is some(valid) {
      session.mark_searched(letter, valid)
      on.close()
    }
  }

  assignment = session.plan.assignment_for(letter) else return

  <FormDialog title_id="search-title" is_changed={@typed != @suggested} on.close={on.close()}>
    <form on.submit={submit()}>
      <h2 id="search-title">
        <Badge letter={letter}/>
        "Nothing found in {assignment.area.details.name}"
      </h2>
      <label>
        "Team hours spent there"
        <input
          type="number"
          min="1"
          max={session.plan.available}
          required
          autofocus
          value={edit @typed}
        />
      </label>
      if @hours is some(valid)
          and plan_after(letter, valid) is some(after)
          and after.assignment_for(letter) is some(revised) {
        <dl class="preview">
          <div>
            <dt>"Chance of spotting a walker who was there"</dt>
            <dd>{assignment.spot_with(valid).percent()}</dd>
          </div>
          <Revision
            label="Likelihood of this area"
            from={assignment.likelihood}
            to={revised.likelihood}
          />
          <Revision label="Outside every area" from={session.plan.outside} to={after.outside}/>
        </dl>
      } else {
        <p class="alert warning" role="alert">
          "Give a whole number of hours. Today has {session.plan.available} left."
        </p>
      }
      <footer>
        <button type="button" on.click={on.close()}>"Cancel"</button>
        <button class="primary" disabled={@hours is none}>"Record the search"</button>
      </footer>
    </form>
  </FormDialog>
}

view Revision(label: Str, from: Chance, to: Chance) {
  <div><dt>{label}</dt><dd>"{from.percent()} → {to.percent()}"</dd></div>
}

fn hours_if_available(number: Int) -> Hours? {
  if 1 <= number <= session.plan.available { number } else { none }
}

fn plan_after(letter: Letter, hours: Hours) -> Plan? {
  var trial = copy session.exercise
  trial.mark_searched(letter, hours) catch _ { return none }
  Plan(trial)
}
