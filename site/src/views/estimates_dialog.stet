// Changes all the first estimates together, so that they're easy to bring to 100.
import editing { Draft }
import form_state
import ../rules/area { Estimate, Identity }
import ../session
import ./badge { Badge }
import ./form_dialog { FormDialog }

data Entry { key which: Identity, estimate: Estimate }
data Estimates { entries: List<Entry>, outside: Estimate }

pub view EstimatesDialog(on.close) {
  live saved = Estimates {
    entries: session.exercise.areas.map(area => Entry {
      which: area.identity(),
      estimate: area.details.estimate,
    }),
    outside: session.exercise.outside,
  }

  // allow(unchecked-edit): the draft follows another tab's changes, except in a field that's typed in.
  var draft = Draft.of(@saved)

  live total =
    @draft.value().map(typed => typed.entries.sum(entry => entry.estimate) + typed.outside)

  // By itself, the draft would keep the row of an area that has gone, if that was typed in.
  live has_lost_row = @draft.entries.any(entry => not is_here(entry.which.value()))

  task drop_lost_rows {
    run while @has_lost_row

    @draft.entries.retain(entry => is_here(entry.which.value()))
  }

  // Only what was changed here is sent, so that the rest stays as another tab may just have left
  // it.
  fn save(typed: Estimates) {
    changed = typed.entries.filter(entry => not @saved.entries.has(entry))
    session.set_estimates(
      changed.map(entry => (entry.which, entry.estimate)),
      if typed.outside == @saved.outside { none } else { some(typed.outside) },
    )
    on.close()
  }

  <FormDialog
    title_id="estimates-title"
    is_changed={form_state.is_dirty("estimates-form")}
    on.close={on.close()}
  >
    <form id="estimates-form" edits={edit @draft} key={1} on.submit={save(form)}>
      <h2 id="estimates-title">"First estimates"</h2>
      <p class="note">"How likely was each place, in percent, before anyone had searched?"</p>
      <div class="entries">
        for at, entry in @draft.entries {
          // The draft loses an area's row one draw after another tab has removed it.
          area = session.exercise.areas.first_where(it => it.identity() == entry.which.value())
            else continue
          <label>
            <Badge letter={area.letter}/>
            <span>{area.details.name}</span>
            <input
              aria-label="Estimate for {area.details.name}"
              type="number"
              min="1"
              max="100"
              value={edit @draft.entries[at].estimate}
            />
          </label>
        }
        <label>
          <span>"Outside every area"</span>
          <input
            aria-label="Estimate for outside"
            type="number"
            min="1"
            max="100"
            value={edit @draft.outside}
          />
        </label>
      </div>
      <p class="alert" class.warning={@total is none} role="status">
        match @total {
          none => "Each needs a whole number from 1 to 100, since no place can be ruled out."
          some(100) => "These add up to 100."
          some(other) => "These add up to {other}, so each will be scaled to make 100."
        }
      </p>
      <footer>
        <button type="button" on.click={on.close()}>"Cancel"</button>
        <button class="primary" disabled={@total is none}>"Save estimates"</button>
      </footer>
    </form>
  </FormDialog>
}

fn is_here(which: Identity?) -> Bool { which is some(it) and session.exercise.has_area(it) }
