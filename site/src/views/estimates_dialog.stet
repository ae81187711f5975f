// Changes all the first estimates together, so that they're easy to bring to 100.
import widgets/dialog
import ../rules/area { Estimate, Letter }
import ../session
import ./badge { Badge }

data Entry { key letter: Letter, name: Text, estimate: Estimate? }

pub view EstimatesDialog(on.close) {
  var entries = session.exercise.areas.map(place => Entry {
    letter: place.letter,
    name: place.details.name,
    estimate: place.details.estimate,
  })

  var outside: Estimate? = session.exercise.outside

  live estimates = @entries.filter_map(entry => entry.estimate.map(value => (entry.letter, value)))
  live total = if @estimates.size == @entries.size {
    @outside.map(rest => @estimates.sum(((_, value)) => value) + rest)
  } else {
    none
  }

  fn save() {
    if @total is not none and @outside is some(rest) {
      session.set_estimates(@estimates, rest)
      on.close()
    }
  }

  <dialog.Dialog aria-labelledby="estimates-title" on.close={on.close()}>
    <form on.submit={save()}>
      <h2 id="estimates-title">"First estimates"</h2>
      <p class="note">"How likely was each place, in percent, before anyone had searched?"</p>
      <div class="entries">
        for at, entry in @entries {
          <label>
            <Badge letter={entry.letter}/>
            <span>{entry.name}</span>
            <input
              aria-label="Estimate for {entry.name}"
              type="number"
              min="1"
              max="100"
              value={edit @entries[at].estimate}
            />
          </label>
        }
        <label>
          <span>"Outside every area"</span>
          <input
            aria-label="Estimate for outside"
            type="number"
            min="1"
            max="100"
            value={edit @outside}
          />
        </label>
      </div>
      <p class="alert" class.warning={@total is none} role="status">
        match @total {
          none => "Each needs a whole number from 1 to 100, since no place can be ruled out."
          some(100) => "These add up to 100."
          some(other) => "These add up to {other}, so each will be scaled to make 100."
        }
      </p>
      <footer>
        <button type="button" on.click={on.close()}>"Cancel"</button>
        <button class="primary" disabled={@total is none}>"Save estimates"</button>
      </footer>
    </form>
  </dialog.Dialog>
}
