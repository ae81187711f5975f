// Adds an area, or changes, removes or returns one.
import editing { Draft }
import form_state
import ../rules/area { Area, Details }
import ../rules/area_saving { Saving }
import ../rules/chance { Chance }
import ../rules/detection
import ../rules/refusal { Refusal }
import ../session
import ./form_dialog { FormDialog }
import ./trial { ForecastRows, try_out }

// `area` is none for a new area.
pub view AreaDialog(area: Area?, on.close) {
  // allow(unchecked-edit): only the same person can change it, in another tab.
  var draft = Draft.of(area?.details)
  var starts_ticked = not session.exercise.searches.is_empty()
  var is_from_outside = @starts_ticked

  fn as_saving(details: Details) -> Saving {
    match area {
      none => :new(trimmed(details), @is_from_outside)
      some(existing) => :edited(existing.identity(), trimmed(details))
    }
  }

  live trial =
    @draft.value().map(details => try_out(it => as_saving(details).as_change(it), why_refused))
  live is_walk_locked = area is some(it) and session.exercise.was_searched_today(it.letter)

  // Another tab can record a search here after a new walk has been typed.
  task put_back_locked_walk {
    run while @is_walk_locked
    restart on area?.letter, area?.details.walk

    if area is some(existing) { @draft.walk.set(existing.details.walk) }
  }

  fn save(details: Details) {
    some(:ready(shown)) = @trial else return
    if session.save_area(as_saving(details), session.plan.outside, shown) { on.close() }
  }

  <FormDialog
    title_id="area-title"
    is_changed={form_state.is_dirty("area-form") or @is_from_outside != @starts_ticked}
    on.close={on.close()}
  >
    <form id="area-form" edits={edit @draft} key={area?.letter} on.submit={save(form)}>
      <h2 id="area-title">
        if area is some(existing) { "Area {existing.letter.capital()}" } else { "New area" }
      </h2>
      <label>"Name" <input value={edit @draft.name} autocomplete="off" required autofocus/></label>
      <div class="fields">
        <Field label="Size in km²" hint="1 km² is 100 hectares.">
          <input
            inputmode="decimal"
            value={edit @draft.size}
            on.input={
              if with_point(@draft.size.text()) is some(plain) {
                editing.enter(edit @draft.size, plain, shown: copy @draft.size.text())
              }
            }
            required
          />
        </Field>
        <Field
          label="First estimate in %"
          hint="The likelihood that the walker is here, before any search."
        >
          <input inputmode="numeric" value={edit @draft.estimate} required/>
        </Field>
        <Field label="Walking speed in km/h" hint="While searching, on this ground.">
          <input
            inputmode="decimal"
            value={edit @draft.speed}
            on.input={
              if with_point(@draft.speed.text()) is some(plain) {
                editing.enter(edit @draft.speed, plain, shown: copy @draft.speed.text())
              }
            }
            required
          />
        </Field>
        <Field label="Sweep width in m" hint="The width that one searcher effectively covers.">
          <input inputmode="numeric" value={edit @draft.width} required/>
        </Field>
        <Field
          label="Walk there in hours"
          hint={
            if @is_walk_locked {
              "This area has been searched today, so its walk can't be changed until tomorrow."
            } else {
              "From base, or from any other area."
            }
          }
        >
          <input inputmode="numeric" value={edit @draft.walk} disabled={@is_walk_locked} required/>
        </Field>
      </div>
      if area is none {
        <label>
          <input type="checkbox" checked={edit @is_from_outside}/>
          "Take it from the outside"
        </label>
        <small>
          if @is_from_outside {
            "Its first estimate comes off the outside's {session.exercise.outside}, so no other area's likelihood changes."
          } else {
            "It joins the first estimates, so every place gives up the same share."
          }
        </small>
      }
      if @draft.value() is some(details) {
        <Preview details={details}>
          if @trial is some(:ready(forecast)) {
            <ForecastRows forecast={forecast} label="Its likelihood in the plan"/>
          }
        </Preview>
      }
      if @trial is some(:wrong(why)) { <p class="alert warning" role="alert">{why}</p> }
      if area is some(existing) and session.exercise.was_searched(existing.letter) {
        <p class="note">
          "This area has been searched, so it can't be removed or returned to the outside. "
          "A new size, speed or width counts only for later searches."
        </p>
      } else if area is some(existing) {
        <RemoveOrReturn area={existing} on.done={on.close()}/>
      }
      <footer>
        <button type="button" on.click={on.close()}>"Cancel"</button>
        <button class="primary" disabled={@trial is some(:wrong(_))}>"Save area"</button>
      </footer>
    </form>
  </FormDialog>
}

fn trimmed(details: Details) -> Details { Details { ..details, name: details.name.trim() } }

fn why_refused(refusal: Refusal) -> Text {
  why = session.explain(refusal)
  if refusal != :outside_too_low { return why }
  spare = session.exercise.outside - 1
  advice = if spare > 0 { "Give this area at most {spare}" } else { "Raise it first" }
  "{why} {advice}, or untick the box."
}

view RemoveOrReturn(area: Area, on.done) {
  can_return = session.exercise.outside_with(area) is not none

  <div class="row">
    <button
      type="button"
      class="ghost danger"
      on.click={
        session.remove_area(area.identity())
        on.done()
      }
    >
      "Remove"
    </button>
    <button
      type="button"
      disabled={not can_return}
      aria-describedby={if can_return { none } else { "why-not-returned" }}
      on.click={
        session.return_area(area.identity())
        on.done()
      }
    >
      "Return to the outside"
    </button>
    if not can_return {
      <p class="note" id="why-not-returned">
        "This area can't be returned, since its {area.details.estimate} and the outside's "
        "{session.exercise.outside} would make a first estimate of more than 100."
      </p>
    }
  </div>
}

// By itself, a field takes 1,5 only if that's how the browser's language writes it. This is none if
// there's no comma.
fn with_point(typed: Str) -> Text? {
  if typed.has(',') { typed.trim().replace(",", ".") } else { none }
}

view Field(label: Str, hint: Str, children: view()) {
  <div class="field">
    <label>{label} children()</label>
    <small class="hint">{hint}</small>
  </div>
}

view Preview(details: Details, children: view()) {
  searchers = session.exercise.resources.searchers
  spot = Chance { part: details.rate(searchers), whole: detection.certain }

  <dl class="preview">
    <div>
      <dt>"Chance that one team hour spots a walker here"</dt>
      <dd>{spot.percent()}</dd>
    </div>
    children()
  </dl>
}
