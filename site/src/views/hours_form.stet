// A form with a field for each team's hours of searching in one area.
import ../rules/area { Letter }
import ../rules/detection { Hours }
import ../rules/forecast { Forecast }
import ../rules/resources { max_teams }
import ../session
import ./badge { Badge }
import ./form_dialog { FormDialog }
import ./trial { Checked }

// `first` has the hours that it opened with. `hint` draws what's under a team's field.
pub view HoursForm(
  letter: Letter,
  title: Str,
  accept: Str,
  first: [Hours],
  edit typed: List<Text>,
  trial: Checked<Forecast>,
  hint: view(Int),
  preview: view(),
  on.submit,
  on.close,
) {
  live everyone = List.filled_by(max_teams, team => team)
  live sent = @everyone.filter(team => (first.get(team) else 0) > 0)

  // If another tab sends a team home, its field stays for as long as it has to be cleared.
  live others = @everyone
    .filter(team => team < session.exercise.resources.teams or @typed[team] != "")
    .filter(team => not @sent.has(team))

  <FormDialog title_id="hours-title" is_changed={@typed != as_typed(first)} on.close={on.close()}>
    <form on.submit={on.submit()}>
      <h2 id="hours-title"><Badge letter={letter}/>{title}</h2>
      <div class="heading">
        <b>"Hours spent searching there"</b>
        <button type="button" class="small ghost" on.click={@typed = as_typed([])}>"Clear"</button>
      </div>
      // The teams that were sent there come first, so that the usual report needs no scrolling.
      if @sent.is_empty() {
        <TeamFields teams={@others} typed={edit @typed} hint={hint} takes_focus={true}/>
      } else {
        <TeamFields teams={@sent} typed={edit @typed} hint={hint} takes_focus={true}/>
        if not @others.is_empty() {
          <details>
            <summary>"Other teams"</summary>
            <TeamFields teams={@others} typed={edit @typed} hint={hint} takes_focus={false}/>
          </details>
        }
      }
      preview()
      <footer>
        if trial is :wrong(why) { <p class="alert warning" role="alert">{why}</p> }
        <button type="button" on.click={on.close()}>"Cancel"</button>
        <button class="primary" disabled={trial is :wrong(_)}>{accept}</button>
      </footer>
    </form>
  </FormDialog>
}

view TeamFields(teams: [Int], edit typed: List<Text>, hint: view(Int), takes_focus: Bool) {
  <div class="teams">
    for team in teams {
      <label>
        "Team {team + 1}"
        <input
          aria-label="Hours for Team {team + 1}"
          inputmode="numeric"
          autocomplete="off"
          placeholder="0"
          autofocus={takes_focus and team == teams.first()}
          value={edit @typed[team]}
        />
        hint(team)
      </label>
    }
  </div>
}

// There's a text for every team that there could be, which is empty for no hours.
pub fn as_typed(by_team: [Hours]) -> List<Text> {
  List.filled_by(max_teams, team => match by_team.get(team) {
    none | some(0) => ""
    some(hours) => "{hours}"
  })
}

// `why_not` says why a team can't have that many hours. It has to refuse more than an `Hours`
// holds.
pub fn read_hours(typed: [Text], why_not: fn(Int, Int) -> Text?) -> Checked<List<Hours>> {
  var by_team = List<Hours>()
  for team, text in typed {
    hours = (if text.is_blank() { 0 } else { text.trim().parse_digits(10) })
      else return :wrong("Give Team {team + 1} a whole number of hours, or none.")
    if why_not(team, hours) is some(why) { return :wrong(why) }
    by_team.push(hours)
  }

  last = by_team.find_last_where(hours => hours > 0)
    else return :wrong("Give at least one team an hour.")
  :ready(by_team[..=last])
}
