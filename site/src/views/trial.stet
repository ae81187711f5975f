// Tries a dialog's change before it's saved, and shows what it would do.
import ../rules/chance { Chance }
import ../rules/changes { Change }
import ../rules/exercise { Exercise }
import ../rules/forecast { Forecast }
import ../rules/refusal { Refusal }
import ../session

// What a form has come to, or why it can't be saved.
pub type Checked<T> = ready(T) | wrong(why: Text)

// `explain` lets a dialog say more about a refusal than a notice would.
pub fn try_out(
  change_for: fn(Exercise) -> Change fails Refusal,
  explain: fn(Refusal) -> Text,
) -> Checked<Forecast> {
  :ready(Forecast(session.exercise, change_for(session.exercise)) catch refusal {
    return :wrong(explain(refusal))
  })
}

// The last two rows of a preview. `label` is for the area's, which starts from `before` if that's
// given.
pub view ForecastRows(forecast: Forecast, label: Str, before: Chance? = none) {
  <Row label={label} before={before} after={forecast.likelihood}/>
  <Row label="Outside every area" before={session.plan.outside} after={forecast.outside}/>
}

view Row(label: Str, before: Chance?, after: Chance) {
  from = before.map(chance => "{chance.percent()} → ") else ""

  <div><dt>{label}</dt><dd>"{from}{after.percent()}"</dd></div>
}
