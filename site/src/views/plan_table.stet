// The plan, with a row for each area.
import fields
import icons { Icon }
import extra/data_table
import ../rules/area { Area, Hundredths, Letter }
import ../rules/plan { Assignment }
import ../session
import ./badge { Badge }
import ./dialogs
import ./highlight

// These are what the table sorts by. Its cells are drawn from the plan itself.
data Row { letter: Letter, name: Text, likelihood: Int, hours: Int, find: Int }
Row is fields.Fields

fn row_for(assignment: Assignment) -> Row {
  Row {
    letter: assignment.area.letter,
    name: assignment.area.details.name,
    likelihood: assignment.likelihood.part,
    hours: assignment.hours,
    find: assignment.find().part,
  }
}

pub view PlanTable() {
  live columns = [
    data_table.column("name", "Area", cell_class: "wrap"),
    data_table.column("likelihood", "Likelihood"),
    data_table.column("hours", "Team hours"),
    data_table.column("find", "Find"),
    data_table.actions_column("Actions", width: 132),
  ]
  live rows = session.plan.assignments.map(row_for)
  live table = data_table.table(@rows, row => row.letter.name, @columns, is_paged: false)

  <section class="panel" id="plan" tabindex="-1">
    <header>
      <h2>"The plan"</h2>
      <button
        class="small"
        disabled={@rows.size == area.max_areas}
        on.click={dialogs.open(:new_area)}
      >
        <Icon name={icons.plus}/>
        "Add area"
      </button>
    </header>
    <data_table.Table table={@table} label="The plan" empty="Add an area to get a plan.">
      view row(index, row) {
        <data_table.TableRow
          table={@table}
          index={index}
          row={row}
          cell={Cell}
          on.pointerenter={highlight.point_at(row.record.letter)}
          on.pointerleave={highlight.point_at(none)}
        />
      }
    </data_table.Table>
    <NextDay/>
  </section>
}

view Cell(row: Row, field: Text) {
  assignment = session.plan.assignment_for(row.letter) else return

  match field {
    "name" => <AreaSummary place={assignment.area}/>
    "likelihood" => <span class="likelihood">{assignment.likelihood.percent()}</span>
    "hours" => <span class="hours">"{assignment.hours}"</span>
    "find" => <Find assignment={assignment}/>
    else => <Actions place={assignment.area}/>
  }
}

view AreaSummary(place: Area) {
  details = place.details

  <div class="summary">
    <Badge letter={place.letter}/>
    <div>
      <strong class="name">{details.name}</strong>
      <small class="terrain">
        "{plain(details.size)} km² · {plain(details.speed)} km/h · {details.width} m"
      </small>
    </div>
  </div>
}

view Find(assignment: Assignment) {
  <div>
    <strong class="find">{assignment.find().percent()}</strong>
    <small class="spot">"{assignment.spot_with(assignment.hours).percent()} if there"</small>
  </div>
}

view Actions(place: Area) {
  <div class="actions">
    <button
      class="small"
      aria-label="No find in {place.details.name}"
      disabled={session.plan.available == 0}
      on.click={dialogs.open(:search(place.letter))}
    >
      "No find"
    </button>
    <button
      class="small ghost icon"
      aria-label="Edit {place.details.name}"
      on.click={dialogs.open(:change_area(place.letter))}
    >
      <Icon name={icons.pencil}/>
    </button>
  </div>
}

view NextDay() {
  is_dusk = session.plan.available == 0

  <footer>
    <p class="note">
      if is_dusk {
        "Today's hours are all spent. The likelihoods carry over to tomorrow."
      } else {
        "When a team comes back with nothing, press “No find” for its area."
      }
    </p>
    // A day can't be skipped, so a double click starts only one.
    if session.exercise.hours_spent() > 0 {
      <button class.primary={is_dusk} on.click={session.start_next_day()}>
        "Start day {session.exercise.day + 1}"
      </button>
    }
  </footer>
}

// Leaves off the zeros after the point.
fn plain(number: Hundredths) -> Text { "{F64(number)}" }
