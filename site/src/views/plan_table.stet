// The plan, with a row for each area.
import fields
import extra/data_table
import ../rules/area { Area, Hundredths, Letter }
import ../rules/plan { Assignment }
import ../session
import ./badge { Badge }
import ./highlight

// These are what the table sorts by. Its cells are drawn from the plan itself.
data Row { letter: Letter, name: Text, likelihood: Int, hours: Int, find: Int }
Row is fields.Fields

fn row_for(assignment: Assignment) -> Row {
  Row {
    letter: assignment.area.letter,
    name: assignment.area.details.name,
    likelihood: assignment.likelihood.part,
    hours: assignment.hours,
    find: assignment.find().part,
  }
}

pub view PlanTable() {
  live columns = [
    data_table.column("name", "Area", cell_class: "wrap"),
    data_table.column("likelihood", "Likelihood"),
    data_table.column("hours", "Team hours"),
    data_table.column("find", "Find"),
  ]
  live rows = session.plan.assignments.map(row_for)
  live table = data_table.table(@rows, row => row.letter.name, @columns, is_paged: false)

  <section class="panel" id="plan">
    <header><h2>"The plan"</h2></header>
    <data_table.Table table={@table} label="The plan" empty="Add an area to get a plan.">
      view row(index, row) {
        <data_table.TableRow
          table={@table}
          index={index}
          row={row}
          cell={Cell}
          on.pointerenter={highlight.point_at(row.record.letter)}
          on.pointerleave={highlight.point_at(none)}
        />
      }
    </data_table.Table>
  </section>
}

view Cell(row: Row, field: Text) {
  at = session.exercise.position(row.letter) else return
  assignment = session.plan.assignments[at]

  match field {
    "name" => <AreaSummary place={assignment.area}/>
    "likelihood" => <span class="likelihood">{assignment.likelihood.percent()}</span>
    "hours" => <span class="hours">"{assignment.hours}"</span>
    else => <Find assignment={assignment}/>
  }
}

view AreaSummary(place: Area) {
  details = place.details

  <div class="summary">
    <Badge letter={place.letter}/>
    <div>
      <strong class="name">{details.name}</strong>
      <small class="terrain">
        "{plain(details.size)} km² · {plain(details.speed)} km/h · {details.width} m"
      </small>
    </div>
  </div>
}

view Find(assignment: Assignment) {
  <div>
    <strong class="find">{assignment.find().percent()}</strong>
    <small class="spot">"{assignment.spot_with(assignment.hours).percent()} if there"</small>
  </div>
}

// Leaves off the zeros after the point.
fn plain(number: Hundredths) -> Text { "{F64(number)}" }
