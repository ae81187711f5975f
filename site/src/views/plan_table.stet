// The plan, with a row for each area.
import fields
import icons { Icon }
import extra/data_table
import ../rules/area { Area, Hundredths, Identity, Letter }
import ../rules/beliefs { last_day }
import ../rules/detection { Hours }
import ../rules/plan { Assignment, Plan }
import ../session
import ./badge { Badge }
import ./dialogs
import ./highlight
import ./stepper { Stepper }

// These are what the table sorts by. Its cells are drawn from the plan itself.
data Row { letter: Letter, name: Text, likelihood: Int, hours: Int, find: Int }
Row is fields.Fields

fn row_for(assignment: Assignment) -> Row {
  Row {
    letter: assignment.area.letter,
    name: assignment.area.details.name,
    likelihood: assignment.likelihood.part,
    hours: assignment.hours,
    find: assignment.find().part,
  }
}

// Rows mustn't move from under the pointer at − or +. So the table goes on sorting by the figures
// from before the press, for as long as the plan is the one that it led to.
data Held { rows: List<Row>, plan: Plan }

var held: Held? = none

live is_held = @held is some(it) and it.plan == session.plan

live rows = if @is_held and @held is some(it) {
  it.rows
} else {
  session.plan.assignments.map(row_for)
}

// Otherwise Undo and Redo would bring the old order back.
task let_go {
  run while not @is_held

  @held = none
}

fn fix_hours(which: Identity, hours: Hours) {
  session.catch_up()
  before = copy @rows
  session.fix_hours(which, hours)
  @held = Held { rows: before, plan: session.plan }
}

pub view PlanTable() {
  live hours_heading = if session.exercise.has_walks() { "Searching" } else { "Team hours" }
  live columns = [
    data_table.column("name", "Area", width: 188, cell_class: "wrap"),
    data_table.column("likelihood", "Likelihood", width: 112),
    data_table.column("hours", @hours_heading, width: 128, cell_class: "wrap"),
    data_table.column("find", "Find", width: 104),
    data_table.actions_column("Actions", width: 112),
  ]
  live table = data_table.table(
    @rows,
    row => row.letter.name,
    @columns,
    is_paged: false,
    on.query: @held = none,
  )

  <section class="panel" id="plan" tabindex="-1">
    <header>
      <h2>"The plan"</h2>
      <button
        class="small"
        disabled={@rows.size == area.max_areas}
        on.click={dialogs.open(:new_area)}
      >
        <Icon name={icons.plus}/>
        "Add area"
      </button>
    </header>
    <data_table.Table table={@table} label="The plan" empty="Add an area to get a plan.">
      view row(index, row) {
        <data_table.TableRow
          table={@table}
          index={index}
          row={row}
          cell={Cell}
          on.pointerenter={highlight.point_at(row.record.letter)}
          on.pointerleave={highlight.point_at(none)}
        />
      }
    </data_table.Table>
    if session.exercise.has_fixed_hours() { <Overruled/> }
    <NextDay/>
  </section>
}

view Cell(row: Row, field: Text) {
  assignment = session.plan.assignment_for(row.letter) else return

  match field {
    "name" => <AreaSummary area={assignment.area}/>
    "likelihood" => <span class="likelihood">{assignment.likelihood.percent()}</span>
    "hours" => <AssignedHours assignment={assignment}/>
    "find" => <Find assignment={assignment}/>
    else => <Actions area={assignment.area}/>
  }
}

view AreaSummary(area: Area) {
  details = area.details

  <div class="summary">
    <Badge letter={area.letter}/>
    <div>
      <strong class="name">{details.name}</strong>
      <small class="terrain">
        <span>"{plain(details.size)} km² ·"</span> " "
        <span>"{plain(details.speed)} km/h ·"</span> " "
        <span>"{details.width} m"</span>
      </small>
      <small class="walk">
        if details.walk == 0 { "No walk" } else { "Walk of {details.walk} h" }
      </small>
      // At dusk that's true of every area, and the plan's foot says so.
      if session.plan.available > 0 and session.plan.is_out_of_reach(area) {
        <small class="problem out-of-reach">"Out of reach today"</small>
      }
    </div>
  </div>
}

view AssignedHours(assignment: Assignment) {
  area = assignment.area

  <div>
    <span class="hours">
      if area.fixed_hours is not none {
        <span class="pin" role="img" aria-label="Fixed by you"><Icon name={icons.pin}/></span>
      }
      <Stepper
        noun="hours in {area.details.name}"
        number={assignment.hours}
        low={0}
        high={assignment.hours + if session.plan.has_room_in(area.letter) { 1 } else { 0 }}
        on.change={fix_hours(area.identity(), value)}
      />
    </span>
    if session.exercise.has_walks() {
      <small class="walking">"and {assignment.walking} h walking"</small>
    }
    if assignment.missing() > 0 {
      <small class="problem missing">
        "{assignment.missing().with_noun("fixed hour is", "fixed hours are")} missing"
      </small>
    }
  </div>
}

view Find(assignment: Assignment) {
  <div>
    <strong class="find">{assignment.find().percent()}</strong>
    <small class="spot">
      if assignment.hours == 0 {
        "no hours"
      } else {
        "{assignment.spot_with(assignment.hours).percent()} if there"
      }
    </small>
  </div>
}

view Actions(area: Area) {
  <div class="actions">
    <button
      class="small"
      aria-label="No find in {area.details.name}"
      disabled={session.plan.is_out_of_reach(area)}
      on.click={dialogs.open(:search(area.identity()))}
    >
      "No find"
    </button>
    <button
      class="small ghost icon"
      aria-label="Edit {area.details.name}"
      on.click={dialogs.open(:change_area(area.identity()))}
    >
      <Icon name={icons.pencil}/>
    </button>
  </div>
}

view Overruled() {
  (unassigned, unfixed) = (session.plan.unassigned(), session.unfixed_plan.find().percent())

  // With walks the page's own plan isn't sure to be the best, or even as good as the leader's.
  is_best = not session.exercise.has_walks()

  <div class="overruled">
    <p role="status">
      "With the hours that you've fixed, the chance of a find is {session.plan.find().percent()}. "
      if is_best { "The best is {unfixed}." } else { "Without them it's {unfixed}." }
      if unassigned > 0 {
        " That leaves {unassigned.with_noun("hour", "hours")} unused."
      }
    </p>
    <button class="small" on.click={session.release_hours()}>
      if is_best { "Use the best plan" } else { "Release the fixed hours" }
    </button>
  </div>
}

view NextDay() {
  is_dusk = session.plan.available == 0
  is_last_day = session.exercise.day == last_day

  <footer>
    <p class="note">
      if is_dusk and is_last_day {
        "Today's hours are all spent, and this is the last day."
      } else if is_dusk {
        "Today's hours are all spent. The likelihoods carry over to tomorrow."
      } else if not session.exercise.areas.is_empty() {
        "“Find” is an area's likelihood times the chance of spotting a walker who is there. "
        "Press “No find” when a team comes back with nothing, or − and + to overrule the plan."
      }
    </p>
    // A day can't be skipped, so a double click starts only one.
    if session.exercise.hours_spent() > 0 and not is_last_day {
      <button class.primary={is_dusk} on.click={session.start_next_day()}>
        "Start day {session.exercise.day + 1}"
      </button>
    }
  </footer>
}

// Leaves off the zeros after the point.
fn plain(number: Hundredths) -> Text { "{F64(number)}" }
