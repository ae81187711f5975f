// Which team goes where, as a tile for each hour.
import icons { Icon }
import ../rules/area { Letter }
import ../rules/rota
import ../session
import ./highlight

pub view Teams() {
  live rows = rota.rota(session.exercise, session.plan)

  <section class="panel" id="teams">
    <header><h2>"Who goes where"</h2></header>
    <ol class.crowded={session.exercise.resources.daylight > 5}>
      for team, slots in @rows key team {
        <li>
          <span class="team">"Team {team + 1}"</span>
          for hour, slot in slots key hour {
            match slot {
              :walked(letter) | :spent(letter) => <Tile letter={letter} is_spent={true}/>
              :walking(letter) | :planned(letter) => <Tile letter={letter} is_spent={false}/>
              :free => <span class="tile free"><span class="sr-only">"Free"</span></span>
            }
          }
        </li>
      }
    </ol>
    <p class="note">
      "This is one way to share out the day. A tile is a team hour, and is ticked once it's spent. "
      "Time to walk between areas isn't counted."
    </p>
  </section>
}

view Tile(letter: Letter, is_spent: Bool) {
  assignment = session.plan.assignment_for(letter) else return

  <span
    class="tile"
    class.spent={is_spent}
    class.dimmed={highlight.is_dimmed(letter)}
    data-area={letter}
  >
    if is_spent { <Icon name={icons.check} aria-label="Spent in"/> }
    <b>{letter.capital()}</b>
    <span class="place">{assignment.area.details.name}</span>
  </span>
}
