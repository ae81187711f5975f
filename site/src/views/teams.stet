// Which team goes where, as a tile for each hour.
import icons { Icon }
import ../rules/area { Letter }
import ../rules/rota
import ../session
import ./highlight

pub view Teams() {
  live rows = rota.rota(session.exercise, session.plan)

  <section class="panel" id="teams">
    <header><h2>"Who goes where"</h2></header>
    <ol class.crowded={session.exercise.resources.daylight > 5}>
      for team, slots in @rows key team {
        <li>
          <span class="team">"Team {team + 1}"</span>
          for hour, slot in slots key hour {
            match slot {
              :walked(letter) | :walking(letter) => {
                <Tile letter={letter} is_walk={true} is_spent={slot.is_tick()}/>
              }
              :spent(letter) | :planned(letter) => {
                <Tile letter={letter} is_walk={false} is_spent={slot.is_tick()}/>
              }
              :free => <span class="tile free"><span class="sr-only">"Free"</span></span>
            }
          }
        </li>
      }
    </ol>
    <p class="note">
      "This is one way to share out the day. A tile is a team hour, and is ticked once it's spent. "
      if session.exercise.has_walks() {
        "An outlined tile with an arrow is an hour of walking to that area. "
        "The walk home isn't counted."
      } else {
        "No area has a walk, so no time is counted for getting there. Edit an area to give it one."
      }
    </p>
  </section>
}

view Tile(letter: Letter, is_walk: Bool, is_spent: Bool) {
  assignment = session.plan.assignment_for(letter) else return

  <span
    class="tile"
    class.walk={is_walk}
    class.spent={is_spent}
    class.dimmed={highlight.is_dimmed(letter)}
    data-area={letter}
  >
    if is_spent {
      <span class="tick">
        <Icon name={icons.check} aria-label={if is_walk { "Spent" } else { "Spent in" }}/>
      </span>
    }
    if is_walk {
      <span class="arrow"><Icon name={icons.arrow_right} aria-label="Walking to"/></span>
    }
    <b>{letter.capital()}</b>
    <span class="place">{assignment.area.details.name}</span>
  </span>
}
