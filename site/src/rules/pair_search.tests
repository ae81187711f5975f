import ./area { Area, Details, Letter }
import ./fixtures { UpToFour }

// Worth needn't rise or flatten here, and a 0 past the first hour rules that many hours out.
data Ground { walk: UpToFour, worth: [u8; 9] }

// Every way to give each of three areas up to four hours.
fn all_rows() -> List<List<Hours>> {
  List.filled_by(125, code => [Hours(code % 5), Hours(code / 5 % 5), Hours(code / 25)])
}

fn walking_in(row: [Hours], team: Team, grounds: [Ground]) -> Int {
  var walking = 0
  for at, hours in row {
    if hours > 0 and team.place != Letter.all[at] { walking += grounds[at].walk }
  }

  walking
}

test "trying all of two teams' orders finds none that are better" (
  grounds: [Ground; 3],
  standing: [(UpToFour, UpToFour); 2],
  walking_cost: UpToFour,
) {
  details = Details { name: "Slope", size: 1, estimate: 10, speed: 1, width: 10 }
  field = Field {
    areas: List.filled_by(3, at => Area {
      letter: Letter.all[at],
      details: Details { ..details, walk: grounds[at].walk },
    }),
    teams: standing.map(((at, hours_left)) => Team { place: Letter.all[..3].get(at), hours_left }),
  }

  goal = Goal {
    worth: grounds.map(ground => List.filled_by(9, hours => match ground.worth[hours] {
      0 if hours > 0 => ruled_out
      points => F64(points)
    })),
    walking_cost: F64(walking_cost),
  }

  options = field.teams.map(
    team => all_rows().filter(row => row.sum() + walking_in(row, team, grounds) <= team.hours_left)
  )

  // First the second team chooses alone, then the first does, and then both together.
  var orders = field.no_orders()
  turns: List<(Size, Size?)> = [(1, none), (0, none), (0, 1)]
  for (first, second) in turns {
    before = rows_of(orders)
    has_changed = improve(edit orders, field, goal, first, second)
    after = rows_of(orders)
    expect options[0].has(after[0]) and options[1].has(after[1])
    expect second is not none or after[1 - first] == before[1 - first]
    expect has_changed == (after != before)
    best = worth_of(after, goal, field, grounds)
    expect has_changed == (best > worth_of(before, goal, field, grounds))
    for one in options[0] {
      for other in options[1] {
        rows = [one, other]
        if second is none and rows[1 - first] != before[1 - first] { continue }
        expect worth_of(rows, goal, field, grounds) <= best
      }
    }
  }
}

fn rows_of(orders: Orders) -> List<List<Hours>> {
  List.filled_by(2, team => orders.map(by_team => by_team[team]))
}

fn worth_of(rows: [List<Hours>], goal: Goal, field: Field, grounds: [Ground]) -> F64 {
  var worth = 0.0
  for at in 0..3 { worth += goal.worth[at][rows[0][at] + rows[1][at]] }
  for team, row in rows {
    worth -= goal.walking_cost * F64(walking_in(row, field.teams[team], grounds))
  }

  worth
}
