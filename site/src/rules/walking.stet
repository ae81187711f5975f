// Who walked where. It's worked out from the log and never stored, so that striking out a search
// passes its walk to the team's next one.
import ./area { Letter, Walk }
import ./beliefs { Day, Search, last_day }
import ./resources { max_teams }

// Where a team is, which is none at base, and how many hours it has walked that day.
pub data Trail { place: Letter? = none, walked: Int = 0 }

// What a team that was at `place` had to walk for its part in this search.
pub fn walk_before(search: Search, team: Int, place: Letter?) -> Walk {
  if search.hours_by(team) > 0 and place != search.letter { search.walk } else { 0 }
}

// A team starts each day at base, and then is where its last search of that day was.
pub spec fn place_after(day: Day, team: Int, searches: [Search]) -> Letter? {
  decreases searches.size

  last = searches.last() else return none
  if last.day == day and last.hours_by(team) > 0 { return last.letter }
  place_after(day, team, searches[..searches.size - 1])
}

pub spec fn walked_in(day: Day, team: Int, searches: [Search]) -> Int {
  decreases searches.size
  claim 0 <= result <= 8 * searches.size
  claim if searches.all(search => search.day != day or search.walk == 0) { result == 0 }

  last = searches.last() else return 0
  earlier = searches[..searches.size - 1]
  walked_in(day, team, earlier)
    + if last.day == day { walk_before(last, team, place_after(day, team, earlier)) } else { 0 }
}

pub fn Trail.new(day: Day, team: Int, searches: [Search]) -> Trail {
  claim never panics
  claim result.place == place_after(day, team, searches)
  claim result.walked == walked_in(day, team, searches)

  var place: Letter? = none, walked = 0
  for search in searches {
    if search.day == day and search.hours_by(team) > 0 {
      walked += walk_before(search, team, place)
      place = search.letter
    }
  }

  Trail { place, walked }
}

// What each team walked for each line of the log.
pub fn walks_in(searches: [Search]) -> List<List<Walk>> {
  require every search in searches { search.by_team.size <= max_teams }
  claim result.size == searches.size and every line, search in searches {
    result[line].size == search.by_team.size and every team, walk in result[line] {
      walk == walk_before(search, team, place_after(search.day, team, searches[..line]))
    }
  }

  at_base: List<Letter?> = List.filled(max_teams, none)
  var places = List.filled(last_day + 1, at_base), walks = List<List<Walk>>()
  for line, search in searches {
    invariant places.size == last_day + 1 and every day in 1..=last_day {
      places[day].size == max_teams and every team in 0..max_teams {
        places[day][team] == place_after(day, team, searches[..line])
      }
    }

    before = places[search.day]
    walks.push(List.filled_by(search.by_team.size, team => walk_before(search, team, before[team])))
    places[search.day] = List.filled_by(max_teams, team => if search.hours_by(team) > 0 {
      some(search.letter)
    } else {
      before[team]
    })
  }

  walks
}

// Nothing but each search's day, area, teams and walk bears on where a team has been.
pub proof fn same_trail(day: Day, team: Int, searches: [Search], others: [Search]) {
  require others.size == searches.size and every at, search in searches {
    others[at].letter == search.letter
      and others[at].day == search.day
      and others[at].by_team == search.by_team
      and others[at].walk == search.walk
  }

  decreases searches.size
  claim place_after(day, team, others) == place_after(day, team, searches)
  claim walked_in(day, team, others) == walked_in(day, team, searches)

  if searches.size > 0 {
    same_trail(day, team, searches[..searches.size - 1], others[..others.size - 1])
  }
}

// A team has walked no more if the search at `at` is struck out, or is replaced by one that gives
// it no more hours that day. If that leaves it somewhere else, it has saved enough to walk to where
// it was.
pub proof fn less_searching_adds_no_walking(
  day: Day,
  team: Int,
  searches: [Search],
  at: Size,
  replacement: Search?,
) {
  require at < searches.size

  spec was = searches[at]
  spec less = match replacement {
    none => searches.without(at)
    some(line) => searches.with_item_at(at, line)
  }

  require if replacement is some(line) {
    (line.day == was.day and line.letter == was.letter and line.walk == was.walk)
      and (was.day != day or line.hours_by(team) <= was.hours_by(team))
  }

  require every search in searches {
    if search.day == day and was.day == day and search.letter == was.letter {
      search.walk == was.walk
    }
  }

  decreases searches.size

  claim walked_in(day, team, less) <= walked_in(day, team, searches)
  claim if place_after(day, team, less) != place_after(day, team, searches) {
    was.day == day
      and place_after(day, team, searches) == was.letter
      and walked_in(day, team, less) + was.walk <= walked_in(day, team, searches)
  }

  spec earlier = searches[..searches.size - 1]
  if at < earlier.size {
    less_searching_adds_no_walking(day, team, earlier, at, replacement)
  }
}
