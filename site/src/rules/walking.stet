// Who walked where. It's worked out from the log and never stored, so that striking out a search
// passes its walk to the team's next one.
import ./area { Letter, Walk }
import ./beliefs { Day, Search, last_day }
import ./exercise { max_teams }

// Where a team is, which is none at base, and how many hours it has walked that day.
pub data Trail { place: Letter? = none, walked: Int = 0 }

// What a team that was at `place` had to walk for its part in this search.
pub fn walk_before(search: Search, team: Int, place: Letter?) -> Walk {
  if search.hours_by(team) > 0 and place != search.letter { search.walk } else { 0 }
}

// A team starts each day at base, and then is where its last search of that day was.
pub spec fn place_after(day: Day, team: Int, searches: [Search]) -> Letter? {
  decreases searches.size

  last = searches.last() else return none
  if last.day == day and last.hours_by(team) > 0 { return last.letter }
  place_after(day, team, searches[..searches.size - 1])
}

pub spec fn walked_in(day: Day, team: Int, searches: [Search]) -> Int {
  decreases searches.size
  claim result >= 0

  last = searches.last() else return 0
  earlier = searches[..searches.size - 1]
  walked_in(day, team, earlier)
    + if last.day == day { walk_before(last, team, place_after(day, team, earlier)) } else { 0 }
}

pub fn Trail.new(day: Day, team: Int, searches: [Search]) -> Trail {
  claim result.place == place_after(day, team, searches)
  claim result.walked == walked_in(day, team, searches)

  var place: Letter? = none, walked = 0
  for search in searches {
    if search.day == day and search.hours_by(team) > 0 {
      walked += walk_before(search, team, place)
      place = search.letter
    }
  }

  Trail { place, walked }
}

// What each team walked for each line of the log.
pub fn walks_in(searches: [Search]) -> List<List<Walk>> {
  require every search in searches { search.by_team.size <= max_teams }
  claim result.size == searches.size and every line, search in searches {
    result[line].size == search.by_team.size and every team, walk in result[line] {
      walk == walk_before(search, team, place_after(search.day, team, searches[..line]))
    }
  }

  at_base: List<Letter?> = List.filled(max_teams, none)
  var places = List.filled(last_day + 1, at_base), walks = List<List<Walk>>()
  for search in searches {
    before = places[search.day]
    walks.push(List.filled_by(search.by_team.size, team => walk_before(search, team, before[team])))
    places[search.day] = List.filled_by(max_teams, team => if search.hours_by(team) > 0 {
      some(search.letter)
    } else {
      before[team]
    })
  }

  walks
}
