// Adds up the hours of searching in a log. walking.stet has the hours of walking.
import ./area { Area, Letter }
import ./beliefs { Day, Search }
import ./detection { Hours }

pub fn team_hours_on(day: Day, team: Int, searches: [Search]) -> Int {
  searches.sum(search => if search.day == day { search.hours_by(team) } else { 0 })
}

pub fn hours_on(day: Day, searches: [Search]) -> Int {
  searches.sum(search => if search.day == day { search.hours } else { 0 })
}

fn fixed_hours_used(letter: Letter, searches: [Search]) -> Int {
  searches.sum(search => if search.letter == letter and search.uses_fixed_hours {
    search.hours
  } else {
    0
  })
}

// This is worked out from the log, and not counted down, so that striking out a search restores it.
pub fn fixed_hours_after(area: Area, searches: [Search]) -> Hours? {
  fixed = try area.fixed_hours
  Hours(max(0, fixed - fixed_hours_used(area.letter, searches)))
}
