// How many teams there are, how large, and for how long a day.
import ./area { TeamSize }
import ./detection { Hours }

pub const max_teams = 20
pub const max_daylight = 16

pub type Teams = Int where 1 <= it <= max_teams
pub type Daylight = Int where 1 <= it <= max_daylight

pub data Resources { teams: Teams = 6, daylight: Daylight = 4, searchers: TeamSize = 4 }

pub fn Resources.team_hours(self) -> Hours { @teams * @daylight }

// Teams are counted from 0. One that isn't there has no hours.
pub fn Resources.hours_for(self, team: Int) -> Hours {
  if team < @teams { @daylight } else { 0 }
}
