// What each team is to do with the rest of its day.
import ./area { Area, Letter, Walk }
import ./detection { Hours }
import ./older { take_first }

// Where a team is, which is none at base, and what's left of its day.
pub data Team { place: Letter?, hours_left: Hours }

// A team walks whenever it goes to an area that it isn't in.
pub fn Team.walk_to(self, place: Area) -> Walk {
  if @place == place.letter { 0 } else { place.details.walk }
}

// There's no walk without a search after it.
pub fn Team.walk_for(self, place: Area, hours: Int) -> Walk {
  if hours > 0 { @walk_to(place) } else { 0 }
}

pub fn Team.most_hours_in(self, place: Area) -> Hours { max(0, @hours_left - @walk_to(place)) }

// `orders[at][team]` is how long a team is to search the area at that position. A team takes the
// area that it's in first, so that's the one area that it needn't walk to.
pub type Orders = List<List<Hours>>

pub fn totals(orders: Orders) -> List<Hours> { orders.map(by_team => by_team.sum()) }

// The areas and the teams that orders are about.
pub data Field { areas: List<Area>, teams: List<Team> }

pub fn Field.hours_left(self) -> Int { @teams.sum(team => team.hours_left) }

pub fn Field.everyone(self) -> List<Int> { List.filled_by(@teams.size, team => team) }

pub fn Field.no_orders(self) -> Orders {
  List.filled(@areas.size, List.filled(@teams.size, Hours(0)))
}

// Fills the teams' hours with these, from Team 1 on, in the areas' order. It leaves no time to
// walk.
pub fn Field.dealt(self, hours: [Hours]) -> Orders {
  claim result.size == hours.size and every by_team in result { by_team.size == @teams.size }
  claim if hours.sum() <= @hours_left() { totals(result) == hours }

  var free = @teams.map(team => team.hours_left), orders = List<List<Hours>>()
  for wanted in hours { orders.push(take_first(edit free, wanted)) }
  orders
}

// The hours that all the teams walk, to search an area for these.
pub fn Field.walking_to(self, place: Area, by_team: [Hours]) -> Int {
  List.filled_by(by_team.size, team => @teams[team].walk_for(place, by_team[team])).sum()
}

pub fn Field.can_carry_out(self, orders: Orders) -> Bool {
  orders.size == @areas.size
    and orders.all(by_team => by_team.size == @teams.size)
    and @everyone().all(team => @has_time(team, orders))
}

// Whether a team can do all its walking and searching in what's left of its day.
pub fn Field.has_time(self, team: Size, orders: Orders) -> Bool {
  var needed = 0
  for at, place in @areas {
    needed += @teams[team].walk_for(place, orders[at][team]) + orders[at][team]
  }

  needed <= @teams[team].hours_left
}
