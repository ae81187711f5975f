// What each team is to do with the rest of its day.
import ./area { Area, Letter, Walk }
import ./detection { Hours }

// `place` is where a team is, which is none at base. `hours_left` is what's left of its day.
pub data Team { place: Letter?, hours_left: Hours }

// A team walks whenever it goes to an area that it isn't in.
pub fn Team.walk_to(self, area: Area) -> Walk {
  if @place == area.letter { 0 } else { area.details.walk }
}

// There's no walk without a search after it.
pub fn Team.walk_for(self, area: Area, hours: Int) -> Walk {
  if hours > 0 { @walk_to(area) } else { 0 }
}

pub fn Team.most_hours_in(self, area: Area) -> Hours { max(0, @hours_left - @walk_to(area)) }

// `orders[at][team]` is how long a team is to search the area at that position. A team takes the
// area that it's in first, so that's the one area that it needn't walk to.
pub type Orders = List<List<Hours>>

pub fn totals(orders: Orders) -> List<Int> {
  claim result.size == orders.size and every at, by_team in orders { result[at] == by_team.sum() }

  orders.map(by_team => by_team.sum())
}

// The areas and the teams that orders are about.
pub data Field { areas: List<Area>, teams: List<Team> }

pub fn Field.hours_left(self) -> Int { @teams.sum(team => team.hours_left) }

pub fn Field.everyone(self) -> List<Int> { List.filled_by(@teams.size, team => team) }

pub fn Field.no_orders(self) -> Orders {
  List.filled(@areas.size, List.filled(@teams.size, Hours(0)))
}

// Fills the teams' hours with these, from Team 1 on, in the areas' order. It leaves no time to
// walk.
pub fn Field.dealt(self, hours: [Hours]) -> Orders {
  claim result.size == hours.size and every by_team in result { by_team.size == @teams.size }
  claim if hours.sum() <= @hours_left() { totals(result) == hours }
  claim if hours.size == @areas.size
      and hours.sum() <= @hours_left()
      and @areas.all(area => area.details.walk == 0) {
    @can_carry_out(result)
  }

  var free = @teams.map(team => team.hours_left), orders = List<List<Hours>>()
  for done, wanted in hours {
    invariant orders.size == done and free.size == @teams.size
    invariant free.sum() == max(0, @hours_left() - hours[..done].sum())
    invariant every team, standing in @teams {
      free[team] + orders.sum(by_team => by_team.get(team) else 0) == standing.hours_left
    }

    invariant every at, by_team in orders {
      by_team.size == @teams.size and if hours.sum() <= @hours_left() { by_team.sum() == hours[at] }
    }

    orders.push(take_first(edit free, wanted))
  }

  orders
}

// Takes these hours from the first teams that have any free, and returns each team's part.
pub fn take_first(edit free: List<Hours>, hours: Hours) -> List<Hours> {
  claim never panics
  claim result.size == free.size and free.size == old free.size
  claim result.sum() == min(hours, old free.sum()) and free.sum() + result.sum() == old free.sum()
  claim every team, part in result { free[team] + part == old free[team] }

  var parts = List<Hours>(), wanted = hours
  for team in 0..free.size {
    invariant wanted == max(0, hours - (old free)[..team].sum()) and parts.sum() + wanted == hours

    part = min(free[team], wanted)
    parts.push(part)
    free[team] -= part
    wanted -= part
  }

  parts
}

// The hours that all the teams walk, to search an area for these.
pub fn Field.walking_to(self, area: Area, by_team: [Hours]) -> Int {
  List.filled_by(by_team.size, team => @teams[team].walk_for(area, by_team[team])).sum()
}

pub spec fn Field.can_carry_out(self, orders: Orders) -> Bool {
  @is_shape_of(orders)
    and orders.sum(by_team => by_team.sum()) <= @teams.sum(team => team.hours_left)
    and every team in 0..@teams.size {
      @time_needed(team, orders, @areas.size) <= @teams[team].hours_left
    }
}

// Panics unless the teams could carry these orders out.
pub fn Field.checked(self, take orders: Orders) -> Orders {
  claim result == old orders and @can_carry_out(result)

  is_sound = @is_shape_of(orders)
    and orders.sum(by_team => by_team.sum()) <= @hours_left()
    and @everyone().all(team => @has_time(team, orders))
  if not is_sound { panic("each team has time for its orders") }
  orders
}

// A team's hours of walking and searching in the first `count` areas.
pub spec fn Field.time_needed(self, team: Size, orders: Orders, count: Int) -> Int {
  require team < @teams.size and 0 <= count <= @areas.size and @is_shape_of(orders)

  range_list(0, count)
    .sum(at => @teams[team].walk_for(@areas[at], orders[at][team]) + orders[at][team])
}

fn Field.is_shape_of(self, orders: Orders) -> Bool {
  orders.size == @areas.size and orders.all(by_team => by_team.size == @teams.size)
}

// Whether a team can do all its walking and searching in what's left of its day.
pub fn Field.has_time(self, team: Size, orders: Orders) -> Bool {
  require team < @teams.size and @is_shape_of(orders)
  claim result == (@time_needed(team, orders, @areas.size) <= @teams[team].hours_left)

  var needed = 0
  for at, area in @areas {
    needed += @teams[team].walk_for(area, orders[at][team]) + orders[at][team]
  }

  needed <= @teams[team].hours_left
}
