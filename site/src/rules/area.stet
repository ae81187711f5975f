// A search area, as the leader describes it.
import unicode
import ./detection { Hours, Rate }

// An area keeps its letter, and so its color, for as long as it exists.
pub type Letter = a | b | c | d | e | f | g | h | i | j | k | l

pub const max_areas = 12

pub fn Letter.capital(self) -> Text { @name.upper_ascii() }

pub type Hundredths = Decimal(2)

pub type Name = Text
  where not unicode.trim(it).is_empty() and it.char_count() <= 40,
    "Give a name of up to 40 characters."

pub type SquareKm = Hundredths where 0.01 <= it <= 500, "Give a size from 0.01 to 500 km²."
pub type KmPerHour = Hundredths where 0.1 <= it <= 10, "Give a speed from 0.1 to 10 km/h."
pub type Meters = Int where 1 <= it <= 500, "Give a whole number from 1 to 500."

// A first estimate of where the walker is. It can't be 0, since no search could ever revise that.
pub type Estimate = Int where 1 <= it <= 100, "Give a whole number from 1 to 100."

// The hours that it takes to get to an area, from base or from any other.
pub type Walk = Int where 0 <= it <= 8, "Give a whole number from 0 to 8."

pub const max_team_size = 12

pub type TeamSize = Int where 1 <= it <= max_team_size

pub data Details {
  name: Name,
  size: SquareKm,
  estimate: Estimate,
  speed: KmPerHour,
  width: Meters,
  walk: Walk = 0,
}

// `fixed_hours` is what the leader set, before any of them were spent.
pub data Area { key letter: Letter, details: Details, fixed_hours: Hours? = none }

// How a dialog knows its area again, after another tab's changes. A letter alone won't do, since it
// passes to a later area. So one that has been renamed counts as another.
pub data Identity { letter: Letter, name: Name }

pub fn Area.identity(self) -> Identity { Identity { letter: @letter, name: @details.name } }

// The square kilometers that a team sweeps in an hour, walking side by side.
pub fn Details.swept(self, searchers: TeamSize) -> F64 {
  F64(searchers) * F64(@speed) * F64(@width) / 1000.0
}

pub fn Details.rate(self, searchers: TeamSize) -> Rate {
  detection.rate_for(@swept(searchers) / F64(@size))
}

test "four searchers 50 m apart at 2 km/h sweep a fifth of 2 km² in an hour" {
  forest = Details { name: "Forest", size: 2, estimate: 30, speed: 2, width: 50 }
  expect forest.swept(4).is_near(0.4, 1e-12)
  expect forest.rate(4) == 181_269_247  // 1 − e^−0.2
}
