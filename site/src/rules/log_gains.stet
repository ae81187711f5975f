// Tells apart hours whose gains are the same in whole weights, as they all are once small areas
// have been well searched. It only settles ties, so no proof depends on it.
import ./area { Area }
import ./beliefs { Search }
import ./detection { Rate, certain }

// The logarithm of what an area's next hour would find, and how that changes with each one after.
pub data LogGains { first: F64 = 0.0, per_hour: F64 = 0.0 }

pub fn LogGains.new(area: Area, rate: Rate, searches: [Search]) -> LogGains {
  var gains = LogGains {
    first: log_of(area.details.estimate, 100) + log_of(rate, certain),
    per_hour: log_of_missing(rate),
  }

  for search in searches {
    if search.letter == area.letter { gains.count_in(search) }
  }

  gains
}

pub fn LogGains.count_in(edit self, search: Search) {
  @first += F64(search.hours) * log_of_missing(search.rate)
}

// The first hour is 1.
pub fn LogGains.of_hour(self, hour: Int) -> F64 { @first + (F64(hour) - 1.0) * @per_hour }

fn log_of_missing(rate: Rate) -> F64 { log_of(certain - rate, certain) }

// It's in whole billionths, so that sums are exact, and areas that really tie still do.
fn log_of(part: Int, whole: Int) -> F64 { (1e9 * (F64(part) / F64(whole)).ln()).round() }
