// What searching achieves. Each team hour finds the same share of whatever is still unfound, so
// each is worth less than the one before. It's all in whole numbers, which proofs can follow.
must not panic

pub const certain = 1_000_000_000
pub const max_weight = 1_000_000_000
pub const max_hours = 320

// The chance that one team hour spots a walker who is in the area, in billionths.
pub type Rate = Int where 0 < it < certain

// How strongly the evidence points to a place. Its likelihood is its share of all the weights.
pub type Weight = Int where 1 <= it <= max_weight

pub type Hours = Int where 0 <= it <= max_hours

// This is Koopman's formula for a random search. `coverage` is the ground that's swept in an hour,
// as a multiple of the area's size.
pub fn rate_for(coverage: F64) -> Rate {
  chance = -(-coverage).expm1()
  (chance * F64(certain)).round().to_int_clamped(1, certain - 1)
}

// Rounding down means that some weight is always left.
pub fn found_in_an_hour(weight: Weight, rate: Rate) -> Int {
  claim 0 <= result < weight
  claim result * certain <= weight * rate < (result + 1) * certain

  weight * rate / certain
}

pub spec fn unfound(weight: Weight, rate: Rate, hours: Int) -> Weight {
  decreases hours
  claim result <= weight
  claim if hours > 0 and weight * rate >= certain { result < weight }

  if hours <= 0 { return weight }
  before = unfound(weight, rate, hours - 1)
  before - before * rate / certain
}

// The weight that an area keeps after a search that finds nothing.
pub fn weight_after(weight: Weight, rate: Rate, hours: Hours) -> Weight {
  claim result == unfound(weight, rate, hours)

  var left = weight
  for hour in 0..hours {
    invariant left == unfound(weight, rate, hour)

    left -= found_in_an_hour(left, rate)
  }

  left
}

// `found[h]` is the weight that h team hours in one area would find.
pub type Curve { pub readonly found: List<Int> }
  claim @found.size >= 1 and @found[0] == 0
  claim every total in @found { 0 <= total < max_weight }
  // More hours never do harm, and no hour adds more than the one before it.
  claim every hour in 1..@found.size { @found[hour - 1] <= @found[hour] }
  claim every hour in 2..@found.size {
    @found[hour] - @found[hour - 1] <= @found[hour - 1] - @found[hour - 2]
  }

pub fn Curve.new(weight: Weight, rate: Rate, hours: u16) -> Curve {
  claim result.found.size == hours + 1
  claim every hour in 0..=hours { result.found[hour] == weight - unfound(weight, rate, hour) }

  var found: List<Int> = [0], left = weight
  for _ in 0..hours {
    left -= found_in_an_hour(left, rate)
    found.push(weight - left)
  }

  Curve { found }
}

// What one hour adds to those before it. The first hour is 1.
pub fn Curve.gain(self, hour: Int) -> Int {
  require 1 <= hour < @found.size

  @found[hour] - @found[hour - 1]
}
