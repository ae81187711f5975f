// A chance, kept as an exact fraction, and the way that it's written for people.
must not panic

// This leaves room to scale a chance to tenths of a percent without overflow.
pub const max_whole = 1_000_000_000_000

pub data Chance { part: Int, whole: Int } where 0 <= part <= whole and 1 <= whole <= max_whole

pub spec fn is_at_most(a: Chance, b: Chance) -> Bool { a.part * b.whole <= b.part * a.whole }
pub spec fn is_uncertain(chance: Chance) -> Bool { 0 < chance.part < chance.whole }

// From 0 to 1, for drawing.
pub fn Chance.fraction(self) -> F64 { F64(@part) / F64(@whole) }

// Rounds to the nearest tenth of a percent, with a half going up.
fn Chance.tenths(self) -> Int {
  claim 0 <= result <= 1000
  claim -@whole < 2 * (result * @whole - 1000 * @part) <= @whole

  (2000 * @part + @whole) / (2 * @whole)
}

type Reading = near_zero | rounded(tenths: Int) | near_certain

// Rounding alone would show a well searched area as 0.0%, which reads as "certainly empty".
fn Chance.reading(self) -> Reading {
  claim (result == :rounded(0)) == (@part == 0)
  claim (result == :rounded(1000)) == (@part == @whole)

  match @tenths() {
    0 if @part > 0 => :near_zero
    1000 if @part < @whole => :near_certain
    tenths => :rounded(tenths)
  }
}

// Where a reading stands among the others, in twentieths of a percent.
spec fn rank(reading: Reading) -> Int {
  match reading {
    :near_zero => 1
    :rounded(tenths) => 2 * tenths
    :near_certain => 1999
  }
}

// Rounding never makes a fall look like a rise.
pub proof fn rounding_keeps_order(low: Chance, high: Chance) {
  require is_at_most(low, high)
  claim rank(low.reading()) <= rank(high.reading())

  // The least that rounds to the low reading is below the most that rounds to the high one.
  spec (down, up) = (2 * low.tenths() - 1, 2 * high.tenths() + 1)
  prove down * (low.whole * high.whole) < up * (low.whole * high.whole)
}

pub fn Chance.percent(self) -> Text {
  claim (result == "0.0%") == (@part == 0)
  claim (result == "100.0%") == (@part == @whole)
  claim (result == "<0.1%") == (0 < 2000 * @part < @whole)
  claim (result == ">99.9%") == (0 < 2000 * (@whole - @part) <= @whole)

  match @reading() {
    :near_zero => "<0.1%"
    :near_certain => ">99.9%"
    :rounded(tenths) => "{tenths / 10}.{tenths % 10}%"
  }
}
