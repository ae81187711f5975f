// Hands out whole team hours, one at a time, to wherever the next one adds the most.
must not panic

import ./detection { Curve, Hours }
import ./log_gains { LogGains }

// An area's bid for hours. If the leader has fixed its hours, it gets those and doesn't compete.
pub data Bid { curve: Curve, log_gains: LogGains = LogGains {}, fixed: Hours? = none }

pub spec fn all_reach(bids: [Bid], hours: Int) -> Bool {
  every bid in bids { hours < bid.curve.found.size }
}

// Returns the hours for each bid, in order.
pub fn allocate(bids: [Bid], available: Hours) -> List<Hours> {
  proved require all_reach(bids, available)
  claim result.size == bids.size
  claim result.sum() <= available
  claim if bids.any(bid => bid.fixed is none) { result.sum() == available }
  claim if bids.sum(bid => bid.fixed else 0) <= available {
    every at, bid in bids { bid.fixed is none or bid.fixed == result[at] }
  }

  claim is_balanced(bids, result)

  var hours = grant_fixed(bids, available)
  for given in hours.sum()..available {
    invariant hours.size == bids.size and hours.sum() == given

    // Curves only flatten, so each hour that's given adds at least as much as any that's left.
    invariant is_balanced(bids, hours)

    best = best_for_next_hour(bids, hours) else break
    hours[best] += 1
  }

  hours
}

// If too many hours are fixed, the earlier areas are served first.
fn grant_fixed(bids: [Bid], available: Hours) -> List<Hours> {
  claim result.size == bids.size and result.sum() <= available
  claim every at, bid in bids { result[at] <= (bid.fixed else 0) }
  claim if bids.sum(bid => bid.fixed else 0) <= available {
    every at, bid in bids { result[at] == (bid.fixed else 0) }
  }

  var hours = List<Hours>(), left = available
  for done, bid in bids {
    invariant left == max(0, available - bids[..done].sum(other => other.fixed else 0))
    invariant if bids[..done].sum(other => other.fixed else 0) <= available {
      every at in 0..done { hours[at] == (bids[at].fixed else 0) }
    }

    granted = min(bid.fixed else 0, left)
    hours.push(granted)
    left -= granted
  }

  hours
}

// A tie is settled by the logarithms, and then goes to the earlier area. It's none if every area's
// hours are fixed.
fn best_for_next_hour(bids: [Bid], hours: [Hours]) -> Size? {
  proved require hours.size == bids.size
  proved require every at, bid in bids { hours[at] + 1 < bid.curve.found.size }
  claim (result is none) == bids.all(bid => bid.fixed is not none)
  claim if result is some(best) {
    best < bids.size and bids[best].fixed is none and every at, bid in bids {
      bid.fixed is not none or gain(bid, hours[at] + 1) <= gain(bids[best], hours[best] + 1)
    }
  }

  var best: Size? = none, most = -1, most_log = 0.0
  for at, bid in bids {
    invariant match best {
      none => most == -1
      some(lead) =>
        lead < at and bids[lead].fixed is none and most == gain(bids[lead], hours[lead] + 1)
    }

    // No area so far would gain more than the lead.
    invariant every seen in 0..at {
      bids[seen].fixed is not none or gain(bids[seen], hours[seen] + 1) <= most
    }

    (next, next_log) = (bid.curve.gain(hours[at] + 1), bid.log_gains.of_hour(hours[at] + 1))
    is_better = next > most or (next == most and next_log > most_log)
    if bid.fixed is none and is_better { (best, most, most_log) = (at, next, next_log) }
  }

  best
}

// What an hour adds, which is nothing past the curve's end.
pub spec fn gain(bid: Bid, hour: Int) -> Int {
  if 1 <= hour < bid.curve.found.size {
    bid.curve.found[hour] - bid.curve.found[hour - 1]
  } else {
    0
  }
}

// Moving one hour from one area to another wouldn't help.
pub spec fn is_balanced(bids: [Bid], hours: [Hours]) -> Bool {
  hours.size == bids.size and every from in 0..bids.size {
    every to in 0..bids.size {
      if bids[from].fixed is none and bids[to].fixed is none and hours[from] > 0 {
        gain(bids[to], hours[to] + 1) <= gain(bids[from], hours[from])
      }
    }
  }
}
