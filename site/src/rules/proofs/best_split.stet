// The proof that handing out hours one at a time is the best that can be done. Nothing here runs.
//
// Put a price on an hour: the most that one more would add anywhere. Every hour in the plan adds at
// least that, and every other hour at most that, so no exchange of hours can come out ahead.
import ../allocation { Bid, all_reach, allocate, gain, is_balanced }
import ../detection { Hours }

// The weight that's found in the first `count` areas, if each is searched for its hours.
pub spec fn total_found(bids: [Bid], hours: [Hours], count: Int) -> Int {
  require hours.size == bids.size and 0 <= count <= bids.size
  require every at, bid in bids { hours[at] < bid.curve.found.size }
  decreases count

  if count == 0 { return 0 }
  total_found(bids, hours, count - 1) + bids[count - 1].curve.found[hours[count - 1]]
}

pub proof fn no_split_is_better(bids: [Bid], available: Hours, other: [Hours]) {
  require all_reach(bids, available)
  require other.size == bids.size and other.sum() <= available

  spec plan = allocate(bids, available)

  require every at, bid in bids { bid.fixed is none or other[at] == plan[at] }

  claim total_found(bids, other, bids.size) <= total_found(bids, plan, bids.size)

  price = hour_price(bids, plan, bids.size)
  prove every at, bid in bids {
    bid.curve.found[other[at]] - bid.curve.found[plan[at]] <= price * (other[at] - plan[at])
  } by {
    if bid.fixed is none { no_area_beats_price(bid, plan[at], other[at], price) }
  }

  add_up_areas(bids, plan, other, price, bids.size)
}

spec fn hour_price(bids: [Bid], plan: [Hours], count: Int) -> Int {
  require plan.size == bids.size and 0 <= count <= bids.size
  decreases count
  claim result >= 0
  claim every at in 0..count {
    bids[at].fixed is not none or gain(bids[at], plan[at] + 1) <= result
  }

  claim result == 0 or any at in 0..count {
    bids[at].fixed is none and gain(bids[at], plan[at] + 1) == result
  }

  if count == 0 { return 0 }
  last = count - 1
  next = if bids[last].fixed is none { gain(bids[last], plan[last] + 1) } else { 0 }
  max(next, hour_price(bids, plan, last))
}

proof fn gains_shrink(bid: Bid, earlier: Int, later: Int) {
  require 1 <= earlier <= later < bid.curve.found.size
  decreases later
  claim gain(bid, later) <= gain(bid, earlier)

  if earlier < later { gains_shrink(bid, earlier, later - 1) }
}

proof fn no_area_beats_price(bid: Bid, planned: Int, other: Int, price: Int) {
  require 0 <= planned < bid.curve.found.size and 0 <= other < bid.curve.found.size
  require gain(bid, planned + 1) <= price and (planned == 0 or price <= gain(bid, planned))
  decreases (other - planned).abs()
  claim bid.curve.found[other] - bid.curve.found[planned] <= price * (other - planned)

  if other > planned {
    gains_shrink(bid, planned + 1, other)
    no_area_beats_price(bid, planned, other - 1, price)
  } else if other < planned {
    gains_shrink(bid, other + 1, planned)
    no_area_beats_price(bid, planned, other + 1, price)
  }
}

proof fn add_up_areas(bids: [Bid], plan: [Hours], other: [Hours], price: Int, count: Int) {
  require plan.size == bids.size and other.size == bids.size and 0 <= count <= bids.size
  require every at, bid in bids {
    plan[at] < bid.curve.found.size
      and other[at] < bid.curve.found.size
      and bid.curve.found[other[at]] - bid.curve.found[plan[at]] <= price * (other[at] - plan[at])
  }

  decreases count
  claim total_found(bids, other, count) - total_found(bids, plan, count)
    <= price * (other[..count].sum() - plan[..count].sum())

  if count > 0 { add_up_areas(bids, plan, other, price, count - 1) }
}
