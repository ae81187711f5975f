// Where the walker may be, given the first estimates and the searches that found nothing.
//
// This is Bayes' rule without the division. A search shrinks only its own area's weight, and each
// likelihood is a weight's share of the total. So the others rise by themselves.
must not panic

import json { Json }
import ./area { Area, Estimate, Letter, Walk, max_areas }
import ./chance { Chance, is_at_most, is_uncertain }
import ./detection { Hours, Rate, Weight, max_weight, unfound }

const weight_per_point = max_weight / 100

pub const last_day = 99

pub type Day = Int where 1 <= it <= last_day

// A search keeps the rate that it had, so that tomorrow's fog doesn't spoil today's work.
// `uses_fixed_hours` is whether it counts against the hours that were last fixed for its area.
// `by_team` has each team's part of the hours, from Team 1 on. It's empty if that isn't known.
// `walk` is what its area's was that day, whether or not any team had to walk it.
// `is_before_fixing` is whether the leader fixed any area's hours later that day.
pub data Search {
  letter: Letter,
  day: Day,
  hours: Hours,
  rate: Rate,
  uses_fixed_hours: Bool = false,
  by_team: List<Hours> = [],
  walk: Walk = 0,
  is_before_fixing: Bool = false,
} where hours >= 1 and (by_team.is_empty() or by_team.sum() == hours)

// This keeps the longest log within the browser's storage.
pub Search is Json { omits_defaults = true }

// Teams are counted from 0, so this is Team 1's hours if `team` is 0.
pub fn Search.hours_by(self, team: Int) -> Hours {
  if 0 <= team < @by_team.size { @by_team[team] } else { 0 }
}

// There's a weight for each area, in order, and one for everywhere else.
pub data Beliefs { weights: List<Weight>, outside: Weight } where weights.size <= max_areas

pub fn Beliefs.new(areas: [Area], outside: Estimate, searches: [Search]) -> Beliefs {
  proved require areas.size <= max_areas
  claim result.weights.size == areas.size and result.outside == outside * weight_per_point

  // An area starts with its first estimate, on the outside's scale, and searches only take from
  // that.
  claim every at, area in areas {
    spec first = area.details.estimate * weight_per_point
    result.weights[at] <= first
      and if searches.all(search => search.letter != area.letter) { result.weights[at] == first }
  }

  Beliefs {
    weights: areas.map(area => weight_of(area, searches)),
    outside: outside * weight_per_point,
  }
}

spec fn weight_left(area: Area, searches: [Search]) -> Weight {
  claim result <= area.details.estimate * weight_per_point
  claim if searches.all(search => search.letter != area.letter) {
    result == area.details.estimate * weight_per_point
  }

  last = searches.last() else return area.details.estimate * weight_per_point
  before = weight_left(area, searches[..searches.size - 1])
  if last.letter == area.letter { unfound(before, last.rate, last.hours) } else { before }
}

fn weight_of(area: Area, searches: [Search]) -> Weight {
  claim result == weight_left(area, searches)

  var weight: Weight = area.details.estimate * weight_per_point
  for search in searches {
    if search.letter == area.letter {
      weight = detection.weight_after(weight, search.rate, search.hours)
    }
  }

  weight
}

pub fn Beliefs.total(self) -> Int { @weights.sum() + @outside }

pub fn Beliefs.in_area(self, at: Size) -> Chance {
  proved require at < @weights.size
  claim is_uncertain(result)
  claim result.part == @weights[at] and result.whole == @weights.sum() + @outside

  Chance { part: @weights[at], whole: @total() }
}

pub fn Beliefs.outside_all(self) -> Chance {
  claim result.part > 0
  claim result.part + @weights.sum() == result.whole

  Chance { part: @outside, whole: @total() }
}

// What an unsuccessful search of one area may do to the likelihoods.
pub spec fn is_fair_revision(before: Beliefs, after: Beliefs, searched: Size) -> Bool {
  searched < before.weights.size
    and after.weights.size == before.weights.size
    and is_at_most(after.in_area(searched), before.in_area(searched))
    and after.in_area(searched).part > 0
    and is_at_most(before.outside_all(), after.outside_all())
    and every at in 0..before.weights.size {
      at == searched or is_at_most(before.in_area(at), after.in_area(at))
    }
}

proof fn shrinking_is_fair(before: Beliefs, after: Beliefs, searched: Size) {
  require searched < before.weights.size and searched < after.weights.size
  require after.weights[searched] <= before.weights[searched] and after.outside == before.outside
  require after.weights == before.weights.with_item_at(searched, after.weights[searched])
  claim is_fair_revision(before, after, searched)
}

// The last search changed only its own area's weight, and left it what that search would miss.
pub proof fn last_search(areas: [Area], outside: Estimate, searches: [Search], searched: Size) {
  require searched < areas.size <= max_areas and searches.size > 0

  spec search = searches[searches.size - 1]

  require every at, area in areas { (area.letter == search.letter) == (at == searched) }

  spec before = Beliefs(areas, outside, searches[..searches.size - 1])
  spec after = Beliefs(areas, outside, searches)
  spec left = unfound(before.weights[searched], search.rate, search.hours)
  claim after.weights == before.weights.with_item_at(searched, left)
  claim is_fair_revision(before, after, searched)

  shrinking_is_fair(before, after, searched)
}

// Nothing but its first estimate, and each search's area, hours and rate, bears on a weight.
pub proof fn same_evidence(a: Area, b: Area, searches: [Search], others: [Search]) {
  require a.letter == b.letter and a.details.estimate == b.details.estimate
  require others.size == searches.size and every at, search in searches {
    others[at].letter == search.letter
      and others[at].hours == search.hours
      and others[at].rate == search.rate
  }

  decreases searches.size
  claim weight_left(a, searches) == weight_left(b, others)

  if searches.size > 0 {
    same_evidence(a, b, searches[..searches.size - 1], others[..others.size - 1])
  }
}
