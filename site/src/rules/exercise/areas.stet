// Adding, changing and removing areas, and the first estimates.
part of exercise

pub fn Exercise.set_outside(edit self, estimate: Estimate) {
  claim identical(self, Exercise { ..old self, outside: estimate })

  @outside = estimate
}

pub fn Exercise.set_estimate(edit self, letter: Letter, estimate: Estimate) {
  claim identical(self, Exercise { ..old self, areas: @areas })
  claim @areas == (old @areas).map(area => if area.letter == letter {
    Area { ..area, details: Details { ..area.details, estimate } }
  } else {
    area
  })

  if @position(letter) is some(at) { @areas[at].details.estimate = estimate }
}

pub fn Exercise.add_area(edit self, take details: Details) {
  claim succeeds == (old @areas.size < max_areas)
  claim identical(self, if fails { old self } else { Exercise { ..old self, areas: @areas } })
  claim if succeeds {
    @areas.size == old @areas.size + 1
      and @areas.starts_with(old @areas)
      and @areas[@areas.size - 1].details == old details
  }

  if @areas.size == max_areas { fail Refusal.too_many_areas }
  letter = Letter.all.first_where(free => @position(free) is none)
    else panic("there's a letter for each area")
  @areas.push(Area { letter, details })
}

// Adds an area on ground that was outside until now. The outside can never be ruled out, so it has
// to keep something.
pub fn Exercise.take_area(edit self, take details: Details) {
  claim succeeds == (old @areas.size < max_areas and old details.estimate < old @outside)
  claim if fails { identical(self, old self) }
  claim if succeeds {
    identical(self, Exercise { ..old self, areas: @areas, outside: @outside })
      and @outside == old @outside - old details.estimate
      and @areas.size == old @areas.size + 1
      and @areas.starts_with(old @areas)
      and @areas[@areas.size - 1].details == old details
  }

  outside = Estimate.of(@outside - details.estimate) else fail Refusal.outside_too_low
  @add_area(details)
  @set_outside(outside)
}

pub fn Exercise.change_area(edit self, letter: Letter, take details: Details) {
  claim succeeds
    == (old @position(letter) is some(at)
      and (old @areas[at].details.walk == old details.walk or not old @was_searched_today(letter)))
  claim identical(self, if fails { old self } else { Exercise { ..old self, areas: @areas } })
  claim if succeeds {
    @areas == (old @areas).map(area => if area.letter == letter {
      Area { ..area, details: old details }
    } else {
      area
    })
  }

  // A new size, speed, width or walk counts only for later searches.
  claim if old @position(letter) is some(at)
      and old @areas[at].details.estimate == old details.estimate {
    @beliefs() == old @beliefs()
  }

  at = @position(letter) else fail Refusal.no_such_area
  if details.walk != @areas[at].details.walk and @was_searched_today(letter) {
    fail Refusal.searched_today
  }

  @areas[at].details = details
}

// An area that was searched has to stay, or the hours that were spent on it would come back.
pub fn Exercise.remove_area(edit self, letter: Letter) {
  claim succeeds == (old @position(letter) is not none and not old @was_searched(letter))
  claim identical(self, if fails { old self } else { Exercise { ..old self, areas: @areas } })
  claim if succeeds and old @position(letter) is some(at) { @areas == (old @areas).without(at) }

  at = @position(letter) else fail Refusal.no_such_area
  if @was_searched(letter) { fail Refusal.area_was_searched }
  _ = @areas.remove(at)
}

// The outside's first estimate if this area were returned to it. It's none if that would pass 100.
pub fn Exercise.outside_with(self, area: Area) -> Estimate? {
  Estimate.of(@outside + area.details.estimate)
}

// Removes an area, and counts its ground as outside again.
pub fn Exercise.return_area(edit self, letter: Letter) {
  claim succeeds
    == (old @position(letter) is some(at)
      and not old @was_searched(letter)
      and old @outside + old @areas[at].details.estimate <= 100)
  claim if fails { identical(self, old self) }
  claim if succeeds and old @position(letter) is some(at) {
    identical(self, Exercise { ..old self, areas: @areas, outside: @outside })
      and @outside == old @outside + old @areas[at].details.estimate
      and @areas == (old @areas).without(at)
  }

  at = @position(letter) else fail Refusal.no_such_area
  outside = @outside_with(@areas[at]) else fail Refusal.outside_too_high
  @remove_area(letter)
  @set_outside(outside)
}
