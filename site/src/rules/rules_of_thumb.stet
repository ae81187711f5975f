// The ways that people split hours without a calculator, to compare the plan with.
import ./detection { Hours }
import ./plan { Plan }

pub table RuleOfThumb | label: Str {
  by_likelihood       | "In proportion to likelihood"
  evenly              | "The same for every area"
  by_size             | "In proportion to size"
  likeliest           | "Everyone to the likeliest area"
}

type Whole = Decimal(0)

// Returns the hours for each of the plan's areas.
pub fn RuleOfThumb.split(self, plan: Plan) -> List<Hours> {
  likelihoods = plan.assignments.map(assignment => assignment.likelihood.part)
  weights: List<Int> = match self {
    :by_likelihood => likelihoods
    :evenly => List.filled(likelihoods.size, 1)
    :by_size => plan.assignments.map(assignment => assignment.area.details.size.units)
    :likeliest => only_the_largest(likelihoods)
  }

  // It can only fail if there are no areas.
  shares = Whole.units(plan.available).split_by_weights(weights) else return []
  shares.map(share => Hours(share.units))
}

// The hours of searching that the split comes to. It's dealt out from Team 1 on, in the areas'
// order, and each arrival loses its first hours to the walk.
pub fn RuleOfThumb.searching(self, plan: Plan) -> List<Hours> {
  var teams = plan.field.teams, searching = List<Hours>()
  for at, by_team in plan.field.dealt(@split(plan)) {
    area = plan.field.areas[at]
    var total = 0
    for team, hours in by_team {
      if hours == 0 { continue }
      total += max(0, hours - teams[team].walk_to(area))
      teams[team].place = area.letter
    }

    searching.push(total)
  }

  searching
}

fn only_the_largest(numbers: [Int]) -> List<Int> {
  largest = numbers.find_where(number => number == numbers.max())
  List.filled_by(numbers.size, at => if at == largest { 1 } else { 0 })
}
