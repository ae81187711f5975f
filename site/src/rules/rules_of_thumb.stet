// The ways that people split hours without a calculator, to compare the plan with.
import ./detection { Hours }
import ./plan { Plan }

pub table RuleOfThumb | label: Str {
  by_likelihood       | "In proportion to likelihood"
  evenly              | "The same for every area"
  by_size             | "In proportion to size"
  likeliest           | "Everyone to the likeliest area"
}

type Whole = Decimal(0)

// Returns the hours for each of the plan's areas.
pub fn RuleOfThumb.split(self, plan: Plan) -> List<Hours> {
  likelihoods = plan.assignments.map(assignment => assignment.likelihood.part)
  weights: List<Int> = match self {
    :by_likelihood => likelihoods
    :evenly => List.filled(likelihoods.size, 1)
    :by_size => plan.assignments.map(assignment => assignment.area.details.size.units)
    :likeliest => only_the_largest(likelihoods)
  }

  // It can only fail if there are no areas.
  shares = Whole.units(plan.available).split_by_weights(weights) else return []
  shares.map(share => Hours(share.units))
}

fn only_the_largest(numbers: [Int]) -> List<Int> {
  largest = numbers.find_where(number => number == numbers.max())
  List.filled_by(numbers.size, at => if at == largest { 1 } else { 0 })
}
