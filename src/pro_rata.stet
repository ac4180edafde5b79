// Divides an amount in proportion to weights, in whole pennies.
import ./money { Amount }

// The part is less than a penny from the exact `amount * weight / whole`. All four are in pennies.
pub spec fn is_proportional(part: Int, amount: Int, weight: Int, whole: Int) -> Bool {
  if whole == 0 { part == 0 } else { (part - 1) * whole < amount * weight < (part + 1) * whole }
}

// The parts add up to the amount, and each is in proportion to its weight and no larger than it.
pub spec fn is_split(parts: [Amount], amount: Amount, weights: [Amount]) -> Bool {
  whole = weights.sum(weight => weight.units)
  parts.size == weights.size
    and parts.sum(part => part.units) == amount.units
    and every i in 0..parts.size {
      parts[i] <= weights[i]
        and is_proportional(parts[i].units, amount.units, weights[i].units, whole)
    }
}

// Gives the odd pennies to the largest remainders, and to the earlier of two that tie.
pub fn split(amount: Amount, weights: [Amount]) -> List<Amount> {
  require amount <= weights.sum()
  claim is_split(result, amount, weights)

  if amount == 0 { return List.filled(weights.size, 0) }
  parts = amount.split_by_weights(weights.map(weight => weight.units))
    else panic("the weights add up to at least the amount")
  parts.map(part => part)
}
