// Divides an amount in proportion to weights, in whole pennies.
import ./money { Amount, Money }

// The part is less than a penny from the exact `amount * weight / whole`. All four are in pennies.
pub spec fn is_proportional(part: Int, amount: Int, weight: Int, whole: Int) -> Bool {
  if whole == 0 { part == 0 } else { (part - 1) * whole < amount * weight < (part + 1) * whole }
}

// The parts add up to the amount, and each is in proportion to its weight and no larger than it.
pub spec fn is_split(parts: [Amount], amount: Amount, weights: [Amount]) -> Bool {
  whole = weights.sum(weight => weight.units)
  parts.size == weights.size
    and parts.sum(part => part.units) == amount.units
    and every i in 0..parts.size {
      parts[i] <= weights[i]
        and is_proportional(parts[i].units, amount.units, weights[i].units, whole)
    }
}

// Gives the odd pennies to the largest remainders, and to the earlier of two that tie.
pub fn split(amount: Amount, weights: [Amount]) -> List<Amount> {
  require amount <= weights.sum()
  claim is_split(result, amount, weights)

  if amount == 0 { return List.filled(weights.size, 0) }
  parts = amount.split_by_weights(weights.map(weight => weight.units))
    else panic("the weights add up to at least the amount")
  parts.map(part => part)
}

// Splits one withdrawal after another among the same holders.
//
// If each were rounded by itself, the odd penny could fall on the same holder every time, and a
// long statement would move real money between them. So this remembers how far each holding has
// drifted above its exact value, and gives the odd pennies to those that are furthest above.
pub type Series { drifts: List<Int> }

// A drift is counted in billionths of a penny.
const penny = 1_000_000_000

pub fn Series.new(holder_count: Size) -> Series { Series { drifts: List.filled(holder_count, 0) } }

pub fn Series.split(edit self, amount: Amount, holdings: [Amount]) -> List<Amount> {
  require amount <= holdings.sum(), holdings.size == @drifts.size

  if amount == 0 { return List.filled(holdings.size, 0) }

  whole = holdings.sum().units
  var parts = List<Amount>(), rounded_down = List<Size>(), odd_pennies = amount.units
  for holder, holding in holdings {
    exact = i128(amount.units) * holding.units
    part = Int(exact / whole)
    remainder = exact - i128(part) * whole
    parts.push(Money.units(part))
    odd_pennies -= part
    if remainder > 0 { rounded_down.push(holder) }

    // An earlier drift shrinks along with the holding that it's part of.
    earlier = i128(@drifts[holder]) * (whole - amount.units)
    @drifts[holder] = Int((earlier + remainder * penny) / whole)
  }

  rounded_down.sort_by_int(holder => -@drifts[holder])
  for holder in rounded_down[..odd_pennies] {
    parts[holder] += 0.01
    @drifts[holder] -= penny
  }

  parts
}
