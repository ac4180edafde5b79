// Divides an amount in proportion to weights, in whole pennies.
import sorted
import ./money { Amount, Money }
import ./statement { Destination }

// The part is less than a penny from the exact `amount * weight / whole`. All four are in pennies.
pub spec fn is_proportional(part: Int, amount: Int, weight: Int, whole: Int) -> Bool {
  if whole == 0 { part == 0 } else { (part - 1) * whole < amount * weight < (part + 1) * whole }
}

// The same, to within two pennies.
pub spec fn is_nearly_proportional(part: Int, amount: Int, weight: Int, whole: Int) -> Bool {
  if whole == 0 { part == 0 } else { (part - 2) * whole < amount * weight < (part + 2) * whole }
}

// A split by the parts of an earlier split has both of their errors, and no more.
pub proof fn errors_add(
  part: Int,
  amount: Int,
  first_part: Int,
  first: Int,
  weight: Int,
  whole: Int,
) {
  require 0 <= amount <= first <= whole
  require is_proportional(first_part, first, weight, whole),
    is_proportional(part, amount, first_part, first)
  claim is_nearly_proportional(part, amount, weight, whole)
}

// The parts add up to the amount, and each is in proportion to its weight and no larger than it.
pub spec fn is_split(parts: [Amount], amount: Amount, weights: [Amount]) -> Bool {
  whole = weights.sum(weight => weight.units)
  parts.size == weights.size
    and parts.sum(part => part.units) == amount.units
    and every i in 0..parts.size {
      parts[i] <= weights[i]
        and is_proportional(parts[i].units, amount.units, weights[i].units, whole)
    }
}

// The amount may be more than the weights, as an asset's worth may be more than its stakes. The odd
// pennies go to the largest remainders, and to the earlier of two that tie.
pub fn split_any_amount(amount: Amount, weights: [Amount]) -> List<Amount> {
  require weights.sum() > 0
  claim result.size == weights.size and result.sum() == amount
  claim every i, part in result {
    is_proportional(part.units, amount.units, weights[i].units, weights.sum().units)
  }

  claim if amount == weights.sum() { result == weights }

  parts = amount.split_by_weights(weights.map(weight => weight.units))
    else panic("there's a weight above 0")
  parts.map(part => part)
}

// The amount comes out of the weights, as a repayment comes off the clients' losses. So no part is
// more than its weight, and the weights may all be 0 if the amount is.
pub fn split_within_weights(amount: Amount, weights: [Amount]) -> List<Amount> {
  require amount <= weights.sum()
  claim is_split(result, amount, weights)

  if amount == 0 { return List.filled(weights.size, 0) }
  split_any_amount(amount, weights)
}

// Splits one withdrawal after another among the same holders.
//
// If each were rounded by itself, the odd penny could fall on the same holder every time, and a
// long statement would move real money between them. So this remembers how far each holder's money
// has drifted above its exact value, and rounds in the way that corrects it. The account's drifts
// alone aren't enough: two holders who take turns there can always get the same two destinations.
pub type Series { in_account: List<Drift>, gone_to: Map<Destination, List<Drift>> = Map() }

// A drift is counted in billionths of a penny.
type Drift = Int

const penny = 1_000_000_000

// A destination's drift counts for no more than this, so that the account's never grows to match
// one that couldn't be avoided.
const most_pull = 2 * penny

pub fn Series.new(holder_count: Size) -> Series {
  Series { in_account: List.filled(holder_count, 0) }
}

pub fn Series.split(
  edit self,
  amount: Amount,
  holdings: [Amount],
  to: Destination,
) -> List<Amount> {
  require holdings.size == @in_account.size
  claim is_split(result, amount, holdings)

  @split_among(amount, holdings, to, at => at)
}

// The same, for money that only some of the holders have a part in. `holder_at` says whose each
// holding is, and a tie goes to the earlier holding.
pub fn Series.split_among(
  edit self,
  amount: Amount,
  holdings: [Amount],
  to: Destination,
  holder_at: fn(Size) -> Size,
) -> List<Amount> {
  require amount <= holdings.sum()
  claim is_split(result, amount, holdings)

  if amount == 0 { return List.filled(holdings.size, 0) }

  edit gone = @gone_to.get_or_insert_by(to, () => List.filled(@in_account.size, 0))
  whole = holdings.sum().units
  var parts = List<Amount>(), inexact = List<Size>(), odd_pennies = amount.units
  for at, holding in holdings {
    invariant parts.size == at
    invariant odd_pennies == amount.units - parts.sum(part => part.units)
    invariant every i in 0..at {
      parts[i] <= holdings[i]
        and is_proportional(parts[i].units, amount.units, holdings[i].units, whole)
    }

    invariant every i in inexact {
      i < at
        and parts[i] < holdings[i]
        and is_proportional(parts[i].units + 1, amount.units, holdings[i].units, whole)
    }

    invariant inexact.all_distinct(i => i)

    Division { quotient: part, remainder } = divide(amount.units, holding.units, whole)
    parts.push(Money.units(part))
    odd_pennies -= part
    if remainder > 0 { inexact.push(at) }

    // The withdrawal carries off its share of the earlier drift, and rounding down leaves some.
    holder = holder_at(at)
    carried = Int((i128(@in_account[holder]) * amount.units - i128(remainder) * penny) / whole)
    @in_account[holder] -= carried
    gone[holder] += carried
  }

  // The odd pennies go to those who have too much in the account, or too little at the destination.
  ranks = inexact.map(at => {
    holder = holder_at(at)
    gone[holder].clamp(-most_pull, most_pull) - @in_account[holder]
  })

  chosen = lowest(odd_pennies, inexact, ranks)
  round_up(edit parts, chosen)
  for at in chosen {
    @in_account[holder_at(at)] -= penny
    gone[holder_at(at)] += penny
  }

  parts
}

// Returns the `count` candidates whose ranks are lowest, with a tie going to the earlier. Finding
// the cutoff is quicker than sorting them all.
fn lowest(count: Int, candidates: [Size], ranks: [Int]) -> List<Size> {
  proved require candidates.all_distinct(i => i)
  claim result.size == count and result.all_distinct(i => i)
  claim every i in result { candidates.has(i) }

  if count == 0 { return [] }

  var by_rank = copy ranks
  sorted.select_nth(edit by_rank, count - 1, (a, b) => a < b)
  cutoff = by_rank[count - 1]

  var chosen = List<Size>(), ties = by_rank[..count].count(rank => rank == cutoff)
  for at, candidate in candidates {
    invariant chosen.all_distinct(i => i) and every i in chosen { candidates[..at].has(i) }

    if ranks[at] < cutoff or (ranks[at] == cutoff and ties > 0) { chosen.push(candidate) }
    if ranks[at] == cutoff { ties -= 1 }
  }

  if chosen.size != count {
    panic("just that many are ahead of the cutoff, or tie for it")
  }

  chosen
}

type Division { quotient: Int, remainder: Int }

// Works out `amount * weight / whole`.
fn divide(amount: Int, weight: Int, whole: Int) -> Division {
  require 0 < amount <= whole, weight >= 0
  claim 0 <= result.quotient <= weight and is_proportional(result.quotient, amount, weight, whole)
  claim if result.remainder > 0 {
    result.quotient < weight and is_proportional(result.quotient + 1, amount, weight, whole)
  }

  exact = i128(amount) * weight
  quotient = exact / whole
  Division { quotient: Int(quotient), remainder: Int(exact - quotient * whole) }
}

fn round_up(edit parts: List<Amount>, chosen: [Size]) {
  proved require chosen.all_distinct(i => i)
  claim parts.size == old parts.size
  claim parts.sum(part => part.units) == (old parts).sum(part => part.units) + chosen.size
  claim every i in 0..parts.size { parts[i].units == (old parts)[i].units + Int(chosen.has(i)) }

  for holder in chosen { parts[holder] += 0.01 }
}
