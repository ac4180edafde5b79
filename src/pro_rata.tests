expect split_within_weights(1, [5, 5, 5]) == [0.34, 0.33, 0.33]
expect split_within_weights(0.10, [1, 0, 2]) == [0.03, 0, 0.07]
expect split_within_weights(3, [1, 2]) == [1, 2]
expect split_within_weights(0, [0, 0]) == [0, 0]
expect split_within_weights(0, []).is_empty()

test "equal holders take turns with the odd penny" {
  var series = Series.new(3)
  expect series.split(1, [5, 5, 5], :spent) == [0.34, 0.33, 0.33]
  expect series.split(1, [4.66, 4.67, 4.67], :spent) == [0.33, 0.34, 0.33]
  expect series.split(1, [4.33, 4.33, 4.34], :spent) == [0.33, 0.33, 0.34]
}

test "they take turns at each destination" {
  var series = Series.new(2)
  expect series.split(0.01, [5, 5], :spent) == [0.01, 0]
  expect series.split(0.01, [4.99, 5], :asset(0)) == [0, 0.01]
  expect series.split(0.01, [4.99, 4.99], :spent) == [0, 0.01]
  expect series.split(0.01, [4.99, 4.98], :asset(0)) == [0.01, 0]
}

test "a drift goes where the money goes, and is corrected there" {
  var series = Series.new(2)
  expect series.split(0.01, [5, 5], :spent) == [0.01, 0]
  expect series.split(9.99, [4.99, 5], :asset(0)) == [4.99, 5]

  // After new deposits, the first holder is half a penny short in the asset, and not in the
  // account.
  expect series.split(0.01, [5, 5], :asset(0)) == [0.01, 0]
}

test "a split among some holders is the one in which the others hold nothing" (
  rounds: List<([u8; 4], u16, Bool)>,
) {
  var among_all = Series.new(4), among_some = Series.new(4)
  for (drawn, pennies, is_purchase) in rounds {
    to: Destination = if is_purchase { :asset(0) } else { :spent }
    holdings: List<Amount> = drawn.map(held => Money.units(Int(held) % 4 * 7))
    holders = [0, 1, 2, 3].filter(holder => holdings[holder] > 0)
    first = Money.units(Int(pennies) % (holdings.sum().units + 1))

    // The money is withdrawn in two parts, so that nobody has any when the holders change.
    var left = copy holdings
    for amount in [first, holdings.sum() - first] {
      parts = among_all.split(amount, left, to)
      expect among_some.split_among(
        amount,
        holders.map(holder => left[holder]),
        to,
        at => holders[at],
      ) == holders.map(holder => parts[holder])
      for holder, part in parts { left[holder] -= part }
    }
  }
}

test "the largest amounts don't overflow" {
  most = Money.units(Int.max_value())
  var series = Series.new(2)
  expect series.split(most - 0.01, [most - 0.01, 0.01], :spent) == [most - 0.02, 0.01]
}

test "the lowest ranks are those that a stable sort puts first" (drawn: List<u8>, pick: u8) {
  ranks = drawn.map(rank => Int(rank) % 5 - 2)
  candidates = List<Size>.filled_by(ranks.size, at => at)
  count = Int(pick) % (ranks.size + 1)
  expect lowest(count, candidates, ranks) == candidates.sorted_by(at => ranks[at])[..count].sorted()
}
