expect split(1, [5, 5, 5]) == [0.34, 0.33, 0.33]
expect split(0.10, [1, 0, 2]) == [0.03, 0, 0.07]
expect split(3, [1, 2]) == [1, 2]
expect split(0, [0, 0]) == [0, 0]
expect split(0, []).is_empty()

test "equal holders take turns with the odd penny" {
  var series = Series.new(3)
  expect series.split(1, [5, 5, 5], :spent) == [0.34, 0.33, 0.33]
  expect series.split(1, [4.66, 4.67, 4.67], :spent) == [0.33, 0.34, 0.33]
  expect series.split(1, [4.33, 4.33, 4.34], :spent) == [0.33, 0.33, 0.34]
}

test "they take turns at each destination" {
  var series = Series.new(2)
  expect series.split(0.01, [5, 5], :spent) == [0.01, 0]
  expect series.split(0.01, [4.99, 5], :asset(0)) == [0, 0.01]
  expect series.split(0.01, [4.99, 4.99], :spent) == [0, 0.01]
  expect series.split(0.01, [4.99, 4.98], :asset(0)) == [0.01, 0]
}

test "a drift goes where the money goes, and is corrected there" {
  var series = Series.new(2)
  expect series.split(0.01, [5, 5], :spent) == [0.01, 0]
  expect series.split(9.99, [4.99, 5], :asset(0)) == [4.99, 5]

  // After new deposits, the first holder is half a penny short in the asset, and not in the
  // account.
  expect series.split(0.01, [5, 5], :asset(0)) == [0.01, 0]
}

test "the largest amounts don't overflow" {
  most = Money.units(Int.max_value())
  var series = Series.new(2)
  expect series.split(most - 0.01, [most - 0.01, 0.01], :spent) == [most - 0.02, 0.01]
}
