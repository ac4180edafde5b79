type Owner = Size where it < 3

// A lot with no payer is a repayment.
test "an owner passes just their own deposits and the repayments, oldest first" (
  payers: List<Owner?>,
) {
  var index = LotIndex.new(owner_count: 3)
  for payer in payers {
    if payer is some(owner) { index.add_deposit(owner) } else { index.add_repayment() }
  }

  for owner in 0..3 {
    for number, payer in payers {
      if payer is none or payer == owner {
        expect index.oldest(owner) == number
        index.pass(owner, number)
      }
    }

    expect index.oldest(owner) == payers.size
  }
}
