const ann = 1
const bo = 2

// Ann has lost 30 and Bo 10. Bo also has 20 in the first asset, and Ann 40 in the second.
fn raided() -> Ledger {
  var ledger = Ledger.new(owner_count: 3, asset_count: 2)
  for owner in [firm, ann, bo] { ledger.deposit(owner, 100) }
  ledger.charge(firm, :spent, 100)
  ledger.charge(ann, :spent, 30)
  ledger.charge(bo, :spent, 10)
  ledger.charge(bo, :asset(0), 20)
  ledger.charge(ann, :asset(1), 40)
  ledger
}

test "an owner recovers what's in the account and in the assets" {
  share = raided().shares[ann]
  expect share == Share { paid_in: 100, in_account: 30, spent: 30, stakes: [0, 40] }
  expect share.recovery() == 70
}

test "a repayment makes good spent money first, in proportion to what each client lost" {
  var ledger = raided()
  expect ledger.repay(20) == [0, 15, 5]
  expect ledger.shares[ann] == Share { paid_in: 100, in_account: 45, spent: 15, stakes: [0, 40] }
  expect ledger.shares[firm] == Share { paid_in: 120, spent: 120, stakes: [0, 0] }
}

test "then it buys the clients' stakes for the firm, oldest asset first" {
  var ledger = raided()
  expect ledger.repay(70) == [0, 40, 30]
  expect ledger.shares.map(share => share.stakes) == [[20, 10], [0, 30], [0, 0]]
}

test "what the clients don't need stays the firm's" {
  var ledger = raided()
  expect ledger.repay(125) == [25, 70, 30]
  expect ledger.shares.map(share => share.in_account) == [25, 100, 100]
}

test "a payout that the client's own money covers gives up no loss" {
  var ledger = raided()
  expect ledger.pay_out(ann, 30).is_empty()
  expect ledger.shares[ann] == Share { paid_in: 100, paid_out: 30, spent: 30, stakes: [0, 40] }
  expect ledger.shares[ann].owed() == 70 and ledger.shares[ann].recovery() == 40
}

test "a larger one gives up spent money, and then stakes, oldest asset first" {
  var ledger = raided()
  expect ledger.pay_out(ann, 50) == [20]
  expect ledger.pay_out(ann, 25) == [10, 0, 15]
  expect ledger.shares[ann]
    == Share { paid_in: 100, paid_out: 75, stakes: [0, 25], paid_by_others: 45 }
}

test "a repayment doesn't make good a loss that the client has given up" {
  var ledger = raided()
  _ = ledger.pay_out(ann, 100)
  expect ledger.repay(100) == [70, 0, 30]
}
