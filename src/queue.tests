const ann = 1
const bo = 2

fn repayment(credits: [Amount]) -> Lot { :repayment(Fund.new(credits)) }

test "an owner's oldest money is taken first, and other money keeps its place" {
  var lots = Deque<Lot>.of([
    :deposit(bo, 10),
    :deposit(ann, 20),
    repayment([5, 0, 7]),
    repayment([1, 30, 3]),
    :deposit(ann, 40),
  ])

  // A deposit of Ann's and a repayment have already left the queue.
  var index = LotIndex.new(owner_count: 3)
  index.add_deposit(ann)
  index.add_repayment()
  for lot in lots {
    if lot is :deposit(owner, _) { index.add_deposit(owner) } else { index.add_repayment() }
  }

  take_oldest(edit lots, edit index, ann, 45)
  expect lots.map(lot => lot.amount()) == [10, 0, 12, 9, 40] and index.oldest(ann) == 2 + 3

  take_oldest(edit lots, edit index, ann, 6)
  expect lots.map(lot => lot.amount()) == [10, 0, 12, 4, 39] and index.oldest(ann) == 2 + 4

  take_oldest(edit lots, edit index, bo, 20)
  expect lots.map(lot => lot.amount()) == [0, 0, 5, 1, 39] and index.oldest(bo) == 2 + 3
}
