const ann = 1
const bo = 2

fn repayment(credits: [Amount]) -> Lot { :repayment(Fund.new(credits)) }

test "an owner's oldest money is taken first, and other money keeps its place" {
  var lots = Deque<Lot>.of([
    :deposit(bo, 10),
    :deposit(ann, 20),
    repayment([5, 0, 7]),
    repayment([1, 30, 3]),
    :deposit(ann, 40),
  ])

  expect take_oldest(edit lots, ann, 45, from: 0) == 3
  expect lots.map(lot => lot.amount()) == [10, 0, 12, 9, 40]

  expect take_oldest(edit lots, ann, 6, from: 3) == 4
  expect lots.map(lot => lot.amount()) == [10, 0, 12, 4, 39]

  expect take_oldest(edit lots, bo, 20, from: 0) == 3
  expect lots.map(lot => lot.amount()) == [0, 0, 5, 1, 39]
}
