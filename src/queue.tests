import ./fund { Fund }

const ann = 1
const bo = 2

fn repayment(credits: [Amount]) -> Lot { :repayment(Fund.new(credits)) }

fn Queue.amounts(self) -> List<Amount> { @lots.map(lot => lot.amount()) }

test "an owner's oldest money is taken first, and other money keeps its place" {
  // A deposit of Ann's and a repayment come first, and are used up.
  var queue = Queue.new(owner_count: 3), books = Ledger.new(owner_count: 3, asset_count: 0)
  var series = Series.new(3)
  books.deposit(ann, 3)
  queue.push(:deposit(ann, 1))
  queue.push(repayment([0, 2, 0]))
  queue.withdraw(edit books, edit series, :spent, 3)

  queue.push(:deposit(bo, 10))
  queue.push(:deposit(ann, 20))
  queue.push(repayment([5, 0, 7]))
  queue.push(repayment([1, 30, 3]))
  queue.push(:deposit(ann, 40))

  queue.take_oldest(ann, 45)
  expect queue.amounts() == [10, 0, 12, 9, 40] and queue.index.oldest(ann) == 2 + 3

  queue.take_oldest(ann, 6)
  expect queue.amounts() == [10, 0, 12, 4, 39] and queue.index.oldest(ann) == 2 + 4

  queue.take_oldest(bo, 20)
  expect queue.amounts() == [0, 0, 5, 1, 39] and queue.index.oldest(bo) == 2 + 3
}
