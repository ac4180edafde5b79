import ./helpers { entry, statement_of }
import ./money { Amount }
import ./statement { Kind }

const ann = Kind.client_deposit("Ann")
const bo = Kind.client_deposit("Bo")
const cy = Kind.client_deposit("Cy")

fn Tracing.in_account(self) -> List<Amount> { @clients.map(share => share.in_account) }
fn Tracing.spent(self) -> List<Amount> { @clients.map(share => share.spent) }
fn Tracing.stakes(self) -> List<List<Amount>> { @clients.map(share => share.stakes) }

// The firm buys a yacht before Cy pays in, and spends more afterward.
fn yacht_case() -> Statement {
  statement_of([(ann, 100), (bo, 300), (:purchase("Yacht"), 200), (cy, 200), (:withdrawal, 300)])
}

test "first in, first out leaves the account to the latest deposits" {
  traced = follow(yacht_case(), :fifo)
  expect traced.in_account() == [0, 0, 100]
  expect traced.stakes() == [[100], [100], [0]]
  expect traced.spent() == [0, 200, 100]
}

test "first in, first out gives the firm's money its turn like anyone's" {
  history = statement_of([(ann, 100), (:firm_deposit, 100), (ann, 100), (:withdrawal, 150)])
  traced = follow(history, :fifo)
  expect traced.in_account() == [100] and traced.firm.in_account == 50
}

test "first in, first out queues a repayment as new money, and the firm's part shares its losses" {
  history =
    statement_of([(ann, 50), (bo, 50), (:withdrawal, 50), (:repayment, 80), (:withdrawal, 70)])
  traced = follow(history, :fifo)
  expect traced.in_account() == [37.50, 0] and traced.firm.in_account == 22.50
}

test "first in, first out shares a repayment's losses, whoever deposited first" {
  history =
    statement_of([(ann, 100), (bo, 100), (:withdrawal, 200), (:repayment, 200), (:withdrawal, 100)])
  expect follow(history, :fifo).in_account() == [50, 50]
}

test "first in, first out reaches a repayment after earlier money and before later money" {
  history = statement_of([
    (ann, 100),
    (bo, 300),
    (:withdrawal, 400),
    (cy, 100),
    (:repayment, 500),
    (:client_deposit("Di"), 400),
    (:purchase("Van"), 200),
    (:withdrawal, 200),
  ])
  traced = follow(history, :fifo)
  expect traced.in_account() == [40, 120, 0, 400] and traced.firm.in_account == 40
  expect traced.stakes() == [[20], [60], [100], [0]] and traced.firm.stakes == [20]
}

test "first in, first out keeps two repayments apart, even on the same day" {
  history = statement_of([
    (ann, 300),
    (bo, 100),
    (:withdrawal, 300),
    (:repayment, 100),
    (:withdrawal, 100),
    (:repayment, 150),
    (:withdrawal, 160),
  ])
  expect follow(history, :fifo).in_account() == [60, 30]

  adjacent = statement_of([
    (ann, 50),
    (:withdrawal, 50),
    (:repayment, 50),
    (:repayment, 50),
    (:withdrawal, 50),
  ])
  expect follow(adjacent, :fifo).firm.in_account == 50
}

test "first in, first out doesn't count an owner's other money toward their part of a repayment" {
  history = statement_of([
    (ann, 100),
    (bo, 100),
    (:withdrawal, 200),
    (:repayment, 200),
    (ann, 800),
    (:withdrawal, 100),
  ])
  expect follow(history, :fifo).in_account() == [850, 50]
}

test "first in, first out spreads a thousand small withdrawals over a repayment's owners" {
  var history = statement_of([(ann, 600), (bo, 300), (:withdrawal, 900), (:repayment, 1000)])
  for _ in 0..1000 { history.add(entry(:withdrawal, 0.01)) }
  traced = follow(history, :fifo)
  expect traced.spent() == [6, 3] and traced.firm.in_account == 99
}

test "first in, first out doesn't charge one client the odd penny of every repayment" {
  var history = statement_of([(ann, 100), (bo, 100), (:withdrawal, 200)])
  for _ in 0..100 {
    history.add(entry(:repayment, 0.02))
    history.add(entry(:purchase("Flat"), 0.01))
    history.add(entry(:withdrawal, 0.01))
  }

  expect follow(history, :fifo).stakes() == [[0.50], [0.50]]
}

test "proportional shares the remainder, the assets and the loss by deposits, whatever their dates" {
  traced = follow(yacht_case(), :proportional)
  expect traced.in_account() == [16.67, 50, 33.33]
  expect traced.stakes() == [[33.33], [100], [66.67]]
  expect traced.spent() == [50, 150, 100]
}

test "proportional shares with the firm's money that was there before the withdrawals" {
  history = statement_of([(:firm_deposit, 100), (ann, 100), (bo, 200), (:withdrawal, 200)])
  traced = follow(history, :proportional)
  expect traced.in_account() == [50, 100] and traced.firm.in_account == 50
}

test "proportional doesn't let the firm's late deposit into the clients' remainder" {
  history = statement_of([(ann, 100), (:withdrawal, 100), (:firm_deposit, 500), (bo, 100)])
  traced = follow(history, :proportional)
  expect traced.in_account() == [50, 50] and traced.firm.in_account == 500
}

test "proportional rounds many assets without giving anyone more than they paid in" {
  var history = statement_of([(ann, 1), (bo, 1), (cy, 1)])
  for asset in ["a", "b", "c"] { history.add(entry(:purchase(asset), 1)) }
  expect follow(history, :proportional).clients.map(share => share.recovery()) == [1, 1, 1]
}

test "rolling reduces the owners who are present, and spares those who come later" {
  traced = follow(yacht_case(), :rolling)
  expect traced.in_account() == [12.50, 37.50, 50]
  expect traced.stakes() == [[50], [150], [0]]
  expect traced.spent() == [37.50, 112.50, 150]
}

test "rolling reduces the firm along with the clients" {
  traced = follow(statement_of([(ann, 300), (:firm_deposit, 100), (:withdrawal, 200)]), :rolling)
  expect traced.in_account() == [150] and traced.firm.in_account == 50
}

test "an odd penny that ties is charged to the firm, and then to the client who deposited first" {
  history = statement_of([(bo, 1), (ann, 1), (:firm_deposit, 1), (:withdrawal, 0.02)])
  traced = follow(history, :rolling)
  expect traced.firm.spent == 0.01 and traced.spent() == [0.01, 0]
}

test "rolling leaves an emptied account to whoever pays in next, even on the same day" {
  traced = follow(statement_of([(ann, 100), (:withdrawal, 100), (bo, 0.01)]), :rolling)
  expect traced.in_account() == [0, 0.01]
}

test "a client who has lost everything pays for nothing until they deposit again" {
  history = statement_of([
    (ann, 100),
    (:withdrawal, 100),
    (bo, 100),
    (:purchase("Car"), 60),
    (ann, 40),
    (:withdrawal, 40),
  ])
  traced = follow(history, :rolling)
  expect traced.stakes() == [[0], [60]]
  expect traced.in_account() == [20, 20] and traced.spent() == [120, 20]
}

test "rolling charges a thousand small withdrawals as it would one large one" {
  var history = statement_of([(ann, 600), (bo, 300), (cy, 100)])
  for _ in 0..1000 { history.add(entry(:withdrawal, 0.01)) }
  expect follow(history, :rolling).spent() == [6, 3, 1]
}

test "rolling doesn't give one client the odd penny of every installment on an asset" {
  var history = statement_of([(ann, 10_000), (bo, 10_000)])
  for _ in 0..600 {
    history.add(entry(:withdrawal, 10.01))
    history.add(entry(:purchase("Flat"), 10.01))
  }

  traced = follow(history, :rolling)
  expect traced.stakes() == [[3003], [3003]]
  expect traced.spent() == [3003, 3003] and traced.in_account() == [3994, 3994]
}

test "proportional doesn't give the firm the odd penny of every installment on an asset" {
  var history = statement_of([(ann, 10_000), (:firm_deposit, 10_000)])
  for _ in 0..600 {
    history.add(entry(:withdrawal, 10.01))
    history.add(entry(:purchase("Flat"), 10.01))
  }

  traced = follow(history, :proportional)
  expect traced.stakes() == [[3003]] and traced.firm.stakes == [3003]
}

// Exactly, Ann would have spent 55,280.32. README.md says where rounding can build up.
test "rounding can build up when new assets keep being bought, though the account stays full" {
  var history = statement_of([(ann, 545.12), (bo, 306.28)])
  for round in 0..1000 {
    asset = Kind.purchase("Plot {round}")
    entries: List<(Kind, Amount)> = [
      (ann, 136.28),
      (bo, 76.57),
      (asset, 45.88),
      (:withdrawal, 86.34),
      (asset, 80.63),
    ]
    for (kind, amount) in entries { history.add(entry(kind, amount)) }
  }

  expect follow(history, :rolling).spent() == [55_280, 31_060]
}

test "a firm's deposit restores client money only if it's marked as a repayment" {
  method = each(Method.all)

  unmarked = follow(statement_of([(ann, 100), (:withdrawal, 80), (:firm_deposit, 50)]), method)
  expect unmarked.in_account() == [20] and unmarked.firm.in_account == 50

  marked = follow(statement_of([(ann, 100), (:withdrawal, 80), (:repayment, 50)]), method)
  expect marked.in_account() == [70] and marked.firm.in_account == 0
}

test "each repayment is rounded by itself, so the odd penny can always go the same way" {
  var history = statement_of([(ann, 600), (bo, 400), (:withdrawal, 1000)])
  for _ in 0..100 { history.add(entry(:repayment, 0.01)) }
  expect follow(history, each(Method.fifo, :rolling)).in_account() == [1, 0]
  expect follow(history, :proportional).in_account() == [0.60, 0.40]
}

test "a repayment doesn't cover a loss that comes after it" {
  history = statement_of([(ann, 100), (:withdrawal, 100), (:repayment, 300), (:withdrawal, 300)])
  expect follow(history, each(Method.all)).spent() == [100]
}

test "an asset that's paid for in parts gathers the stakes of each" {
  history = statement_of([(ann, 60), (:purchase("Flat"), 60), (bo, 40), (:purchase("flat"), 40)])
  expect follow(history, each(Method.all)).stakes() == [[60], [40]]
}

test "an account with no clients is all the firm's" {
  history = statement_of([(:firm_deposit, 100), (:purchase("Car"), 30), (:repayment, 5)])
  traced = follow(history, each(Method.all))
  expect traced.firm.in_account == 75 and traced.firm.stakes == [30]
}

test "an empty statement has nothing to share" {
  traced = follow(Statement.new(), each(Method.all))
  expect traced.clients.is_empty() and traced.firm.paid_in == 0
}

const to_ann = Kind.payout("Ann")

test "a payout that a client's own money covers takes nothing from the others" {
  history = statement_of([(bo, 300), (ann, 100), (:payout("Bo"), 200), (to_ann, 10)])
  expect follow(history, each(Method.all)).in_account() == [100, 90]
  expect follow(history, each(Method.fifo, :rolling)).paid_by_others == [0, 0]
}

test "whoever pays for a payout takes over the client's loss, and gets a later repayment" {
  method = each(Method.all)
  var history = statement_of([(ann, 100), (:withdrawal, 100), (bo, 100), (to_ann, 100)])
  traced = follow(history, method)
  expect traced.spent() == [0, 100] and traced.clients.map(share => share.paid_out) == [100, 0]
  expect traced.paid_by_others == if method is :proportional { none } else { [100, 0] }

  history.add(entry(:repayment, 60))
  expect follow(history, method).in_account() == [0, 60]
}

test "first in, first out charges the losses in turn, so the oldest money gets the spent part" {
  history = statement_of([
    (ann, 100),
    (:purchase("Van"), 30),
    (:purchase("Flat"), 50),
    (:withdrawal, 20),
    (bo, 30),
    (cy, 100),
    (to_ann, 60),
  ])
  traced = follow(history, :fifo)
  expect traced.spent() == [0, 20, 0] and traced.stakes() == [[0, 40], [10, 0], [20, 10]]
}

test "the firm's unmarked deposit can pay for a payout, and restores nothing to the account" {
  history =
    statement_of([(ann, 100), (bo, 100), (:withdrawal, 200), (:firm_deposit, 150), (to_ann, 100)])
  traced = follow(history, each(Method.all))
  expect traced.in_account() == [0, 0] and traced.spent() == [0, 100]
  expect traced.firm.in_account == 50 and traced.firm.spent == 100
}

test "proportional shares by what each client is finally owed" {
  history = statement_of([
    (ann, 200),
    (bo, 200),
    (cy, 300),
    (:purchase("Van"), 100),
    (:withdrawal, 40),
    (to_ann, 200),
    (:payout("Bo"), 100),
  ])
  traced = follow(history, :proportional)
  expect traced.in_account() == [0, 65, 195] and traced.spent() == [0, 10, 30]
  expect traced.stakes() == [[0], [25], [75]]
}
