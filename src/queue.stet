// The money in the account as a queue, oldest first, and the terms that say it has kept its order.
import ./ledger { Ledger }
import ./money { Amount, Money }
import ./pro_rata { is_proportional }
import ./fund { Fund }
import ./rules { deposited_last }
import ./statement { Movement }
import ./steps { is_step }

// What's left of one payment into the account.
pub type Lot = deposit(owner: Size, amount: Amount) | repayment(Fund)

pub fn Lot.amount(self) -> Amount {
  claim result == @total()

  match self {
    :deposit(_, amount) => amount
    :repayment(fund) => fund.amount()
  }
}

// Takes as much of one owner's money as there is, up to `limit`, and returns what it took.
fn Lot.take_own(edit self, owner: Size, limit: Amount) -> Amount {
  match edit self {
    :deposit(payer, left) => {
      if payer != owner { return 0 }
      taken = min(limit, left)
      left -= taken
      taken
    }
    :repayment(fund) => fund.take_own(owner, limit)
  }
}

// Takes an owner's oldest money, and leaves every lot in its place, even one that's emptied. They
// have nothing ahead of the lot at `from`, and will have nothing ahead of the one that's returned.
pub fn take_oldest(edit lots: Deque<Lot>, owner: Size, amount: Amount, from: Size) -> Size {
  var at = from, unpaid = amount
  while unpaid > 0 {
    unpaid -= lots[at].take_own(owner, unpaid)
    if unpaid > 0 { at += 1 }
  }

  at
}

pub spec fn Lot.total(self) -> Money {
  claim result >= 0

  match self {
    :deposit(_, amount) => amount
    :repayment(fund) => fund.total()
  }
}

pub spec fn Lot.held(self, owner: Int) -> Money {
  claim 0 <= result <= @total()

  match self {
    :deposit(payer, amount) => if payer == owner { amount } else { 0 }
    :repayment(fund) => fund.held(owner)
  }
}

// How much of the lot's last `amount` this owner deposited.
pub spec fn Lot.held_last(self, owner: Int, amount: Money) -> Money {
  match self {
    :deposit(payer, left) if payer == owner => max(min(left, amount), 0)
    else => 0
  }
}

pub spec fn total(lots: [Lot]) -> Money {
  claim result >= 0

  lots.sum(lot => lot.total())
}

pub spec fn held(lots: [Lot], owner: Int) -> Money { lots.sum(lot => lot.held(owner)) }

// How much of the last `amount` in the queue this owner deposited.
pub spec fn held_last(lots: [Lot], owner: Int, amount: Money) -> Money {
  claim 0 <= result <= held(lots, owner)
  claim if amount <= 0 { result == 0 }

  last = lots.last() else return 0
  held_last(lots[..lots.size - 1], owner, amount - last.total()) + last.held_last(owner, amount)
}

// The queue has just the money that the books show in the account.
pub spec fn is_queue_of(lots: [Lot], books: Ledger) -> Bool {
  total(lots) == books.balance()
    and every owner, share in books.shares { share.in_account == held(lots, owner) }
}

// The queue has the deposits in the order that they came in.
pub spec fn is_in_order(lots: [Lot], movements: [Movement]) -> Bool {
  every owner: Int, amount: Money {
    if amount <= total(lots) {
      deposited_last(movements, owner, amount) <= held_last(lots, owner, amount)
    }
  }
}

// The queue has lost only money that was ahead of all that's left in it.
pub spec fn is_tail_of(lots: [Lot], before: [Lot]) -> Bool {
  every owner: Int, amount: Money {
    if amount <= total(lots) {
      held_last(lots, owner, amount) == held_last(before, owner, amount)
    }
  }
}

// Each owner has lost their proportion of what was taken from the lot, to within a penny.
pub spec fn Lot.is_left_of(self, before: Lot) -> Bool {
  taken = before.total() - @total()
  taken >= 0 and every owner: Int {
    had = before.held(owner)
    is_proportional((had - @held(owner)).units, taken.units, had.units, before.total().units)
  }
}

// The oldest lots have gone, the next has been reduced in proportion, and the rest are untouched.
pub spec fn is_drawn_from(lots: [Lot], before: [Lot]) -> Bool {
  gone = before.size - lots.size
  lots.is_empty()
    or (gone >= 0 and lots[0].is_left_of(before[gone]) and lots[1..] == before[gone + 1..])
}

// Each deposit or repayment joins the back of the queue as one lot, and money leaves from the
// front.
pub spec fn is_turn(before: [Lot], after: [Lot], movement: Movement) -> Bool {
  opaque

  match movement {
    :deposit(_, _) | :repayment(_) =>
      after.size == before.size + 1 and after[..before.size] == before
    :withdrawal(_, _) => is_drawn_from(after, before)
    :payout(_, _) => after.size <= before.size
  }
}

// The books got through the statement by allowed steps, and the queue by turns, and they agreed
// after every movement. So the queue says who was charged for each withdrawal.
pub spec fn is_reached_in_turn(books: Ledger, lots: [Lot], movements: [Movement]) -> Bool {
  last = movements.last()
    else return lots.is_empty() and every share in books.shares { share.paid_in == 0 }
  is_queue_of(lots, books) and any before: Ledger, queued: List<Lot> {
    is_reached_in_turn(before, queued, movements[..movements.size - 1])
      and is_step(before, books, last, :any_holder)
      and is_turn(queued, lots, last)
  }
}

// Some queue took the books through the statement in that way.
pub spec fn is_charged_in_turn(books: Ledger, movements: [Movement]) -> Bool {
  any lots: List<Lot> { is_reached_in_turn(books, lots, movements) }
}

// Extends a run by one movement.
pub proof fn take_turn(
  before: Ledger,
  after: Ledger,
  queued: List<Lot>,
  lots: [Lot],
  movements: [Movement],
  at: Int,
) {
  require 0 <= at < movements.size
  require is_reached_in_turn(before, queued, movements[..at]), is_queue_of(lots, after)
  require is_step(before, after, movements[at], :any_holder), is_turn(queued, lots, movements[at])
  claim is_reached_in_turn(after, lots, movements[..at + 1])
}

// The oldest lot is reached only after all the others.
pub proof fn oldest_is_last_reached(oldest: Lot, rest: [Lot], owner: Int, amount: Money) {
  about held_last([oldest] + rest, owner, amount)
  claim held_last([oldest] + rest, owner, amount)
    == held_last(rest, owner, amount) + oldest.held_last(owner, amount - total(rest))

  if rest.last() is some(last) {
    oldest_is_last_reached(oldest, rest[..rest.size - 1], owner, amount - last.total())
  }
}
