// The money in the account as a queue, oldest first, and the terms that say it has kept its order.
import ./ledger { Ledger }
import ./money { Amount, Money }
import ./repaid { Repaid }
import ./rules { deposited_last }
import ./statement { Movement }

// What's left of one payment into the account.
pub type Lot = deposit(owner: Size, amount: Amount) | repayment(Repaid)

pub fn Lot.amount(self) -> Amount {
  claim result == @total()

  match self {
    :deposit(_, amount) => amount
    :repayment(repaid) => repaid.amount()
  }
}

pub spec fn Lot.total(self) -> Money {
  claim result >= 0

  match self {
    :deposit(_, amount) => amount
    :repayment(repaid) => repaid.total()
  }
}

pub spec fn Lot.held(self, owner: Int) -> Money {
  claim 0 <= result <= @total()

  match self {
    :deposit(payer, amount) => if payer == owner { amount } else { 0 }
    :repayment(repaid) => repaid.held(owner)
  }
}

// How much of the lot's last `amount` this owner deposited.
pub spec fn Lot.held_last(self, owner: Int, amount: Money) -> Money {
  match self {
    :deposit(payer, left) if payer == owner => max(min(left, amount), 0)
    else => 0
  }
}

pub spec fn total(lots: [Lot]) -> Money {
  claim result >= 0

  lots.sum(lot => lot.total())
}

pub spec fn held(lots: [Lot], owner: Int) -> Money { lots.sum(lot => lot.held(owner)) }

// How much of the last `amount` in the queue this owner deposited.
pub spec fn held_last(lots: [Lot], owner: Int, amount: Money) -> Money {
  claim 0 <= result <= held(lots, owner)
  claim if amount <= 0 { result == 0 }

  last = lots.last() else return 0
  held_last(lots[..lots.size - 1], owner, amount - last.total()) + last.held_last(owner, amount)
}

// The queue has just the money that the books show in the account.
pub spec fn is_queue_of(lots: [Lot], books: Ledger) -> Bool {
  total(lots) == books.balance()
    and every owner, share in books.shares { share.in_account == held(lots, owner) }
}

// The queue has the deposits in the order that they came in.
pub spec fn is_in_order(lots: [Lot], movements: [Movement]) -> Bool {
  every owner: Int, amount: Money {
    if amount <= total(lots) {
      deposited_last(movements, owner, amount) <= held_last(lots, owner, amount)
    }
  }
}

// The queue has lost only money that was ahead of all that's left in it.
pub spec fn is_tail_of(lots: [Lot], before: [Lot]) -> Bool {
  every owner: Int, amount: Money {
    if amount <= total(lots) {
      held_last(lots, owner, amount) == held_last(before, owner, amount)
    }
  }
}

// The oldest lot is reached only after all the others.
pub proof fn oldest_is_last_reached(oldest: Lot, rest: [Lot], owner: Int, amount: Money) {
  about held_last([oldest] + rest, owner, amount)
  claim held_last([oldest] + rest, owner, amount)
    == held_last(rest, owner, amount) + oldest.held_last(owner, amount - total(rest))

  if rest.last() is some(last) {
    oldest_is_last_reached(oldest, rest[..rest.size - 1], owner, amount - last.total())
  }
}
