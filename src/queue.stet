// The money in the account as a queue, oldest first, and the terms that say it has kept its order.
import ./ledger { Ledger }
import ./money { Amount, Money }
import ./rules { deposited_last }
import ./statement { Movement }

// What's left of one owner's payment into the account.
pub data Lot { owner: Size, amount: Amount }

pub fn enqueue(edit lots: Deque<Lot>, payer: Size, paid: Amount) {
  spec before = (old lots).items()

  claim total(lots.items()) == total(before) + paid
  claim every owner: Int {
    held(lots.items(), owner) == held(before, owner) + if owner == payer { paid } else { 0 }
  }

  claim every owner: Int, amount: Money {
    held_last(lots.items(), owner, amount)
      == held_last(before, owner, amount - paid)
        + if owner == payer { max(min(paid, amount), 0) } else { 0 }
  }

  if paid > 0 { lots.push_back(Lot { owner: payer, amount: paid }) }
}

pub spec fn total(lots: [Lot]) -> Money {
  claim result >= 0

  lots.sum(lot => lot.amount)
}

pub spec fn held(lots: [Lot], owner: Int) -> Money {
  lots.sum(lot => if lot.owner == owner { lot.amount } else { 0 })
}

// How much of the last `amount` in the queue is this owner's.
pub spec fn held_last(lots: [Lot], owner: Int, amount: Money) -> Money {
  claim 0 <= result <= held(lots, owner)
  claim if amount <= 0 { result == 0 }

  last = lots.last() else return 0
  held_last(lots[..lots.size - 1], owner, amount - last.amount)
    + if last.owner == owner { max(min(last.amount, amount), 0) } else { 0 }
}

// The queue has just the money that the books show in the account.
pub spec fn is_queue_of(lots: [Lot], books: Ledger) -> Bool {
  total(lots) == books.balance()
    and every owner, share in books.shares { share.in_account == held(lots, owner) }
}

// The queue has the deposits in the order that they came in.
pub spec fn is_in_order(lots: [Lot], movements: [Movement]) -> Bool {
  every owner: Int, amount: Money {
    if amount <= total(lots) {
      deposited_last(movements, owner, amount) <= held_last(lots, owner, amount)
    }
  }
}

// The queue has lost only money that was ahead of all that's left in it.
pub spec fn is_tail_of(lots: [Lot], before: [Lot]) -> Bool {
  every owner: Int, amount: Money {
    if amount <= total(lots) {
      held_last(lots, owner, amount) == held_last(before, owner, amount)
    }
  }
}

// The queue has gained this much, behind all that was in it.
pub spec fn has_grown(lots: [Lot], before: [Lot], added: Money) -> Bool {
  total(lots) == total(before) + added and every owner: Int, amount: Money {
    held_last(lots, owner, amount) >= held_last(before, owner, amount - added)
  }
}

// The oldest lot is reached only after all the others.
pub proof fn oldest_is_last_reached(oldest: Lot, rest: [Lot], owner: Int, amount: Money) {
  about held_last([oldest] + rest, owner, amount)
  claim held_last([oldest] + rest, owner, amount)
    == held_last(rest, owner, amount)
      + if oldest.owner == owner { max(min(oldest.amount, amount - total(rest)), 0) } else { 0 }

  if rest.last() is some(last) {
    oldest_is_last_reached(oldest, rest[..rest.size - 1], owner, amount - last.amount)
  }
}
