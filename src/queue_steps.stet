// What one entry may do to the queue. Only claims use this module.
//
// It all serves one claim, `is_charged_in_turn`, which says who pays for each entry. A withdrawal
// has to leave the queue as `is_drawn_from` says, and a payout begins as `has_lost_oldest` says.
import ./ledger { Ledger, position }
import ./lot { Lot }
import ./money { Amount, Money }
import ./payout_steps { is_half_paid }
import ./statement { Destination, Movement }
import ./steps { is_step, is_withdrawal }

pub spec fn total(lots: [Lot]) -> Money {
  claim result >= 0

  lots.sum(lot => lot.total())
}

pub spec fn held(lots: [Lot], owner: Int) -> Money { lots.sum(lot => lot.held(owner)) }

// The queue has just the money that the books show in the account.
pub spec fn is_queue_of(lots: [Lot], books: Ledger) -> Bool {
  total(lots) == books.balance()
    and every owner, share in books.shares { share.in_account == held(lots, owner) }
}

// The oldest lots have gone, the next has been reduced in proportion, and the rest are untouched.
pub spec fn is_drawn_from(lots: [Lot], before: [Lot]) -> Bool {
  gone = before.size - lots.size
  lots.is_empty()
    or (gone >= 0 and lots[0].is_left_of(before[gone]) and lots[1..] == before[gone + 1..])
}

// The owner has no money in the first `count` lots.
spec fn has_none_before(lots: [Lot], owner: Int, count: Int) -> Bool {
  every i, lot in lots { i >= count or lot.held(owner) == 0 }
}

// The owner has this much less, and none is left that's older than any they lost. All other money
// has kept its place.
pub spec fn has_lost_oldest(lots: [Lot], before: [Lot], owner: Int, amount: Money) -> Bool {
  lots.size == before.size
    and held(lots, owner) == held(before, owner) - amount
    and every i, lot in lots {
      lot.is_same_but_for(before[i], owner)
        and (lot.held(owner) == before[i].held(owner) or has_none_before(lots, owner, i))
    }
}

// Each loss in turn was charged as a withdrawal is, from the front of the queue.
pub spec fn is_taken_over_in_turn(
  books: Ledger,
  lots: [Lot],
  start: Ledger,
  first: [Lot],
  losses: [Amount],
) -> Bool {
  last = losses.last() else return is_queue_of(lots, books) and books == start and lots == first
  is_queue_of(lots, books) and any before: Ledger, queued: List<Lot>, to: Destination {
    is_taken_over_in_turn(before, queued, start, first, losses[..losses.size - 1])
      and position(to) == losses.size - 1
      and is_withdrawal(before, books, to, last)
      and is_drawn_from(lots, queued)
  }
}

// A payout takes the client's oldest money, and then the losses that they give up are charged.
pub spec fn is_payout_in_turn(
  before: Ledger,
  after: Ledger,
  queued: [Lot],
  lots: [Lot],
  client: Int,
  amount: Money,
) -> Bool {
  opaque

  any paid: Ledger, left: List<Lot>, losses: List<Amount> {
    is_half_paid(before, paid, client, amount, losses)
      and has_lost_oldest(left, queued, client, amount - losses.sum())
      and is_taken_over_in_turn(after, lots, paid, left, losses)
  }
}

// Each deposit or repayment joins the back of the queue as one lot, and a withdrawal leaves from
// the front.
pub spec fn is_turn(
  before: Ledger,
  after: Ledger,
  queued: [Lot],
  lots: [Lot],
  movement: Movement,
) -> Bool {
  opaque

  match movement {
    :deposit(_, _) | :repayment(_) => lots.size == queued.size + 1 and lots[..queued.size] == queued
    :withdrawal(_, _) => is_drawn_from(lots, queued)
    :payout(client, amount) => is_payout_in_turn(before, after, queued, lots, client, amount)
  }
}

// The books got through the statement by allowed steps, and the queue by turns, and they agreed
// after every movement. So the queue says who was charged for each withdrawal.
pub spec fn is_reached_in_turn(books: Ledger, lots: [Lot], movements: [Movement]) -> Bool {
  last = movements.last()
    else return lots.is_empty() and every share in books.shares { share.paid_in == 0 }
  is_queue_of(lots, books) and any before: Ledger, queued: List<Lot> {
    is_reached_in_turn(before, queued, movements[..movements.size - 1])
      and is_step(before, books, last, :any_holder)
      and is_turn(before, books, queued, lots, last)
  }
}

// Some queue took the books through the statement in that way.
pub spec fn is_charged_in_turn(books: Ledger, movements: [Movement]) -> Bool {
  any lots: List<Lot> { is_reached_in_turn(books, lots, movements) }
}

// Extends a run by one movement.
pub proof fn take_turn(
  before: Ledger,
  after: Ledger,
  queued: List<Lot>,
  lots: [Lot],
  movements: [Movement],
  at: Int,
) {
  require 0 <= at < movements.size
  require is_reached_in_turn(before, queued, movements[..at]), is_queue_of(lots, after)
  require is_step(before, after, movements[at], :any_holder),
    is_turn(before, after, queued, lots, movements[at])
  claim is_reached_in_turn(after, lots, movements[..at + 1])
}
