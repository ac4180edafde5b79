// The money in the account as a queue, oldest first, and the terms that say it has kept its order.
import ./fund { Fund }
import ./ledger { Ledger, position }
import ./lot_index { LotIndex }
import ./money { Amount, Money }
import ./payout_steps { is_half_paid }
import ./pro_rata { Series, is_proportional }
import ./rules { deposited_last, paid_to }
import ./statement { Destination, Movement }
import ./steps { is_step, is_withdrawal }

// What's left of one payment into the account.
pub type Lot = deposit(owner: Size, amount: Amount) | repayment(Fund)

pub fn Lot.amount(self) -> Amount {
  claim result == @total()

  match self {
    :deposit(_, amount) => amount
    :repayment(fund) => fund.amount()
  }
}

// Takes as much of one owner's money as there is, up to `limit`, and returns what it took.
fn Lot.take_own(edit self, owner: Size, limit: Amount) -> Amount {
  claim result == min(limit, (old self).held(owner))
    and @held(owner) == (old self).held(owner) - result
  claim @is_same_but_for(old self, owner)

  match edit self {
    :deposit(payer, left) => {
      if payer != owner { return 0 }
      taken = min(limit, left)
      left -= taken
      taken
    }
    :repayment(fund) => fund.take_own(owner, limit)
  }
}

// Charges the lot's owners for this much of it.
fn Lot.withdraw(
  edit self,
  edit books: Ledger,
  edit series: Series,
  to: Destination,
  amount: Amount,
) {
  spec before = old books

  claim is_withdrawal(before, books, to, amount) and @total() == (old self).total() - amount
  claim @is_left_of(old self)
  claim every owner, share in books.shares {
    before.shares[owner].in_account - share.in_account == (old self).held(owner) - @held(owner)
  }

  claim every owner: Int, last: Money {
    if last <= @total() { @held_last(owner, last) == (old self).held_last(owner, last) }
  }

  match edit self {
    :deposit(owner, left) => {
      books.charge(owner, to, amount)
      left -= amount
    }
    :repayment(fund) => fund.withdraw(edit books, edit series, to, amount)
  }
}

// The index lets a payout find its client's money without searching everyone else's.
pub type Queue { lots: Deque<Lot> = Deque(), index: LotIndex }
  claim is_indexed(@lots.items(), @index)

pub spec fn Queue.items(self) -> [Lot] { @lots.items() }

pub spec fn Queue.owner_count(self) -> Int { @index.owner_count() }

pub fn Queue.new(owner_count: Size) -> Queue {
  claim result.items().is_empty() and result.owner_count() == owner_count

  Queue { index: LotIndex.new(owner_count) }
}

// Puts new money at the back.
pub fn Queue.push(edit self, take lot: Lot) {
  claim @items() == (old self).items() + [lot] and @owner_count() == (old self).owner_count()

  match lot {
    :deposit(owner, _) => @index.add_deposit(owner)
    :repayment(_) => @index.add_repayment()
  }

  @lots.push_back(lot)
}

// Takes the oldest money, and charges its owners.
pub fn Queue.withdraw(
  edit self,
  edit books: Ledger,
  edit series: Series,
  to: Destination,
  amount: Amount,
) {
  proved require is_queue_of(@items(), books)
  spec before = old books
  spec queued = (old self).items()

  claim is_withdrawal(before, books, to, amount) and is_drawn_from(@items(), queued)
  claim is_queue_of(@items(), books) and is_tail_of(@items(), queued)
  claim @owner_count() == (old self).owner_count()

  var unpaid = amount
  while unpaid > 0 {
    invariant is_withdrawal(before, books, to, amount - unpaid)
    invariant is_queue_of(@lots.items(), books)
    invariant is_tail_of(@lots.items(), queued)
    invariant @lots.size <= queued.size
    invariant unpaid == 0 or @lots.items() == queued[queued.size - @lots.size..]

    var oldest = @lots.pop_front() else panic("a statement is never overdrawn")
    taken = min(unpaid, oldest.amount())
    oldest.withdraw(edit books, edit series, to, taken)
    unpaid -= taken
    if oldest.amount() > 0 { @lots.push_front(oldest) }
  }
}

// Takes an owner's oldest money, and leaves every lot in its place, even one that's emptied.
pub fn Queue.take_oldest(edit self, owner: Size, amount: Amount) {
  proved require owner < @owner_count()
  spec before = (old self).items()

  claim has_lost_oldest(@items(), before, owner, amount)
  claim @owner_count() == (old self).owner_count()

  // The index numbers the lots from the first that ever came in, so it can still list some that
  // withdrawals have used up. Those have lower numbers than the lot that's now at the front.
  front_number = @index.lot_count - @lots.size
  var unpaid = amount
  while unpaid > 0 {
    invariant @index.lot_count == front_number + @lots.size
      and @index.owner_count() == (old self).owner_count()
    invariant is_indexed(@lots.items(), @index)
    invariant has_lost_oldest(@lots.items(), before, owner, amount - unpaid)

    number = @index.oldest(owner)
    if number >= front_number {
      unpaid -= @lots[number - front_number].take_own(owner, unpaid)
    }

    if unpaid > 0 { @index.pass(owner, number) }
  }
}

pub spec fn Lot.total(self) -> Money {
  claim result >= 0

  match self {
    :deposit(_, amount) => amount
    :repayment(fund) => fund.total()
  }
}

pub spec fn Lot.held(self, owner: Int) -> Money {
  claim 0 <= result <= @total()

  match self {
    :deposit(payer, amount) => if payer == owner { amount } else { 0 }
    :repayment(fund) => fund.held(owner)
  }
}

// How much of the lot's last `amount` this owner deposited.
pub spec fn Lot.held_last(self, owner: Int, amount: Money) -> Money {
  match self {
    :deposit(payer, left) if payer == owner => max(min(left, amount), 0)
    else => 0
  }
}

pub spec fn total(lots: [Lot]) -> Money {
  claim result >= 0

  lots.sum(lot => lot.total())
}

pub spec fn held(lots: [Lot], owner: Int) -> Money { lots.sum(lot => lot.held(owner)) }

// How much of the last `amount` in the queue this owner deposited.
pub spec fn held_last(lots: [Lot], owner: Int, amount: Money) -> Money {
  claim 0 <= result <= held(lots, owner)
  claim if amount <= 0 { result == 0 }

  last = lots.last() else return 0
  held_last(lots[..lots.size - 1], owner, amount - last.total()) + last.held_last(owner, amount)
}

// The lot is of the same kind, and has lost only this owner's money, if any.
pub spec fn Lot.is_same_but_for(self, before: Lot, owner: Int) -> Bool {
  0 <= before.held(owner) - @held(owner) == before.total() - @total()
    and (every other: Int { other == owner or @held(other) == before.held(other) })
    and match (self, before) {
      (:deposit(payer, _), :deposit(was, _)) => payer == was
      (:repayment(_), :repayment(_)) => true
      else => false
    }
}

// The index leads to all of each owner's money.
spec fn is_indexed(lots: [Lot], index: LotIndex) -> Bool {
  front_number = index.lot_count - lots.size
  front_number >= 0 and every i, lot in lots {
    every owner in 0..index.owner_count() {
      lot.held(owner) == 0 or index.lists(owner, front_number + i)
    }
  }
}

// The owner has no money in the first `count` lots.
pub spec fn has_none_before(lots: [Lot], owner: Int, count: Int) -> Bool {
  every i, lot in lots { i >= count or lot.held(owner) == 0 }
}

// The owner has this much less, and none is left that's older than any they lost. All other money
// has kept its place.
pub spec fn has_lost_oldest(lots: [Lot], before: [Lot], owner: Int, amount: Money) -> Bool {
  lots.size == before.size
    and held(lots, owner) == held(before, owner) - amount
    and every i, lot in lots {
      lot.is_same_but_for(before[i], owner)
        and (lot.held(owner) == before[i].held(owner) or has_none_before(lots, owner, i))
    }
}

// The queue has just the money that the books show in the account.
pub spec fn is_queue_of(lots: [Lot], books: Ledger) -> Bool {
  total(lots) == books.balance()
    and every owner, share in books.shares { share.in_account == held(lots, owner) }
}

// The queue has the deposits in the order that they came in, apart from what's been paid out.
pub spec fn is_in_order(lots: [Lot], movements: [Movement]) -> Bool {
  every owner: Int, amount: Money {
    if amount <= total(lots) {
      deposited_last(movements, owner, amount)
        <= held_last(lots, owner, amount) + paid_to(movements, owner)
    }
  }
}

// The queue has lost only money that was ahead of all that's left in it.
pub spec fn is_tail_of(lots: [Lot], before: [Lot]) -> Bool {
  every owner: Int, amount: Money {
    if amount <= total(lots) {
      held_last(lots, owner, amount) == held_last(before, owner, amount)
    }
  }
}

// The same, except that up to `paid` of the client's money may have gone from anywhere.
pub spec fn is_tail_but_for(lots: [Lot], before: [Lot], client: Int, paid: Money) -> Bool {
  every owner: Int, amount: Money {
    if amount <= total(lots) {
      held_last(before, owner, amount)
        <= held_last(lots, owner, amount) + if owner == client { paid } else { 0 }
    }
  }
}

// Each owner has lost their proportion of what was taken from the lot, to within a penny.
pub spec fn Lot.is_left_of(self, before: Lot) -> Bool {
  taken = before.total() - @total()
  taken >= 0 and every owner: Int {
    had = before.held(owner)
    is_proportional((had - @held(owner)).units, taken.units, had.units, before.total().units)
  }
}

// The oldest lots have gone, the next has been reduced in proportion, and the rest are untouched.
pub spec fn is_drawn_from(lots: [Lot], before: [Lot]) -> Bool {
  gone = before.size - lots.size
  lots.is_empty()
    or (gone >= 0 and lots[0].is_left_of(before[gone]) and lots[1..] == before[gone + 1..])
}

// Each loss in turn was charged as a withdrawal is, from the front of the queue.
pub spec fn is_taken_over_in_turn(
  books: Ledger,
  lots: [Lot],
  start: Ledger,
  first: [Lot],
  losses: [Amount],
) -> Bool {
  last = losses.last() else return is_queue_of(lots, books) and books == start and lots == first
  is_queue_of(lots, books) and any before: Ledger, queued: List<Lot>, to: Destination {
    is_taken_over_in_turn(before, queued, start, first, losses[..losses.size - 1])
      and position(to) == losses.size - 1
      and is_withdrawal(before, books, to, last)
      and is_drawn_from(lots, queued)
  }
}

// A payout takes the client's oldest money, and then the losses that they give up are charged.
pub spec fn is_payout_in_turn(
  before: Ledger,
  after: Ledger,
  queued: [Lot],
  lots: [Lot],
  client: Int,
  amount: Money,
) -> Bool {
  opaque

  any paid: Ledger, left: List<Lot>, losses: List<Amount> {
    is_half_paid(before, paid, client, amount, losses)
      and has_lost_oldest(left, queued, client, amount - losses.sum())
      and is_taken_over_in_turn(after, lots, paid, left, losses)
  }
}

// Each deposit or repayment joins the back of the queue as one lot, and a withdrawal leaves from
// the front.
pub spec fn is_turn(
  before: Ledger,
  after: Ledger,
  queued: [Lot],
  lots: [Lot],
  movement: Movement,
) -> Bool {
  opaque

  match movement {
    :deposit(_, _) | :repayment(_) => lots.size == queued.size + 1 and lots[..queued.size] == queued
    :withdrawal(_, _) => is_drawn_from(lots, queued)
    :payout(client, amount) => is_payout_in_turn(before, after, queued, lots, client, amount)
  }
}

// The books got through the statement by allowed steps, and the queue by turns, and they agreed
// after every movement. So the queue says who was charged for each withdrawal.
pub spec fn is_reached_in_turn(books: Ledger, lots: [Lot], movements: [Movement]) -> Bool {
  last = movements.last()
    else return lots.is_empty() and every share in books.shares { share.paid_in == 0 }
  is_queue_of(lots, books) and any before: Ledger, queued: List<Lot> {
    is_reached_in_turn(before, queued, movements[..movements.size - 1])
      and is_step(before, books, last, :any_holder)
      and is_turn(before, books, queued, lots, last)
  }
}

// Some queue took the books through the statement in that way.
pub spec fn is_charged_in_turn(books: Ledger, movements: [Movement]) -> Bool {
  any lots: List<Lot> { is_reached_in_turn(books, lots, movements) }
}

// Extends a run by one movement.
pub proof fn take_turn(
  before: Ledger,
  after: Ledger,
  queued: List<Lot>,
  lots: [Lot],
  movements: [Movement],
  at: Int,
) {
  require 0 <= at < movements.size
  require is_reached_in_turn(before, queued, movements[..at]), is_queue_of(lots, after)
  require is_step(before, after, movements[at], :any_holder),
    is_turn(before, after, queued, lots, movements[at])
  claim is_reached_in_turn(after, lots, movements[..at + 1])
}

// Taking one owner's money out of the queue takes nobody else's, and only moves theirs back.
pub proof fn others_keep_theirs(
  lots: [Lot],
  before: [Lot],
  client: Int,
  owner: Int,
  last: Money,
  more: Money,
) {
  require lots.size == before.size, last <= more
  require every i, lot in lots { lot.is_same_but_for(before[i], client) }
  claim total(before) - total(lots) == held(before, client) - held(lots, client)
  claim owner == client or held(lots, owner) == held(before, owner)
  claim held_last(before, owner, last) - held_last(lots, owner, more)
    <= held(before, owner) - held(lots, owner)

  if lots.size > 0 {
    end = lots.size - 1
    others_keep_theirs(
      lots[..end],
      before[..end],
      client,
      owner,
      last - before[end].total(),
      more - lots[end].total(),
    )
  }
}

pub proof fn losing_oldest(lots: [Lot], before: [Lot], client: Int, amount: Money) {
  require has_lost_oldest(lots, before, client, amount)
  claim total(lots) == total(before) - amount

  claim every owner: Int { owner == client or held(lots, owner) == held(before, owner) }

  claim is_tail_but_for(lots, before, client, amount)

  prove every owner: Int, last: Money {
    held_last(before, owner, last)
      <= held_last(lots, owner, last) + if owner == client { amount } else { 0 }
  } by {
    others_keep_theirs(lots, before, client, owner, last, last)
  }
}

// The oldest lot is reached only after all the others.
pub proof fn oldest_is_last_reached(oldest: Lot, rest: [Lot], owner: Int, amount: Money) {
  about held_last([oldest] + rest, owner, amount)
  claim held_last([oldest] + rest, owner, amount)
    == held_last(rest, owner, amount) + oldest.held_last(owner, amount - total(rest))

  if rest.last() is some(last) {
    oldest_is_last_reached(oldest, rest[..rest.size - 1], owner, amount - last.total())
  }
}
