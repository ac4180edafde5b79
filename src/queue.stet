// The money in the account as a queue of lots, oldest first.
import ./ledger { Ledger }
import ./lot { Lot }
import ./lot_index { LotIndex }
import ./money { Amount }
import ./pro_rata { Series }
import ./queue_order { is_tail_of }
import ./queue_steps { has_lost_oldest, is_drawn_from, is_queue_of }
import ./statement { Destination }
import ./steps { is_withdrawal }

// The index lets a payout find its client's money without searching everyone else's.
pub type Queue { lots: Deque<Lot> = Deque(), index: LotIndex }
  claim is_indexed(@lots.items(), @index)

pub spec fn Queue.items(self) -> [Lot] { @lots.items() }

pub spec fn Queue.owner_count(self) -> Int { @index.owner_count() }

pub fn Queue.new(owner_count: Size) -> Queue {
  claim result.items().is_empty() and result.owner_count() == owner_count

  Queue { index: LotIndex.new(owner_count) }
}

// Puts new money at the back.
pub fn Queue.push(edit self, take lot: Lot) {
  claim @items() == (old self).items() + [lot] and @owner_count() == (old self).owner_count()

  match lot {
    :deposit(owner, _) => @index.add_deposit(owner)
    :repayment(_) => @index.add_repayment()
  }

  @lots.push_back(lot)
}

// Takes the oldest money, and charges its owners.
pub fn Queue.withdraw(
  edit self,
  edit books: Ledger,
  edit series: Series,
  to: Destination,
  amount: Amount,
) {
  proved require is_queue_of(@items(), books)
  spec before = old books
  spec queued = (old self).items()

  claim is_withdrawal(before, books, to, amount) and is_drawn_from(@items(), queued)
  claim is_queue_of(@items(), books) and is_tail_of(@items(), queued)
  claim @owner_count() == (old self).owner_count()

  var unpaid = amount
  while unpaid > 0 {
    invariant is_withdrawal(before, books, to, amount - unpaid)
    invariant is_queue_of(@lots.items(), books)
    invariant is_tail_of(@lots.items(), queued)
    invariant @lots.size <= queued.size
    invariant unpaid == 0 or @lots.items() == queued[queued.size - @lots.size..]

    var oldest = @lots.pop_front() else panic("a statement is never overdrawn")
    taken = min(unpaid, oldest.amount())
    oldest.withdraw(edit books, edit series, to, taken)
    unpaid -= taken
    if oldest.amount() > 0 { @lots.push_front(oldest) }
  }
}

// Takes an owner's oldest money, and leaves every lot in its place, even one that's emptied.
pub fn Queue.take_oldest(edit self, owner: Size, amount: Amount) {
  proved require owner < @owner_count()
  spec before = (old self).items()

  claim has_lost_oldest(@items(), before, owner, amount)
  claim @owner_count() == (old self).owner_count()

  // The index numbers the lots from the first that ever came in, so it can still list some that
  // withdrawals have used up. Those have lower numbers than the lot that's now at the front.
  front_number = @index.lot_count - @lots.size
  var unpaid = amount
  while unpaid > 0 {
    invariant @index.lot_count == front_number + @lots.size
      and @index.owner_count() == (old self).owner_count()
    invariant is_indexed(@lots.items(), @index)
    invariant has_lost_oldest(@lots.items(), before, owner, amount - unpaid)

    number = @index.oldest(owner)
    if number >= front_number {
      unpaid -= @lots[number - front_number].take_own(owner, unpaid)
    }

    if unpaid > 0 { @index.pass(owner, number) }
  }
}

// The index leads to all of each owner's money.
spec fn is_indexed(lots: [Lot], index: LotIndex) -> Bool {
  front_number = index.lot_count - lots.size
  front_number >= 0 and every i, lot in lots {
    every owner in 0..index.owner_count() {
      lot.held(owner) == 0 or index.lists(owner, front_number + i)
    }
  }
}
