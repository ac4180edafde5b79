// First in, first out (the rule in Clayton's Case): the oldest money leaves first.
import ./ledger { Ledger }
import ./money { Amount, Money }
import ./queue { Lot, enqueue, has_grown, held, is_in_order, is_queue_of, is_tail_of }
import ./rules { accounts_for, keeps_each_ceiling, keeps_newest_deposits }
import ./statement { Destination, Movement, balance_after, firm }
import ./steps { is_reached, is_withdrawal, reach_next }

pub fn follow(movements: [Movement], owner_count: Size, asset_count: Size) -> Ledger {
  require owner_count > 0
  proved require balance_after(movements).units <= Int.max_value()
  claim result.shares.size == owner_count and result.asset_count == asset_count
  claim accounts_for(result, movements)
  claim keeps_each_ceiling(result.shares[1..], movements)
  claim is_reached(result, movements, :any_holder)
  claim keeps_newest_deposits(result, movements)

  var books = Ledger.new(owner_count, asset_count), lots = Deque<Lot>()
  for at, movement in movements {
    // The claims hold of the statement so far, and the queue agrees with both it and the books.
    invariant accounts_for(books, movements[..at])
    invariant keeps_each_ceiling(books.shares[1..], movements[..at])
    invariant is_reached(books, movements[..at], :any_holder)
    invariant is_queue_of(lots.items(), books)
    invariant is_in_order(lots.items(), movements[..at])

    spec before = books
    match movement {
      :deposit(owner, amount) => {
        books.deposit(owner, amount)
        enqueue(edit lots, owner, amount)
      }
      :repayment(amount) => queue_repayment(edit lots, books.repay(amount))
      :withdrawal(to, amount) => withdraw(edit books, edit lots, to, amount)
    }

    // This movement was one more allowed step.
    proof reach_next(before, books, movements, at, :any_holder)
  }

  books
}

// Restored money is as young as the repayment. The clients queue in their order, and the firm last.
fn queue_repayment(edit lots: Deque<Lot>, credits: [Amount]) {
  spec before = (old lots).items()

  claim has_grown(lots.items(), before, credits.sum())
  claim every owner, credit in credits { held(lots.items(), owner) == held(before, owner) + credit }

  for owner, amount in credits {
    invariant has_grown(
      lots.items(),
      before,
      if owner == 0 { 0 } else { credits[..owner].sum() - credits[firm] },
    )
    invariant every i, credit in credits {
      held(lots.items(), i) == held(before, i) + if firm < i < owner { credit } else { 0 }
    }

    if owner != firm { enqueue(edit lots, owner, amount) }
  }

  enqueue(edit lots, firm, credits[firm])
}

fn withdraw(edit books: Ledger, edit lots: Deque<Lot>, to: Destination, amount: Amount) {
  proved require is_queue_of(lots.items(), books)
  claim is_withdrawal(old books, books, to, amount)
  claim is_queue_of(lots.items(), books) and is_tail_of(lots.items(), (old lots).items())

  spec before = books
  spec queued = lots.items()
  var unpaid = amount
  while unpaid > 0 {
    invariant is_withdrawal(before, books, to, amount - unpaid)
    invariant is_queue_of(lots.items(), books)
    invariant is_tail_of(lots.items(), queued)

    oldest = lots.pop_front() else panic("a statement is never overdrawn")
    taken = min(unpaid, oldest.amount)
    books.charge(oldest.owner, to, taken)
    unpaid -= taken
    if taken < oldest.amount {
      lots.push_front(Lot { ..oldest, amount: oldest.amount - taken })
    }
  }
}
