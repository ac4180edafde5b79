// First in, first out (the rule in Clayton's Case): the oldest money leaves first.
import ./fund { Fund }
import ./ledger { Ledger, destination_at }
import ./lot_index { LotIndex }
import ./money { Amount, Money }
import ./payout_steps { halves_make_a_payout, has_taken_over, is_payout, take_over_next }
import ./pro_rata { Series }
import ./queue {
  Lot, is_charged_in_turn, is_drawn_from, is_in_order, is_indexed, is_payout_in_turn, is_queue_of,
  is_reached_in_turn, is_remnant_of, is_tail_but_for, is_tail_of, is_taken_over_in_turn,
  losing_oldest, take_oldest, take_turn,
}
import ./rules { accounts_for, keeps_each_ceiling, keeps_newest_deposits }
import ./statement { Destination, Movement, balance_after }
import ./steps { is_reached, is_withdrawal, reach_next }

pub fn follow(movements: [Movement], owner_count: Size, asset_count: Size) -> Ledger {
  require owner_count > 0
  proved require balance_after(movements).units <= Int.max_value()
  claim result.shares.size == owner_count and result.asset_count == asset_count
  claim accounts_for(result, movements)
  claim keeps_each_ceiling(result.shares[1..], movements)
  claim is_reached(result, movements, :any_holder)
  claim keeps_newest_deposits(result, movements)
  claim is_charged_in_turn(result, movements)

  var books = Ledger.new(owner_count, asset_count), lots = Deque<Lot>()

  // All the repayments share a series, so that the odd penny of each doesn't fall the same way.
  var series = Series.new(owner_count)

  var index = LotIndex.new(owner_count)
  for at, movement in movements {
    // The claims hold of the statement so far, and the queue agrees with both it and the books.
    invariant accounts_for(books, movements[..at])
    invariant keeps_each_ceiling(books.shares[1..], movements[..at])
    invariant is_reached(books, movements[..at], :any_holder)
    invariant is_queue_of(lots.items(), books)
    invariant is_in_order(lots.items(), movements[..at])
    invariant is_reached_in_turn(books, lots.items(), movements[..at])
    invariant is_indexed(lots.items(), index) and index.owner_count() == owner_count

    spec before = books
    spec queued = lots.items()
    match movement {
      :deposit(owner, amount) => {
        books.deposit(owner, amount)
        lots.push_back(:deposit(owner, amount))
        index.add_deposit(owner)
      }
      :repayment(amount) => {
        lots.push_back(:repayment(Fund.new(books.repay(amount))))
        index.add_repayment()
      }
      :withdrawal(to, amount) => withdraw(edit books, edit lots, edit series, to, amount)
      :payout(client, amount) =>
        pay_out(edit books, edit lots, edit index, edit series, client, amount)
    }

    // This movement was one more allowed step.
    proof reach_next(before, books, movements, at, :any_holder)
    proof take_turn(before, books, queued, lots.items(), movements, at)
  }

  books
}

fn pay_out(
  edit books: Ledger,
  edit lots: Deque<Lot>,
  edit index: LotIndex,
  edit series: Series,
  client: Size,
  amount: Amount,
) {
  proved require is_queue_of(lots.items(), books)
  proved require is_indexed(lots.items(), index), index.owner_count() == books.shares.size
  spec before = old books
  spec queued = (old lots).items()

  claim is_payout(before, books, client, amount)
  claim is_payout_in_turn(before, books, queued, lots.items(), client, amount)
  claim is_queue_of(lots.items(), books) and is_remnant_of(lots.items(), queued)
  claim is_tail_but_for(lots.items(), queued, client, amount)
  claim is_indexed(lots.items(), index) and index.owner_count() == books.shares.size

  own = min(amount, books.shares[client].in_account)
  take_oldest(edit lots, edit index, client, own)
  losses = books.pay_out(client, amount)
  spec paid = books
  spec left = lots.items()
  proof losing_oldest(left, queued, client, own)

  take_over(edit books, edit lots, edit series, losses)

  // The client has been paid, and the others have now taken over what they gave up.
  proof halves_make_a_payout(before, paid, books, client, amount, losses)
}

fn take_over(edit books: Ledger, edit lots: Deque<Lot>, edit series: Series, losses: [Amount]) {
  proved require is_queue_of(lots.items(), books)
  spec start = old books
  spec first = (old lots).items()

  claim has_taken_over(books, start, losses)
  claim is_taken_over_in_turn(books, lots.items(), start, first, losses)
  claim is_queue_of(lots.items(), books)
  claim is_tail_of(lots.items(), first) and is_remnant_of(lots.items(), first)

  for at, loss in losses {
    invariant has_taken_over(books, start, losses[..at])
    invariant is_taken_over_in_turn(books, lots.items(), start, first, losses[..at])

    spec before = books
    to = destination_at(at)
    withdraw(edit books, edit lots, edit series, to, loss)
    proof take_over_next(start, before, books, losses, to)
  }
}

fn withdraw(
  edit books: Ledger,
  edit lots: Deque<Lot>,
  edit series: Series,
  to: Destination,
  amount: Amount,
) {
  proved require is_queue_of(lots.items(), books)
  claim is_withdrawal(old books, books, to, amount)
  claim is_queue_of(lots.items(), books) and is_tail_of(lots.items(), (old lots).items())
  claim is_drawn_from(lots.items(), (old lots).items())
  claim is_remnant_of(lots.items(), (old lots).items())

  spec before = books
  spec queued = lots.items()
  var unpaid = amount
  while unpaid > 0 {
    invariant is_withdrawal(before, books, to, amount - unpaid)
    invariant is_queue_of(lots.items(), books)
    invariant is_tail_of(lots.items(), queued)
    invariant lots.size <= queued.size
    invariant unpaid == 0 or lots.items() == queued[queued.size - lots.size..]

    var oldest = lots.pop_front() else panic("a statement is never overdrawn")
    taken = min(unpaid, oldest.amount())
    take_from(edit books, edit oldest, edit series, to, taken)
    unpaid -= taken
    if oldest.amount() > 0 { lots.push_front(oldest) }
  }
}

fn take_from(
  edit books: Ledger,
  edit lot: Lot,
  edit series: Series,
  to: Destination,
  amount: Amount,
) {
  spec before = old books

  claim is_withdrawal(before, books, to, amount) and lot.total() == (old lot).total() - amount
  claim lot.is_left_of(old lot)
  claim every owner, share in books.shares {
    before.shares[owner].in_account - share.in_account == (old lot).held(owner) - lot.held(owner)
  }

  claim every owner: Int, last: Money {
    if last <= lot.total() {
      lot.held_last(owner, last) == (old lot).held_last(owner, last)
    }
  }

  match edit lot {
    :deposit(owner, left) => {
      books.charge(owner, to, amount)
      left -= amount
    }
    :repayment(fund) => fund.withdraw(edit books, edit series, to, amount)
  }
}
