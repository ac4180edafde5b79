// First in, first out (the rule in Clayton's Case): the oldest money leaves first.
import ./fund { Fund }
import ./ledger { Ledger, destination_at }
import ./money { Amount }
import ./payout_steps { halves_make_a_payout, has_taken_over, is_payout, take_over_next }
import ./pro_rata { Series }
import ./queue { Queue }
import ./queue_order { is_in_order, is_tail_but_for, is_tail_of, losing_oldest }
import ./queue_steps {
  is_charged_in_turn, is_payout_in_turn, is_queue_of, is_reached_in_turn, is_taken_over_in_turn,
  take_turn,
}
import ./rules { accounts_for, keeps_each_ceiling, keeps_newest_deposits }
import ./statement { Movement, balance_after }
import ./steps { is_reached, reach_next }

pub fn follow(movements: [Movement], owner_count: Size, asset_count: Size) -> Ledger {
  require owner_count > 0
  proved require balance_after(movements).units <= Int.max_value()
  claim result.shares.size == owner_count and result.asset_count == asset_count
  claim accounts_for(result, movements)
  claim keeps_each_ceiling(result.shares[1..], movements)
  claim is_reached(result, movements, :any_holder)
  claim keeps_newest_deposits(result, movements)
  claim is_charged_in_turn(result, movements)

  var books = Ledger.new(owner_count, asset_count), queue = Queue.new(owner_count)

  // All the repayments share a series, so that the odd penny of each doesn't fall the same way.
  var series = Series.new(owner_count)

  for at, movement in movements {
    // The claims hold of the statement so far, and the queue agrees with the books.
    invariant accounts_for(books, movements[..at])
    invariant keeps_each_ceiling(books.shares[1..], movements[..at])
    invariant is_reached(books, movements[..at], :any_holder)
    invariant is_queue_of(queue.items(), books)
    invariant queue.owner_count() == owner_count

    // This one leads to `keeps_newest_deposits`, and the next to `is_charged_in_turn`.
    invariant is_in_order(queue.items(), movements[..at])
    invariant is_reached_in_turn(books, queue.items(), movements[..at])

    spec before = books
    spec queued = queue.items()
    match movement {
      :deposit(owner, amount) => {
        books.deposit(owner, amount)
        queue.push(:deposit(owner, amount))
      }
      :repayment(amount) => queue.push(:repayment(Fund.new(books.repay(amount))))
      :withdrawal(to, amount) => queue.withdraw(edit books, edit series, to, amount)
      :payout(client, amount) => pay_out(edit books, edit queue, edit series, client, amount)
    }

    // This movement was one more allowed step.
    proof reach_next(before, books, movements, at, :any_holder)
    proof take_turn(before, books, queued, queue.items(), movements, at)
  }

  books
}

fn pay_out(
  edit books: Ledger,
  edit queue: Queue,
  edit series: Series,
  client: Size,
  amount: Amount,
) {
  proved require is_queue_of(queue.items(), books)
  proved require queue.owner_count() == books.shares.size
  spec before = old books
  spec queued = (old queue).items()

  claim is_payout(before, books, client, amount)
  claim is_payout_in_turn(before, books, queued, queue.items(), client, amount)
  claim is_queue_of(queue.items(), books)
  claim is_tail_but_for(queue.items(), queued, client, amount)
  claim queue.owner_count() == books.shares.size

  own = min(amount, books.shares[client].in_account)
  queue.take_oldest(client, own)
  losses = books.pay_out(client, amount)
  spec paid = books
  spec left = queue.items()
  proof losing_oldest(left, queued, client, own)

  take_over(edit books, edit queue, edit series, losses)

  // The client has been paid, and the others have now taken over what they gave up.
  proof halves_make_a_payout(before, paid, books, client, amount, losses)
}

fn take_over(edit books: Ledger, edit queue: Queue, edit series: Series, losses: [Amount]) {
  proved require is_queue_of(queue.items(), books)
  spec start = old books
  spec first = (old queue).items()

  claim has_taken_over(books, start, losses)
  claim is_taken_over_in_turn(books, queue.items(), start, first, losses)
  claim is_queue_of(queue.items(), books)
  claim is_tail_of(queue.items(), first)
  claim queue.owner_count() == (old queue).owner_count()

  for at, loss in losses {
    invariant has_taken_over(books, start, losses[..at])
    invariant is_taken_over_in_turn(books, queue.items(), start, first, losses[..at])

    spec before = books
    to = destination_at(at)
    queue.withdraw(edit books, edit series, to, loss)
    proof take_over_next(start, before, books, losses, to)
  }
}
