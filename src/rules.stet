// What a tracing has to say about a statement, worked out from the movements alone. Only claims use
// this module.
import ./ledger { Ledger, Share }
import ./money { Money }
import ./pro_rata { is_nearly_proportional, is_proportional }
import ./statement { Destination, Movement, balance_after, firm }

pub spec fn deposited(movements: [Movement], owner: Int) -> Money {
  movements.sum(movement => match movement {
    :deposit(payer, amount) if payer == owner => amount
    else => 0
  })
}

pub spec fn paid_to(movements: [Movement], client: Int) -> Money {
  movements.sum(movement => match movement {
    :payout(payee, amount) if payee == client => amount
    else => 0
  })
}

pub spec fn withdrawn(movements: [Movement], destination: Destination) -> Money {
  movements.sum(movement => match movement {
    :withdrawal(to, amount) if to == destination => amount
    else => 0
  })
}

// The most that the clients together can have in the account (the lowest intermediate balance). It
// falls with the balance, and only their own deposits and the firm's repayments raise it again.
pub spec fn client_ceiling(movements: [Movement]) -> Money {
  last = movements.last() else return 0
  before = client_ceiling(movements[..movements.size - 1])
  match last {
    :deposit(owner, amount) => if owner == firm { before } else { before + amount }
    :repayment(amount) => before + amount
    :withdrawal(_, _) | :payout(_, _) => min(before, balance_after(movements))
  }
}

// What every method has to keep.
pub spec fn accounts_for(books: Ledger, movements: [Movement]) -> Bool {
  books.balance() == balance_after(movements)
    and books.balance() - books.shares[firm].in_account <= client_ceiling(movements)
    and (every to: Destination { books.total_at(to) == withdrawn(movements, to) })
    and books.shares[firm].paid_out == 0
    and (every owner, share in books.shares { share.paid_out == paid_to(movements, owner) })
    and every client in 1..books.shares.size {
      books.shares[client].paid_in == deposited(movements, client)
    }
}

// The least that a client can have in the account, which is what's left if they alone pay for
// every withdrawal and payout that's made while they have money there.
pub spec fn untouched(movements: [Movement], client: Int) -> Money {
  last = movements.last() else return 0
  before = untouched(movements[..movements.size - 1], client)
  match last {
    :deposit(owner, amount) => if owner == client { before + amount } else { before }
    :repayment(_) => before
    :withdrawal(_, amount) | :payout(_, amount) => max(before - amount, 0)
  }
}

// The most that a client can still have in the account: `client_ceiling` for one client. Money that
// they've lost no longer counts, and only a repayment brings it back.
pub spec fn most_held(movements: [Movement], client: Int) -> Money {
  last = movements.last() else return 0
  before = most_held(movements[..movements.size - 1], client)
  match last {
    :deposit(owner, amount) => if owner == client { before + amount } else { before }
    :repayment(amount) =>
      min(before + amount, deposited(movements, client) - paid_to(movements, client))
    :payout(payee, amount) if payee == client =>
      min(max(before - amount, 0), balance_after(movements))
    :withdrawal(_, _) | :payout(_, _) => min(before, balance_after(movements))
  }
}

// No client has more in the account than can still be theirs, whatever anyone else has paid in.
pub spec fn keeps_each_ceiling(clients: [Share], movements: [Movement]) -> Bool {
  every at, share in clients { share.in_account <= most_held(movements, at + 1) }
}

// The most that a client can have been charged for a destination. Each withdrawal to it, and each
// payout to someone else, can reach only what they could still have held by then.
pub spec fn exposure(movements: [Movement], client: Int, destination: Destination) -> Money {
  last = movements.last() else return 0
  earlier = movements[..movements.size - 1]
  reach: Money = match last {
    :withdrawal(to, amount) if to == destination => min(amount, most_held(earlier, client))
    :payout(payee, amount) if payee != client => min(amount, most_held(earlier, client))
    else => 0
  }

  exposure(earlier, client, destination) + reach
}

// No client is charged for a withdrawal or a payout that was made before their deposit.
pub spec fn spares_later_deposits(clients: [Share], movements: [Movement]) -> Bool {
  every at, share in clients {
    share.in_account >= untouched(movements, at + 1)
      and every to: Destination { share.at(to) <= exposure(movements, at + 1, to) }
  }
}

// How much of the last `amount` to come into the account was deposited by this owner.
pub spec fn deposited_last(movements: [Movement], owner: Int, amount: Money) -> Money {
  claim if amount <= 0 { result == 0 }

  last = movements.last() else return 0
  earlier = movements[..movements.size - 1]
  match last {
    :deposit(payer, paid) => deposited_last(earlier, owner, amount - paid)
      + if payer == owner { max(min(paid, amount), 0) } else { 0 }
    :repayment(paid) => deposited_last(earlier, owner, amount - paid)
    :withdrawal(_, _) | :payout(_, _) => deposited_last(earlier, owner, amount)
  }
}

// The oldest money has left first, so the balance is the last money to have come in, and whoever
// deposited part of that still has it, or has been paid it. As the shares add up to the balance,
// this settles all of them, unless there were payouts or part of the balance came from repayments.
pub spec fn keeps_newest_deposits(books: Ledger, movements: [Movement]) -> Bool {
  every owner, share in books.shares {
    share.in_account + share.paid_out >= deposited_last(movements, owner, balance_after(movements))
  }
}

// The clients share what they have left in the account in proportion to what they're owed.
pub spec fn shares_by_what_is_owed(clients: [Share]) -> Bool {
  remainder = clients.sum(share => share.in_account.units)
  owed = clients.sum(share => share.owed().units)
  every share in clients {
    is_proportional(share.in_account.units, remainder, share.owed().units, owed)
  }
}

// The clients bear their spent money in proportion to what they're owed. A recovery is all the
// rest, so it's in proportion too.
pub spec fn loses_by_what_is_owed(clients: [Share]) -> Bool {
  spent = clients.sum(share => share.spent.units)
  owed = clients.sum(share => share.owed().units)
  every share in clients {
    is_nearly_proportional(share.spent.units, spent, share.owed().units, owed)
  }
}
