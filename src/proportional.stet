// Pari passu: the clients share the final remainder in proportion to what they're owed, whenever
// they paid it in. They share the assets and the loss in the same way.
//
// The firm can't simply join them, or its late deposits would restore client money. So the clients
// are first traced as one body, which bears each withdrawal with the firm by what each then holds.
import ./ledger { Ledger, Share, position }
import ./money { Amount, Money }
import ./pro_rata { Series, errors_add, is_nearly_proportional, is_proportional }
import ./rolling
import ./rules {
  accounts_for, client_ceiling, deposited, loses_by_what_is_owed, paid_to, shares_by_what_is_owed,
  withdrawn,
}
import ./statement { Destination, Movement, balance_after, firm }
import ./steps { is_reached }

// The owner that stands for all the clients together.
const body = 1

spec fn as_one_body(movements: [Movement]) -> [Movement] {
  movements.map(movement => match movement {
    :deposit(owner, amount) if owner != firm => :deposit(body, amount)
    :payout(_, amount) => :payout(body, amount)
    else => movement
  })
}

// The firm and the clients' body got through the statement by the rolling method's steps. The firm
// has just what that left it, and the clients have the rest between them, place by place.
pub spec fn is_reached_as_one_body(books: Ledger, movements: [Movement]) -> Bool {
  any pooled: Ledger {
    pooled.shares.size == 2
      and is_reached(pooled, as_one_body(movements), :pro_rata)
      and books.shares[firm].in_account == pooled.shares[firm].in_account
      and books.shares[1..].sum(share => share.in_account) == pooled.shares[body].in_account
      and every to: Destination {
        books.shares[firm].at(to) == pooled.shares[firm].at(to)
          and books.lost_to(to) == pooled.shares[body].at(to)
      }
  }
}

pub fn follow(movements: [Movement], owner_count: Size, asset_count: Size) -> Ledger {
  require owner_count > 0
  claim result.shares.size == owner_count and result.asset_count == asset_count
  claim accounts_for(result, movements)
  claim shares_by_what_is_owed(result.shares[1..])
  claim loses_by_what_is_owed(result.shares[1..])
  claim is_reached_as_one_body(result, movements)

  pooled = pool(movements, owner_count)
  traced = rolling.follow(pooled.movements, owner_count: 2, asset_count)
  var books = share_out(traced.shares[body], pooled.owed)
  add_payouts(edit books, pooled.paid_out)
  prove books.shares[firm].paid_in == 0
  prove every to: Destination { books.shares[firm].at(to) == 0 }
  add_firm(edit books, traced.shares[firm])
  prove books.shares[1..].map(share => share.paid_in - share.paid_out) == pooled.owed[1..]
  prove books.shares[1..].sum(share => share.paid_in.units - share.paid_out.units)
    == pooled.owed.sum(debt => debt.units)
  prove books.lost_to(:spent) == traced.shares[body].spent
  prove books.shares[1..].sum(share => share.spent.units) == traced.shares[body].spent.units
  books
}

// A statement with the clients as one body. The lists of amounts are by the owners' real numbers,
// and have 0 for the firm.
type Pooled {
  movements: List<Movement>,  // with the body in place of every client
  owed: List<Amount>,         // what each client is finally owed from the body
  paid_out: List<Amount>,     // what each was paid out of it
}

fn pool(movements: [Movement], owner_count: Size) -> Pooled {
  require owner_count > 0
  claim result.owed.size == owner_count and is_pooled(result, movements)
  claim result.movements == as_one_body(movements)

  zeros = List<Amount>.filled(owner_count, 0)
  var pooled = Pooled { movements: [], owed: zeros, paid_out: zeros }
  for at, movement in movements {
    invariant pooled.owed.size == owner_count and is_pooled(pooled, movements[..at])
    invariant pooled.movements == as_one_body(movements[..at])

    match movement {
      :deposit(owner, amount) if owner != firm => {
        pooled.movements.push(:deposit(body, amount))
        pooled.owed[owner] += amount
      }
      :payout(client, amount) => {
        pooled.movements.push(:payout(body, amount))
        pooled.owed[client] -= amount
        pooled.paid_out[client] += amount
      }
      else => pooled.movements.push(movement)
    }
  }

  pooled
}

spec fn is_pooled(pooled: Pooled, movements: [Movement]) -> Bool {
  owed = pooled.owed
  paid_out = pooled.paid_out
  owed.size > 0
    and paid_out.size == owed.size
    and owed[firm] == 0
    and paid_to(movements, firm) == paid_to(pooled.movements, firm) + paid_out[firm]
    and paid_out[firm] == 0
    and owed.sum() == deposited(pooled.movements, body) - paid_to(pooled.movements, body)
    and (every client in 1..owed.size {
      paid_out[client] == paid_to(movements, client)
        and owed[client] == deposited(movements, client) - paid_out[client]
    })
    and balance_after(pooled.movements) == balance_after(movements)
    and client_ceiling(pooled.movements) == client_ceiling(movements)
    and every to: Destination { withdrawn(pooled.movements, to) == withdrawn(movements, to) }
}

// Divides the body's share among the clients, as if each had paid in just what they're owed. The
// remainder is split first, and the rest of each client's money is then charged to the
// destinations, so that rounding leaves no penny over.
fn share_out(whole: Share, owed: [Amount]) -> Ledger {
  proved require owed.sum() == whole.owed()
  claim result.shares.size == owed.size and result.asset_count == whole.stakes.size
  claim result.balance() == whole.in_account
  claim every to: Destination { result.total_at(to) == whole.at(to) }
  claim every owner, share in result.shares { share.paid_in == owed[owner] and share.paid_out == 0 }
  claim pro_rata.is_split(result.holdings(), whole.in_account, owed)
  claim every owner, share in result.shares {
    is_nearly_proportional(
      share.spent.units,
      whole.spent.units,
      owed[owner].units,
      whole.owed().units,
    )
  }

  remainders = pro_rata.split_within_weights(whole.in_account, owed)
  losses = List<Amount>.filled_by(owed.size, owner => owed[owner] - remainders[owner])

  var books = Ledger.new(owed.size, whole.stakes.size)
  deposit_each(edit books, losses)
  spec lost = whole.owed() - whole.in_account
  prove books.balance() == lost
  prove every owner, loss in losses {
    is_proportional(loss.units, lost.units, owed[owner].units, whole.owed().units)
  }

  withdraw_all(edit books, whole)
  prove every owner, share in books.shares {
    is_nearly_proportional(
      share.spent.units,
      whole.spent.units,
      owed[owner].units,
      whole.owed().units,
    )
  } by {
    errors_add(
      share.spent.units,
      whole.spent.units,
      losses[owner].units,
      lost.units,
      owed[owner].units,
      whole.owed().units,
    )
  }

  deposit_each(edit books, remainders)
  books
}

// Records the money that each client paid in and has had back.
fn add_payouts(edit books: Ledger, payouts: [Amount]) {
  proved require payouts.size == books.shares.size
  spec before = old books

  claim books.has_taken_in(before, 0) and books.shares[firm] == before.shares[firm]
  claim every client in 1..payouts.size {
    has_had_back(books.shares[client], before.shares[client], payouts[client])
  }

  for client in 1..payouts.size {
    invariant books.has_taken_in(before, 0) and books.shares[firm] == before.shares[firm]
    invariant every i in 1..client { has_had_back(books.shares[i], before.shares[i], payouts[i]) }
    invariant every i in client..payouts.size { books.shares[i] == before.shares[i] }

    books.deposit(client, payouts[client])
    _ = books.pay_out(client, payouts[client])
  }
}

spec fn has_had_back(share: Share, before: Share, amount: Amount) -> Bool {
  share.paid_in == before.paid_in + amount
    and share.paid_out == before.paid_out + amount
    and share.in_account == before.in_account
    and every to: Destination { share.at(to) == before.at(to) }
}

fn deposit_each(edit books: Ledger, amounts: [Amount]) {
  proved require amounts.size == books.shares.size
  spec before = old books

  claim books.has_taken_in(before, amounts.sum())
  claim every owner, amount in amounts {
    has_paid(books.shares[owner], before.shares[owner], amount)
  }

  for owner, amount in amounts {
    invariant books.has_taken_in(before, amounts[..owner].sum())
    invariant every i in 0..owner { has_paid(books.shares[i], before.shares[i], amounts[i]) }
    invariant every i in owner..amounts.size { books.shares[i] == before.shares[i] }

    books.deposit(owner, amount)
  }
}

spec fn has_paid(share: Share, before: Share, amount: Amount) -> Bool {
  share.paid_in == before.paid_in + amount
    and share.paid_out == before.paid_out
    and share.in_account == before.in_account + amount
    and share.spent == before.spent
}

// Charges the owners, in proportion, for all that left the account from this share.
fn withdraw_all(edit books: Ledger, share: Share) {
  proved require books.asset_count == share.stakes.size
  spec before = old books

  claim books.shares.size == before.shares.size and books.asset_count == before.asset_count
  claim books.balance() == before.balance() - (share.owed() - share.in_account)
  claim every to: Destination { books.total_at(to) == before.total_at(to) + share.at(to) }
  claim every i in 0..books.shares.size {
    books.shares[i].paid_in == before.shares[i].paid_in
      and books.shares[i].paid_out == before.shares[i].paid_out
  }

  claim has_shared_spending(before, books, share.spent)

  var series = Series.new(books.shares.size)
  for done, destination in books.destinations() {
    invariant books.balance() == before.balance() - share.gone_before(done)
    invariant every to: Destination {
      books.total_at(to) == before.total_at(to) + if position(to) < done { share.at(to) } else { 0 }
    }

    invariant if done == 0 {
      books == before
    } else {
      has_shared_spending(before, books, share.spent)
    }

    rolling.withdraw(edit books, edit series, destination, share.gone_to(destination))
  }
}

// Each owner has spent their proportion of the amount, by what they held before.
spec fn has_shared_spending(before: Ledger, after: Ledger, amount: Money) -> Bool {
  after.shares.size == before.shares.size and every owner, share in after.shares {
    was = before.shares[owner]
    part = share.at(:spent) - was.at(:spent)
    is_proportional(part.units, amount.units, was.in_account.units, before.balance().units)
  }
}

fn add_firm(edit books: Ledger, share: Share) {
  proved require books.asset_count == share.stakes.size and share.paid_out == 0
  spec before = old books

  claim books.shares.size == before.shares.size and books.asset_count == before.asset_count
  claim books.balance() == before.balance() + share.in_account
  claim every to: Destination { books.total_at(to) == before.total_at(to) + share.at(to) }
  claim books.shares[firm].paid_out == before.shares[firm].paid_out
  claim books.shares[firm].in_account == before.shares[firm].in_account + share.in_account
  claim every to: Destination {
    books.shares[firm].at(to) == before.shares[firm].at(to) + share.at(to)
  }

  claim every client in 1..books.shares.size { books.shares[client] == before.shares[client] }

  books.deposit(firm, share.paid_in)
  for done, destination in books.destinations() {
    invariant books.balance() == before.balance() + share.paid_in - share.gone_before(done)
    invariant every to: Destination {
      books.total_at(to) == before.total_at(to) + if position(to) < done { share.at(to) } else { 0 }
    }

    books.charge(firm, destination, share.gone_to(destination))
  }
}
