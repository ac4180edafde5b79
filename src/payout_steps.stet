// What a payout may do to the ledger. Only claims use this module.
import ./ledger { Ledger, Share, position }
import ./money { Amount, Money }
import ./statement { Destination, firm }
import ./steps { is_pro_rata, is_withdrawal }

// The part of a payout that the client's own money in the account doesn't cover.
pub spec fn shortfall(client: Share, amount: Money) -> Money { max(amount - client.in_account, 0) }

// How much of that comes off the client's loss at one destination, once those ahead are used up.
pub spec fn given_up(client: Share, to: Destination, amount: Money) -> Money {
  min(max(shortfall(client, amount) - client.gone_before(position(to)), 0), client.at(to))
}

// The client's own money goes first, and then their losses. They keep all the rest.
pub spec fn has_been_paid(share: Share, before: Share, amount: Money) -> Bool {
  share.paid_in == before.paid_in
    and share.paid_out == before.paid_out + amount
    and share.paid_by_others == before.paid_by_others + shortfall(before, amount)
    and share.in_account == max(before.in_account - amount, 0)
    and every to: Destination { share.at(to) == before.at(to) - given_up(before, to, amount) }
}

// Up to `limit` of the owner's money has left the account, and they've got nothing back.
pub spec fn has_borne(share: Share, before: Share, limit: Money) -> Bool {
  charged = before.in_account - share.in_account
  share.paid_in == before.paid_in
    and share.has_same_payouts(before)
    and 0 <= charged <= limit
    and every to: Destination { 0 <= share.at(to) - before.at(to) <= charged }
}

// The amount leaves the account for the client. The others bear only what the client's own money
// doesn't cover, and as much as before is spent and in each asset.
pub spec fn is_payout(before: Ledger, after: Ledger, client: Int, amount: Money) -> Bool {
  after.has_taken_in(before, -amount)
    and firm < client < after.shares.size
    and has_been_paid(after.shares[client], before.shares[client], amount)
    and every owner, share in after.shares {
      owner == client
        or has_borne(share, before.shares[owner], shortfall(before.shares[client], amount))
    }
}

pub spec fn loss_at(losses: [Amount], to: Destination) -> Money {
  if position(to) < losses.size { losses[position(to)] } else { 0 }
}

// The first half of a payout: the client has been paid and has given up these losses, for which
// nobody has yet been charged.
pub spec fn is_half_paid(
  before: Ledger,
  after: Ledger,
  client: Int,
  amount: Money,
  losses: [Amount],
) -> Bool {
  opaque

  after.shares.size == before.shares.size
    and after.asset_count == before.asset_count
    and firm < client < after.shares.size
    and has_been_paid(after.shares[client], before.shares[client], amount)
    and (every other, share in after.shares { other == client or share == before.shares[other] })
    and losses.sum() == shortfall(before.shares[client], amount)
    and after.balance() == before.balance() - amount + losses.sum()
    and every to: Destination {
      loss_at(losses, to) == given_up(before.shares[client], to, amount)
        and after.total_at(to) == before.total_at(to) - loss_at(losses, to)
    }
}

// The second half: the owners have been charged for these losses.
pub spec fn has_taken_over(after: Ledger, before: Ledger, losses: [Amount]) -> Bool {
  after.shares.size == before.shares.size
    and after.asset_count == before.asset_count
    and after.balance() == before.balance() - losses.sum()
    and (every to: Destination {
      after.total_at(to) == before.total_at(to) + loss_at(losses, to)
    })
    and every owner, share in after.shares { has_borne(share, before.shares[owner], losses.sum()) }
}

// Each loss in turn was charged as the rolling method charges a withdrawal.
pub spec fn is_taken_over_pro_rata(books: Ledger, start: Ledger, losses: [Amount]) -> Bool {
  last = losses.last() else return books == start
  any before: Ledger, to: Destination {
    is_taken_over_pro_rata(before, start, losses[..losses.size - 1])
      and position(to) == losses.size - 1
      and is_withdrawal(before, books, to, last)
      and is_pro_rata(before, books, last)
  }
}

pub spec fn is_pro_rata_payout(before: Ledger, after: Ledger, client: Int, amount: Money) -> Bool {
  opaque

  any paid: Ledger, losses: List<Amount> {
    is_half_paid(before, paid, client, amount, losses)
      and is_taken_over_pro_rata(after, paid, losses)
  }
}

// Extends the second half by one loss.
pub proof fn take_over_next(
  start: Ledger,
  before: Ledger,
  after: Ledger,
  losses: [Amount],
  to: Destination,
) {
  require position(to) < losses.size
  require has_taken_over(before, start, losses[..position(to)]),
    is_withdrawal(before, after, to, losses[position(to)])
  claim has_taken_over(after, start, losses[..position(to) + 1])
}

pub proof fn take_over_next_pro_rata(
  start: Ledger,
  before: Ledger,
  after: Ledger,
  losses: [Amount],
  to: Destination,
) {
  require position(to) < losses.size
  require is_taken_over_pro_rata(before, start, losses[..position(to)]),
    is_withdrawal(before, after, to, losses[position(to)]),
    is_pro_rata(before, after, losses[position(to)])
  claim is_taken_over_pro_rata(after, start, losses[..position(to) + 1])
}

pub proof fn halves_make_a_payout(
  before: Ledger,
  paid: Ledger,
  after: Ledger,
  client: Int,
  amount: Money,
  losses: List<Amount>,
) {
  require is_half_paid(before, paid, client, amount, losses), has_taken_over(after, paid, losses)
  claim is_payout(before, after, client, amount)
}
