// What one entry may do to the ledger, and what it means to get through a statement by such steps.
// Only claims use this module.
import ./ledger { Ledger, position }
import ./money { Amount, Money }
import ./payout_steps { is_payout, is_pro_rata_payout }
import ./pro_rata { is_proportional }
import ./statement { Destination, Movement, firm }

// Who may be charged for a withdrawal: anyone who has the money, or everyone in proportion.
pub type Charging = any_holder | pro_rata

// The books started empty, and each movement in turn changed them only as it may. So a rule about
// one step holds partway through a statement, and not just at its end.
pub spec fn is_reached(books: Ledger, movements: [Movement], charging: Charging) -> Bool {
  last = movements.last()
    else return every share in books.shares { share.paid_in == 0 and share.paid_by_others == 0 }
  any before: Ledger {
    is_reached(before, movements[..movements.size - 1], charging)
      and is_step(before, books, last, charging)
  }
}

pub spec fn is_step(before: Ledger, after: Ledger, movement: Movement, charging: Charging) -> Bool {
  opaque

  after.shares.size == before.shares.size
    and after.asset_count == before.asset_count
    and match movement {
      :deposit(owner, amount) => is_deposit(before, after, owner, amount)
      :repayment(amount) => is_repayment(before, after, amount)
      :withdrawal(to, amount) => is_withdrawal(before, after, to, amount)
        and (charging is :any_holder or is_pro_rata(before, after, amount))
      :payout(client, amount) => is_payout(before, after, client, amount)
        and (charging is :any_holder or is_pro_rata_payout(before, after, client, amount))
    }
}

// The payer has that much more in the account, and nothing else changes.
pub spec fn is_deposit(before: Ledger, after: Ledger, payer: Int, amount: Money) -> Bool {
  after.shares.size == before.shares.size
    and 0 <= payer < after.shares.size
    and every owner, share in after.shares {
      was = before.shares[owner]
      if owner == payer {
        share.in_account == was.in_account + amount
          and share.has_same_payouts(was)
          and share.spent == was.spent
          and share.stakes == was.stakes
      } else {
        share == was
      }
    }
}

// The amount moves from the owners' money in the account to the destination, and nowhere else.
pub spec fn is_withdrawal(before: Ledger, after: Ledger, to: Destination, amount: Money) -> Bool {
  after.has_withdrawn(before, to, amount) and every owner, share in after.shares {
    was = before.shares[owner]
    share.has_moved(was, to, was.in_account - share.in_account)
  }
}

// Each owner is charged in proportion to what they held just before, to within a penny.
pub spec fn is_pro_rata(before: Ledger, after: Ledger, amount: Money) -> Bool {
  after.shares.size == before.shares.size and every owner, share in after.shares {
    held = before.shares[owner].in_account
    charged = held - share.in_account
    charged <= amount
      and is_proportional(charged.units, amount.units, held.units, before.balance().units)
  }
}

// What the clients have lost to the first `count` destinations: spent money, and then the assets.
pub spec fn lost_before(books: Ledger, count: Int) -> Money {
  decreases max(count, 0)
  claim result >= 0

  if count <= 0 { return 0 }
  if count > books.asset_count + 1 { return lost_before(books, books.asset_count + 1) }
  last: Destination = if count == 1 { :spent } else { :asset(count - 2) }
  lost_before(books, count - 1) + books.lost_to(last)
}

// How much of a repayment is for one destination, once those ahead of it are made good in full.
pub spec fn restored_to(books: Ledger, to: Destination, amount: Money) -> Money {
  min(max(amount - lost_before(books, position(to)), 0), books.lost_to(to))
}

// The firm pays in. At each destination the clients get back their proportions of what's restored
// there, and the firm takes their place. What they don't need stays the firm's.
pub spec fn is_repayment(before: Ledger, after: Ledger, amount: Money) -> Bool {
  needed = min(amount, lost_before(before, before.asset_count + 1))
  after.has_favored_clients(before)
    and after.shares[firm].paid_in == before.shares[firm].paid_in + amount
    and after.shares[firm].has_same_payouts(before.shares[firm])
    and after.shares[firm].in_account == before.shares[firm].in_account + amount - needed
    and every to: Destination {
      restored = restored_to(before, to, amount)
      after.has_restored(before, to, restored)
        and after.shares[firm].at(to) == before.shares[firm].at(to) + restored
    }
}

// Whatever else is true of a step, no client gets back any spent money or stake unless it's a
// repayment or their own payout, or has more in the account unless they paid it in or it's a
// repayment. The firm's own deposit doesn't touch them.
pub proof fn only_repayments_restore(
  before: Ledger,
  after: Ledger,
  movement: Movement,
  charging: Charging,
  client: Int,
) {
  require is_step(before, after, movement, charging), firm < client < after.shares.size

  spec was = before.shares[client]
  spec share = after.shares[client]

  claim if movement is not :repayment(_)
      and not (movement is :payout(payee, _) and payee == client) {
    every to: Destination { share.at(to) >= was.at(to) }
  }

  claim if share.in_account > was.in_account {
    movement is :repayment(_) or (movement is :deposit(payer, _) and payer == client)
  }

  claim if movement is :deposit(payer, _) and payer != client { share == was }
}

// A payout that the client's own money covers takes nothing from anyone else.
pub proof fn covered_payout_harms_nobody(
  before: Ledger,
  after: Ledger,
  client: Size,
  amount: Amount,
  charging: Charging,
  other: Int,
) {
  require is_step(before, after, :payout(client, amount), charging)
  require client < before.shares.size, amount <= before.shares[client].in_account
  require 0 <= other < after.shares.size, other != client
  claim after.shares[other].in_account == before.shares[other].in_account
  claim every to: Destination { after.shares[other].at(to) == before.shares[other].at(to) }
}

// Extends a run by one movement.
pub proof fn reach_next(
  before: Ledger,
  after: Ledger,
  movements: [Movement],
  at: Int,
  charging: Charging,
) {
  require 0 <= at < movements.size
  require is_reached(before, movements[..at], charging),
    is_step(before, after, movements[at], charging)
  claim is_reached(after, movements[..at + 1], charging)
}
