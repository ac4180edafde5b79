// One payment into the account, as first in, first out sees it.
import ./fund { Fund }
import ./ledger { Ledger }
import ./money { Amount, Money }
import ./pro_rata { Series, is_proportional }
import ./statement { Destination }
import ./steps { is_withdrawal }

// What's left of the payment.
pub type Lot = deposit(owner: Size, amount: Amount) | repayment(Fund)

pub fn Lot.amount(self) -> Amount {
  claim result == @total()

  match self {
    :deposit(_, amount) => amount
    :repayment(fund) => fund.amount()
  }
}

// Takes as much of one owner's money as there is, up to `limit`, and returns what it took.
pub fn Lot.take_own(edit self, owner: Size, limit: Amount) -> Amount {
  claim result == min(limit, (old self).held(owner))
    and @held(owner) == (old self).held(owner) - result
  claim @is_same_but_for(old self, owner)

  match edit self {
    :deposit(payer, left) => {
      if payer != owner { return 0 }
      taken = min(limit, left)
      left -= taken
      taken
    }
    :repayment(fund) => fund.take_own(owner, limit)
  }
}

// Charges the lot's owners for this much of it.
pub fn Lot.withdraw(
  edit self,
  edit books: Ledger,
  edit series: Series,
  to: Destination,
  amount: Amount,
) {
  spec before = old books

  claim is_withdrawal(before, books, to, amount) and @total() == (old self).total() - amount
  claim @is_left_of(old self)
  claim every owner, share in books.shares {
    before.shares[owner].in_account - share.in_account == (old self).held(owner) - @held(owner)
  }

  claim every owner: Int, last: Money {
    if last <= @total() { @held_last(owner, last) == (old self).held_last(owner, last) }
  }

  match edit self {
    :deposit(owner, left) => {
      books.charge(owner, to, amount)
      left -= amount
    }
    :repayment(fund) => fund.withdraw(edit books, edit series, to, amount)
  }
}

pub spec fn Lot.total(self) -> Money {
  claim result >= 0

  match self {
    :deposit(_, amount) => amount
    :repayment(fund) => fund.total()
  }
}

pub spec fn Lot.held(self, owner: Int) -> Money {
  claim 0 <= result <= @total()

  match self {
    :deposit(payer, amount) => if payer == owner { amount } else { 0 }
    :repayment(fund) => fund.held(owner)
  }
}

// How much of the lot's last `amount` this owner deposited.
pub spec fn Lot.held_last(self, owner: Int, amount: Money) -> Money {
  match self {
    :deposit(payer, left) if payer == owner => max(min(left, amount), 0)
    else => 0
  }
}

// The lot is of the same kind, and has lost only this owner's money, if any.
pub spec fn Lot.is_same_but_for(self, before: Lot, owner: Int) -> Bool {
  0 <= before.held(owner) - @held(owner) == before.total() - @total()
    and (every other: Int { other == owner or @held(other) == before.held(other) })
    and match (self, before) {
      (:deposit(payer, _), :deposit(was, _)) => payer == was
      (:repayment(_), :repayment(_)) => true
      else => false
    }
}

// Each owner has lost their proportion of what was taken from the lot, to within a penny.
pub spec fn Lot.is_left_of(self, before: Lot) -> Bool {
  taken = before.total() - @total()
  taken >= 0 and every owner: Int {
    had = before.held(owner)
    is_proportional((had - @held(owner)).units, taken.units, had.units, before.total().units)
  }
}
