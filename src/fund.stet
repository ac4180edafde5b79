// Money in the account whose owners share its losses, such as what's left of one repayment.
import ./ledger { Ledger }
import ./money { Amount, Money }
import ./pro_rata { Series, is_proportional }
import ./statement { Destination }
import ./steps { is_withdrawal }

// Lists only the owners who began with a part, in the order of their numbers. One whose part
// has run out stays listed, so that their rounding drift leaves with the rest of the money.
pub type Fund { owners: List<Size>, holdings: List<Amount> }
  claim @owners.size == @holdings.size
  claim every i in 0..@owners.size {
    every j in 0..i { @owners[j] < @owners[i] }
  }

pub spec fn Fund.total(self) -> Money {
  claim result >= 0

  @holdings.sum()
}

pub spec fn Fund.held(self, owner: Int) -> Money {
  claim 0 <= result <= @total()

  at = @owners.find_where(listed => listed == owner) else return 0
  @holdings[at]
}

// `credits` has each owner's part.
pub fn Fund.new(credits: [Amount]) -> Fund {
  claim result.total() == credits.sum()
  claim every owner, credit in credits { result.held(owner) == credit }

  var owners = List<Size>(), holdings = List<Amount>()
  for owner, credit in credits {
    if credit > 0 {
      owners.push(owner)
      holdings.push(credit)
    }
  }

  Fund { owners, holdings }
}

pub fn Fund.amount(self) -> Amount {
  claim result == @total()

  @holdings.sum()
}

// Takes as much of one owner's part as there is, up to `limit`, and returns what it took.
pub fn Fund.take_own(edit self, owner: Size, limit: Amount) -> Amount {
  claim result == min(limit, (old self).held(owner)) and @total() == (old self).total() - result
  claim every other: Int {
    @held(other) == (old self).held(other) - if other == owner { result } else { 0 }
  }

  at = @owners.partition_point(listed => listed < owner)
  if @owners.get(at) != owner { return 0 }

  taken = min(limit, @holdings[at])
  @holdings[at] -= taken
  taken
}

// Charges the owners in proportion to what each still has here.
pub fn Fund.withdraw(
  edit self,
  edit books: Ledger,
  edit series: Series,
  to: Destination,
  amount: Amount,
) {
  spec before = old books

  claim is_withdrawal(before, books, to, amount) and @total() == (old self).total() - amount
  claim every owner, share in books.shares {
    before.shares[owner].in_account - share.in_account == (old self).held(owner) - @held(owner)
  }

  claim every owner: Int {
    had = (old self).held(owner)
    is_proportional((had - @held(owner)).units, amount.units, had.units, (old self).total().units)
  }

  parts = series.split_among(amount, @holdings, to, at => @owners[at])
  for at, part in parts {
    invariant is_withdrawal(before, books, to, parts[..at].sum())

    books.charge(@owners[at], to, part)
    @holdings[at] -= part
  }
}
