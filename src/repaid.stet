// What's left in the account of one repayment. It's all of one age, so its owners share its losses.
import ./ledger { Ledger }
import ./money { Amount, Money }
import ./pro_rata { Series }
import ./statement { Destination }

// Lists only the owners whom the repayment credited, in the order of their numbers. One whose part
// has run out stays listed, so that their rounding drift leaves with the rest of the money.
pub type Repaid { owners: List<Size> = [], holdings: List<Amount> = [] }
  claim @owners.size == @holdings.size

pub spec fn Repaid.total(self) -> Money {
  claim result >= 0

  @holdings.sum()
}

pub spec fn Repaid.held(self, owner: Int) -> Money {
  claim result >= 0

  at = @owners.find_where(listed => listed == owner) else return 0
  @holdings[at]
}

// `credits` has what the repayment gave each owner.
pub fn Repaid.new(credits: [Amount]) -> Repaid {
  var repaid = Repaid {}
  for owner, credit in credits {
    if credit > 0 {
      repaid.owners.push(owner)
      repaid.holdings.push(credit)
    }
  }

  repaid
}

pub fn Repaid.amount(self) -> Amount { @holdings.sum() }

// Charges the owners in proportion to what each still has here.
pub fn Repaid.withdraw(
  edit self,
  edit books: Ledger,
  edit series: Series,
  to: Destination,
  amount: Amount,
) {
  parts = series.split_among(amount, @holdings, to, at => @owners[at])
  for at, part in parts {
    books.charge(@owners[at], to, part)
    @holdings[at] -= part
  }
}
