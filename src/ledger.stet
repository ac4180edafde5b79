// Where each owner's money is. Every method keeps its books here, and decides only who is charged
// for a withdrawal.
import ./money { Amount, Money }
import ./pro_rata
import ./statement { Destination, firm }

// Where one owner's money is. `stakes` has how much of it went into each asset.
pub type Share {
  pub readonly paid_in: Amount = 0,
  pub readonly in_account: Amount = 0,
  pub readonly spent: Amount = 0,
  pub readonly stakes: List<Amount>,
}
  claim @paid_in == @in_account + @spent + @stakes.sum()

// The owner's stakes in all the assets, at cost.
pub fn Share.in_assets(self) -> Money { @stakes.sum() }

// What the owner can get back: their money in the account, and in the assets at cost.
pub fn Share.recovery(self) -> Money {
  claim result == @paid_in - @spent
  claim 0 <= result <= @paid_in

  @in_account + @in_assets()
}

pub fn Share.gone_to(self, destination: Destination) -> Amount {
  match destination {
    :spent => @spent
    :asset(asset) => @stakes[asset]
  }
}

// Moves money from the account to a destination, or back if the amount is negative.
fn Share.move_out(edit self, destination: Destination, amount: Money) {
  @in_account -= amount
  match destination {
    :spent => @spent += amount
    :asset(asset) => @stakes[asset] += amount
  }
}

// Has a share for each owner, by their numbers in the statement.
pub type Ledger { pub readonly shares: List<Share>, pub readonly asset_count: Size }

pub fn Ledger.new(owner_count: Size, asset_count: Size) -> Ledger {
  empty = Share { stakes: List.filled(asset_count, 0) }
  Ledger { shares: List.filled(owner_count, empty), asset_count }
}

// Everywhere that money can have gone: what was spent first, and then the assets, oldest first.
pub fn Ledger.destinations(self) -> List<Destination> {
  List.filled_by(@asset_count + 1, i => if i == 0 { :spent } else { :asset(i - 1) })
}

pub fn Ledger.deposit(edit self, owner: Size, amount: Amount) {
  @shares[owner].paid_in += amount
  @shares[owner].in_account += amount
}

// Charges an owner for their part of a withdrawal.
pub fn Ledger.charge(edit self, owner: Size, to: Destination, amount: Amount) {
  require amount <= @shares[owner].in_account

  @shares[owner].move_out(to, amount)
}

// Takes in a repayment, and returns how much of it each owner now holds.
//
// It makes good the clients' spent money first, since nothing else can, and then their stakes in
// the assets. The firm takes over each loss or stake that it pays for, so that no client recovers
// the same money twice. What the clients don't need stays the firm's.
pub fn Ledger.repay(edit self, amount: Amount) -> List<Amount> {
  var credits = List<Amount>.filled(@shares.size, 0)
  @deposit(firm, amount)
  credits[firm] = amount

  for destination in @destinations() {
    if credits[firm] == 0 { break }

    var losses = @shares.map(share => share.gone_to(destination))
    losses[firm] = 0
    restored = min(credits[firm], losses.sum())
    @charge(firm, destination, restored)
    credits[firm] -= restored
    for owner, part in pro_rata.split(restored, losses) {
      @shares[owner].move_out(destination, -part)
      credits[owner] += part
    }
  }

  credits
}
