// Where each owner's money is. Every method keeps its books here, and decides only who is charged
// for a withdrawal.
import ./money { Amount, Money }
import ./payout_steps { given_up, is_half_paid, loss_at }
import ./pro_rata { is_proportional }
import ./statement { Destination, firm }
import ./steps { is_deposit, is_repayment, lost_before, restored_to }

// Where one owner's money is. `stakes` has how much of it went into each asset.
pub type Share {
  pub readonly paid_in: Amount = 0,
  pub readonly paid_out: Amount = 0,
  pub readonly in_account: Amount = 0,
  pub readonly spent: Amount = 0,
  pub readonly stakes: List<Amount>,
  internal readonly paid_by_others: Amount = 0,  // the part of `paid_out` that wasn't their own
}
  claim @paid_in == @paid_out + @in_account + @spent + @stakes.sum()

// What the owner has paid in, less what they've been paid.
pub fn Share.owed(self) -> Amount { @paid_in - @paid_out }

// The owner's stakes in all the assets, at cost.
pub fn Share.in_assets(self) -> Money { @stakes.sum() }

// What the owner can get back: their money in the account, and in the assets at cost.
pub fn Share.recovery(self) -> Money {
  claim result == @paid_in - @paid_out - @spent
  claim 0 <= result <= @paid_in - @paid_out

  @in_account + @in_assets()
}

// `gone_to` for claims, with 0 for an asset that the statement doesn't have.
pub spec fn Share.at(self, destination: Destination) -> Money {
  match destination {
    :spent => @spent
    :asset(asset) => if asset < @stakes.size { @stakes[asset] } else { 0 }
  }
}

pub fn Share.gone_to(self, destination: Destination) -> Amount {
  claim result == @at(destination)

  match destination {
    :spent => @spent
    :asset(asset) => @stakes[asset]
  }
}

// How much of the share went to the first `count` destinations.
pub spec fn Share.gone_before(self, count: Int) -> Money {
  if 1 <= count <= @stakes.size + 1 { @spent + @stakes[..count - 1].sum() } else { 0 }
}

pub spec fn Share.has_same_payouts(self, before: Share) -> Bool {
  @paid_out == before.paid_out and @paid_by_others == before.paid_by_others
}

pub spec fn Share.has_moved(self, before: Share, destination: Destination, amount: Money) -> Bool {
  @paid_in == before.paid_in
    and @has_same_payouts(before)
    and @stakes.size == before.stakes.size
    and @in_account == before.in_account - amount
    and every to: Destination {
      @at(to) == before.at(to) + if to == destination { amount } else { 0 }
    }
}

fn Share.pay_in(edit self, amount: Amount) {
  @paid_in += amount
  @in_account += amount
}

fn Share.pay_out(edit self, amount: Amount, by_others: Amount) {
  @in_account -= amount
  @paid_out += amount
  @paid_by_others += by_others
}

// Moves money from the account to a destination, or back if the amount is negative.
fn Share.move_out(edit self, destination: Destination, amount: Money) {
  claim @has_moved(old self, destination, amount)

  @in_account -= amount
  match destination {
    :spent => @spent += amount
    :asset(asset) => @stakes[asset] += amount
  }
}

// Has a share for each owner, by their numbers in the statement.
pub type Ledger {
  pub readonly shares: List<Share>,
  pub readonly asset_count: Size,
  all_clients: Share,  // their total, so that a repayment can skip what's already been made good
}
  claim @shares.size > firm
  claim every share in @shares { share.stakes.size == @asset_count }
  claim @all_clients.stakes.size == @asset_count
  claim every to: Destination {
    @all_clients.at(to) == @shares[1..].sum(share => share.at(to))
  }

pub spec fn Ledger.balance(self) -> Money { @shares.sum(share => share.in_account) }

pub spec fn Ledger.total_at(self, to: Destination) -> Money { @shares.sum(share => share.at(to)) }

// How much of the clients' money is at a destination.
pub spec fn Ledger.lost_to(self, to: Destination) -> Money {
  claim result >= 0

  @shares[1..].sum(share => share.at(to))
}

// The totals show a withdrawal of this amount, and nobody has paid in or gained anything.
pub spec fn Ledger.has_withdrawn(
  self,
  before: Ledger,
  destination: Destination,
  amount: Money,
) -> Bool {
  @shares.size == before.shares.size
    and @asset_count == before.asset_count
    and @balance() == before.balance() - amount
    and (every to: Destination {
      @total_at(to) == before.total_at(to) + if to == destination { amount } else { 0 }
    })
    and every owner in 0..@shares.size {
      @shares[owner].paid_in == before.shares[owner].paid_in
        and @shares[owner].in_account <= before.shares[owner].in_account
    }
}

// The totals show that this amount has come in, and that nothing has left.
pub spec fn Ledger.has_taken_in(self, before: Ledger, amount: Money) -> Bool {
  @shares.size == before.shares.size
    and @asset_count == before.asset_count
    and @balance() == before.balance() + amount
    and every to: Destination { @total_at(to) == before.total_at(to) }
}

pub fn Ledger.new(owner_count: Size, asset_count: Size) -> Ledger {
  require owner_count > 0
  claim result.shares.size == owner_count and result.asset_count == asset_count
  claim every share in result.shares {
    share.paid_in == 0 and share.in_account == 0 and share.paid_by_others == 0
  }

  claim result.balance() == 0 and every to: Destination { result.total_at(to) == 0 }

  empty = Share { stakes: List.filled(asset_count, 0) }
  Ledger { shares: List.filled(owner_count, empty), asset_count, all_clients: empty }
}

// What each owner has in the account.
pub fn Ledger.holdings(self) -> List<Amount> { @shares.map(share => share.in_account) }

// A destination's place in `destinations`.
pub spec fn position(destination: Destination) -> Int {
  match destination {
    :spent => 0
    :asset(asset) => asset + 1
  }
}

pub fn destination_at(at: Size) -> Destination {
  claim position(result) == at

  if at == 0 { :spent } else { :asset(at - 1) }
}

// Everywhere that money can have gone: what was spent first, and then the assets, oldest first.
pub fn Ledger.destinations(self) -> List<Destination> {
  claim result.size == @asset_count + 1 and every i, to in result { position(to) == i }

  List.filled_by(@asset_count + 1, at => destination_at(at))
}

pub fn Ledger.deposit(edit self, owner: Size, amount: Amount) {
  claim is_deposit(old self, self, owner, amount)
  claim @has_taken_in(old self, amount)
  claim @shares[owner].paid_in == old @shares[owner].paid_in + amount
  claim @shares[owner].in_account == old @shares[owner].in_account + amount
  claim every to: Destination { @shares[owner].at(to) == (old self).shares[owner].at(to) }

  // A deposit, even the firm's, restores nothing to anyone else.
  claim every other in 0..@shares.size {
    other == owner or @shares[other] == (old self).shares[other]
  }

  @shares[owner].pay_in(amount)
  if owner != firm { @all_clients.pay_in(amount) }
}

// Charges an owner for their part of a withdrawal.
pub fn Ledger.charge(edit self, owner: Size, to: Destination, amount: Amount) {
  require amount <= @shares[owner].in_account
  claim @has_withdrawn(old self, to, amount)
  claim @shares[owner].has_moved((old self).shares[owner], to, amount)
  claim every other in 0..@shares.size {
    other == owner or @shares[other] == (old self).shares[other]
  }

  @shares[owner].move_out(to, amount)
  if owner != firm { @all_clients.move_out(to, amount) }
}

// Pays a client, first from their own money in the account.
//
// For the rest they give up that much of their losses, which this returns in the order of
// `destinations`, as far as they're needed. The books match the bank's again once the caller has
// charged each of those to the other owners, as a withdrawal.
pub fn Ledger.pay_out(edit self, client: Size, amount: Amount) -> List<Amount> {
  require client != firm, amount <= @shares[client].owed()
  spec before = old self
  spec was = before.shares[client]

  claim is_half_paid(before, self, client, amount, result)

  by_others: Amount = max(amount - @shares[client].in_account, 0)
  var losses = List<Amount>(), uncovered = by_others
  while uncovered > 0 {
    invariant losses.size <= @asset_count + 1
    invariant uncovered == by_others - losses.sum()
    invariant uncovered == max(by_others - was.gone_before(losses.size), 0)
    invariant uncovered > 0
      or every to: Destination { position(to) < losses.size or given_up(was, to, amount) == 0 }
    invariant @shares[client].in_account == was.in_account + losses.sum()
    invariant @shares[client].paid_in == was.paid_in and @shares[client].has_same_payouts(was)
    invariant every other, share in @shares { other == client or share == before.shares[other] }
    invariant @balance() == before.balance() + losses.sum()
    invariant every to: Destination {
      @shares[client].at(to) == was.at(to) - loss_at(losses, to)
        and @total_at(to) == before.total_at(to) - loss_at(losses, to)
        and (position(to) >= losses.size or loss_at(losses, to) == given_up(was, to, amount))
    }

    to = destination_at(losses.size)
    loss = min(uncovered, @shares[client].gone_to(to))
    @move_back(client, to, loss)
    losses.push(loss)
    uncovered -= loss
  }

  @shares[client].pay_out(amount, by_others)
  @all_clients.pay_out(amount, by_others)
  losses
}

fn Ledger.move_back(edit self, client: Size, from: Destination, amount: Amount) {
  require client != firm
  claim @shares.size == old @shares.size and @asset_count == old @asset_count
  claim @balance() == (old self).balance() + amount
  claim every to: Destination {
    @total_at(to) == (old self).total_at(to) - if to == from { amount } else { 0 }
  }

  claim @shares[client].has_moved((old self).shares[client], from, -amount)
  claim every other, share in @shares { other == client or share == (old self).shares[other] }

  @shares[client].move_out(from, -amount)
  @all_clients.move_out(from, -amount)
}

// Takes in a repayment, and returns how much of it went to each owner.
//
// It makes good the clients' spent money first, since nothing else can, and then their stakes in
// the assets. The firm takes over each loss or stake that it pays for, so that no client recovers
// the same money twice. What the clients don't need stays the firm's.
pub fn Ledger.repay(edit self, amount: Amount) -> List<Amount> {
  spec before = old self

  claim is_repayment(before, self, amount)
  claim @has_taken_in(before, amount) and @has_favored_clients(before)
  claim @shares[firm].in_account >= before.shares[firm].in_account
  claim result.size == @shares.size and every owner, credit in result {
    credit == @shares[owner].in_account - before.shares[owner].in_account
  }

  held = @holdings()
  @deposit(firm, amount)
  var unused = amount
  for done in 0..@asset_count + 1 {
    invariant @has_taken_in(before, amount) and @has_favored_clients(before)
    invariant @shares[firm].paid_in == before.shares[firm].paid_in + amount
    invariant @shares[firm].has_same_payouts(before.shares[firm])
    invariant @shares[firm].in_account == before.shares[firm].in_account + unused
    invariant unused == max(amount - lost_before(before, done), 0)
    invariant every to: Destination {
      if position(to) < done {
        @has_restored(before, to, restored_to(before, to, amount))
      } else {
        @has_left_alone(before, to)
      }
    }

    unused -= @make_good(destination_at(done), unused)
  }

  List.filled_by(held.size, owner => @shares[owner].in_account - held[owner])
}

// The clients have this much less at the destination, each in proportion to what they had there.
pub spec fn Ledger.has_restored(self, before: Ledger, to: Destination, amount: Money) -> Bool {
  @shares.size == before.shares.size
    and @lost_to(to) == before.lost_to(to) - amount
    and every client in 1..@shares.size {
      loss = before.shares[client].at(to)
      part = loss - @shares[client].at(to)
      is_proportional(part.units, amount.units, loss.units, before.lost_to(to).units)
    }
}

// Each client has just what they had at the destination.
pub spec fn Ledger.has_left_alone(self, before: Ledger, to: Destination) -> Bool {
  @shares.size == before.shares.size
    and every client in 1..@shares.size { @shares[client].at(to) == before.shares[client].at(to) }
}

// No client has paid in or been paid more, or has lost anything more from the account.
pub spec fn Ledger.has_favored_clients(self, before: Ledger) -> Bool {
  @shares.size == before.shares.size and every client in 1..@shares.size {
    @shares[client].paid_in == before.shares[client].paid_in
      and @shares[client].has_same_payouts(before.shares[client])
      and @shares[client].in_account >= before.shares[client].in_account
      and every to: Destination { @shares[client].at(to) <= before.shares[client].at(to) }
  }
}

// Uses up to `limit` of the firm's money to restore what the clients have lost to one destination,
// in proportion to their losses. Returns how much it used.
fn Ledger.make_good(edit self, to: Destination, limit: Amount) -> Amount {
  spec before = old self

  claim result == min(limit, before.lost_to(to))
  claim @has_restored(before, to, result)
  claim every other: Destination { other == to or @has_left_alone(before, other) }
  claim @has_taken_in(before, 0) and @has_favored_clients(before)
  claim @shares[firm].has_moved(before.shares[firm], to, result)

  restored = min(limit, @all_clients.gone_to(to))
  if restored == 0 { return 0 }

  losses = @shares[1..].map(share => share.gone_to(to))
  parts = pro_rata.split_within_weights(restored, losses)
  for at, part in parts {
    invariant @has_taken_in(before, 0)
    invariant @shares[firm].has_moved(before.shares[firm], to, parts[..at].sum())
    invariant every i in 1..at + 1 { @shares[i].has_moved(before.shares[i], to, -parts[i - 1]) }
    invariant every i in at + 1..@shares.size { @shares[i] == before.shares[i] }

    @restore(at + 1, to, part)
  }

  restored
}

// The firm's money in the account changes places with the client's at the destination.
fn Ledger.restore(edit self, client: Size, to: Destination, amount: Amount) {
  require client != firm
  claim @has_taken_in(old self, 0)
  claim @shares[firm].has_moved((old self).shares[firm], to, amount)
  claim @shares[client].has_moved((old self).shares[client], to, -amount)
  claim every other in 1..@shares.size {
    other == client or @shares[other] == (old self).shares[other]
  }

  @shares[firm].move_out(to, amount)
  @shares[client].move_out(to, -amount)
  @all_clients.move_out(to, -amount)
}
