// Counts the assets at what they're now worth. Tracing is always at cost, and this comes after it.
import ./ledger { Share }
import ./money { Amount, Money }
import ./statement { Statement, firm }
import ./tracing { Tracing }

// What the asset of this name is now worth.
pub data Worth { asset: Text, amount: Amount }

// `position` is that of the first worth that's refused.
pub data BadWorth { position: Size, problem: WorthProblem }

pub type WorthProblem = never_bought | given_again

pub BadWorth is Shown {
  fn text(self) -> Text {
    match @problem {
      :never_bought => "the statement never buys this asset"
      :given_again => "this asset has already been given a worth"
    }
  }
}

// The worths of one statement's assets, in the order of its `assets()`. An asset that has none is
// worth its cost.
pub type Valuation { pub readonly worths: List<Amount?> }

pub fn Valuation.of(history: Statement, given: [Worth]) -> Valuation fails BadWorth {
  var worths = List<Amount?>.filled(history.assets().size, none)
  for position, worth in given {
    asset = history.find_asset(worth.asset) else fail BadWorth { position, problem: :never_bought }
    if worths[asset] is not none { fail BadWorth { position, problem: :given_again } }
    worths[asset] = worth.amount
  }

  Valuation { worths }
}

// Each owner's part of one asset's worth. `clients` is in the order of the statement's `clients()`.
pub data Parts { clients: List<Amount>, firm: Amount }

// One method's results with the assets at their worth. `assets` is in the order of the statement's
// `assets()`, and `recoveries` is in the order of its `clients()`.
pub data Valued { assets: List<Parts>, recoveries: List<Amount> }

// `traced` has to come from the same statement as the valuation.
pub fn Valuation.apply(self, traced: Tracing) -> Valued {
  require traced.firm.stakes.size == @worths.size

  assets = List.filled_by(@worths.size, asset => divide(@worths[asset], traced, asset))
  recoveries = List.filled_by(traced.clients.size, at => recovery(traced.clients[at], assets, at))
  Valued { assets, recoveries }
}

fn divide(given: Amount?, traced: Tracing, asset: Size) -> Parts {
  // The firm comes first, since a tie for an odd penny goes to the earlier owner.
  var stakes: List<Amount> = [traced.firm.stakes[asset]]
  for share in traced.clients { stakes.push(share.stakes[asset]) }

  worth = given else stakes.sum()
  parts =
    worth.split_by_weights(stakes.map(stake => stake.units)) else panic("an asset cost something")
  Parts { clients: parts[1..].map(part => part), firm: parts[firm] }
}

// An asset can be worth more than it cost, but nobody recovers more than they're owed.
fn recovery(share: Share, assets: [Parts], client: Size) -> Amount {
  // Worths aren't limited by the deposits, so together they may not fit in an amount.
  var pennies = i128(share.in_account.units)
  for parts in assets { pennies += parts.clients[client].units }
  Money.units(Int(min(pennies, share.owed().units)))
}
