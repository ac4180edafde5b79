// Counts the assets at what they're now worth. Tracing is always at cost, and this comes after it.
import ./ledger { Share }
import ./money { Amount, Money }
import ./pro_rata { is_proportional }
import ./rules { withdrawn }
import ./statement { Statement, firm }
import ./tracing { Method, Tracing }

// What the asset of this name is now worth.
pub data Worth { asset: Text, amount: Amount }

// `position` is that of the first worth that's refused.
pub data BadWorth { position: Size, problem: WorthProblem }

pub type WorthProblem = never_bought | given_again

pub BadWorth is Shown {
  fn text(self) -> Text {
    match @problem {
      :never_bought => "the statement never buys this asset"
      :given_again => "this asset has already been given a worth"
    }
  }
}

// The worths of one statement's assets, in the order of its `assets()`. An asset that has none is
// worth its cost.
pub type Valuation { pub readonly worths: List<Amount?> }

pub fn Valuation.of(history: Statement, given: [Worth]) -> Valuation fails BadWorth {
  // Worths are refused just when one names no asset, or two name the same one.
  claim succeeds
    == ((every worth in given { history.find_asset(worth.asset) is not none })
      and given.all_distinct(worth => history.find_asset(worth.asset)))

  // Each worth goes to the asset that it names, and no other asset has one.
  claim if succeeds { result.worths.size == history.assets().size }
  claim if succeeds {
    every worth in given {
      history.find_asset(worth.asset) is some(asset) and result.worths[asset] == worth.amount
    }
  }

  claim if succeeds {
    every asset, amount in result.worths {
      amount is none or any worth in given { history.find_asset(worth.asset) == asset }
    }
  }

  var worths = List<Amount?>.filled(history.assets().size, none)
  for position, worth in given {
    invariant every done in given[..position] {
      history.find_asset(done.asset) is some(at) and worths[at] == done.amount
    }

    invariant every at, amount in worths {
      amount is none or any done in given[..position] { history.find_asset(done.asset) == at }
    }

    asset = history.find_asset(worth.asset) else fail BadWorth { position, problem: :never_bought }
    if worths[asset] is not none { fail BadWorth { position, problem: :given_again } }
    worths[asset] = worth.amount
  }

  Valuation { worths }
}

// Each owner's part of one asset's worth. `clients` is in the order of the statement's `clients()`.
pub data Parts { clients: List<Amount>, firm: Amount }

// One method's results with the assets at their worth. `assets` is in the order of the statement's
// `assets()`, and the others are in the order of its `clients()`. A recovery stops at what the
// client is owed, and any more is their surplus. That's in pennies, since worths aren't limited by
// the deposits, and together they may not fit in an amount.
pub data Valued { assets: List<Parts>, recoveries: List<Amount>, surplus_pennies: List<i128> }

// `traced` has to come from the same statement as the valuation.
pub fn Valuation.apply(self, traced: Tracing) -> Valued {
  require traced.firm.stakes.size == @worths.size
  claim result.assets.size == @worths.size and result.recoveries.size == traced.clients.size
  claim every asset, parts in result.assets { is_divided(parts, @worths[asset], traced, asset) }

  // A client's parts count in place of their stakes.
  claim every at, share in traced.clients {
    result.recoveries[at]
      == min(share.in_account + result.assets.sum(parts => parts.clients[at]), share.owed())
  }

  // However much the assets gain or lose, a client keeps their money in the account, and recovers
  // no more than they're owed.
  claim every at, share in traced.clients {
    share.in_account <= result.recoveries[at] <= share.paid_in - share.paid_out
  }

  // No penny of a client's drops out: what they don't recover is their surplus.
  claim result.surplus_pennies.size == traced.clients.size
  claim every at, share in traced.clients {
    result.surplus_pennies[at] >= 0
      and result.recoveries[at].units + result.surplus_pennies[at]
        == (share.in_account + result.assets.sum(parts => parts.clients[at])).units
  }

  assets = List.filled_by(@worths.size, asset => divide(@worths[asset], traced, asset))
  settled = List.filled_by(traced.clients.size, at => settle(traced.clients[at], assets, at))
  Valued {
    assets,
    recoveries: settled.map(client => client.recovery),
    surplus_pennies: settled.map(client => client.surplus_pennies),
  }
}

// The parts add up exactly to the asset's worth, and each is in proportion to its owner's stake.
spec fn is_divided(parts: Parts, given: Amount?, traced: Tracing, asset: Size) -> Bool {
  cost = cost_of(traced, asset)
  worth: Money = given else cost
  parts.clients.size == traced.clients.size
    and parts.firm + parts.clients.sum() == worth
    and is_proportional(
      parts.firm.units,
      worth.units,
      traced.firm.at(:asset(asset)).units,
      cost.units,
    )
    and every at, share in traced.clients {
      is_proportional(
        parts.clients[at].units,
        worth.units,
        share.at(:asset(asset)).units,
        cost.units,
      )
    }
}

spec fn cost_of(traced: Tracing, asset: Size) -> Money {
  traced.firm.at(:asset(asset)) + traced.clients.sum(share => share.at(:asset(asset)))
}

fn divide(given: Amount?, traced: Tracing, asset: Size) -> Parts {
  claim is_divided(result, given, traced, asset)
  claim if (given else cost_of(traced, asset)) == cost_of(traced, asset) {
    result.clients == traced.clients.map(share => share.stakes[asset])
  }

  // The firm comes first, since a tie for an odd penny goes to the earlier owner.
  stakes: List<Amount> =
    [traced.firm.stakes[asset]] + traced.clients.map(share => share.stakes[asset])
  prove stakes.sum() == cost_of(traced, asset)
  parts = pro_rata.split_any_amount(given else stakes.sum(), stakes)
  Parts { clients: copy parts[1..], firm: parts[firm] }
}

type Settlement { recovery: Amount, surplus_pennies: i128 }

// An asset can be worth more than it cost, but nobody recovers more than they're owed.
fn settle(share: Share, assets: [Parts], client: Size) -> Settlement {
  spec theirs = share.in_account + assets.sum(parts => parts.clients[client])

  claim result.recovery == min(theirs, share.owed())
  claim result.recovery.units + result.surplus_pennies == theirs.units

  var pennies = i128(share.in_account.units)
  for parts in assets { pennies += parts.clients[client].units }
  recovered = min(pennies, share.owed().units)
  Settlement { recovery: Money.units(Int(recovered)), surplus_pennies: pennies - recovered }
}

// Giving any of the assets their costs as their worths changes no recovery, whatever the others are
// worth.
pub proof fn giving_the_cost_changes_nothing(
  history: Statement,
  method: Method,
  before: Valuation,
  after: Valuation,
) {
  require before.worths.size == history.assets().size, after.worths.size == history.assets().size
  require every asset, worth in after.worths {
    worth == before.worths[asset]
      or (before.worths[asset] is none
        and worth is some(amount)
        and amount == withdrawn(history.movements, :asset(asset)))
  }

  claim if tracing.follow(history, method) returns found
      and before.apply(found) returns was
      and after.apply(found) returns now {
    now.recoveries == was.recoveries
  }

  if tracing.follow(history, method) returns found
      and before.apply(found) returns was
      and after.apply(found) returns now {
    prove every asset in 0..after.worths.size {
      cost_of(found, asset) == withdrawn(history.movements, :asset(asset))
    }

    prove every asset in 0..after.worths.size {
      now.assets[asset].clients == was.assets[asset].clients
    }
  }
}

// With every asset at its cost, the recoveries are those of a report without worths.
pub proof fn matches_the_recovery_at_cost(history: Statement, method: Method, worths: Valuation) {
  require worths.worths.size == history.assets().size
  require every asset, worth in worths.worths {
    worth is none
      or (worth is some(amount) and amount == withdrawn(history.movements, :asset(asset)))
  }

  claim if tracing.follow(history, method) returns found and worths.apply(found) returns valued {
    every at, share in found.clients { valued.recoveries[at] == share.recovery() }
  }

  if tracing.follow(history, method) returns found and worths.apply(found) returns valued {
    prove every share in found.clients { share.stakes.size == worths.worths.size }
    prove every asset in 0..worths.worths.size {
      cost_of(found, asset) == withdrawn(history.movements, :asset(asset))
    }

    prove every at, share in found.clients {
      valued.assets.map(parts => parts.clients[at]) == share.stakes
    }
  }
}
