import ./generated { Step, affordable, history_of, some_worths }
import ./helpers { paid_for, statement_of }
import ./statement { Kind }
import ./tracing { Method }

const ann = Kind.client_deposit("Ann")
const bo = Kind.client_deposit("Bo")

fn worths_of(pairs: [(Str, Amount)]) -> List<Worth> {
  pairs.map(((asset, amount)) => Worth { asset, amount })
}

fn three_assets() -> Statement {
  statement_of([
    (ann, 60),
    (:purchase("Yacht"), 10),
    (:purchase("Flat 2"), 20),
    (:purchase("Car"), 30),
  ])
}

test "a worth goes to the asset that it names, however that's spelled" {
  given = worths_of([("CAR", 0), (" fl\u{ad}at\u{a0} 2 ", 25)])
  expect Valuation.of(three_assets(), given).worths == [none, 25, 0]
}

test "a worth is refused for an asset that's never bought" {
  given = worths_of([("Car", 1), (each("Boat", "Flat2", "Ann", "", "\u{200b}"), 1)])
  expect Valuation.of(three_assets(), given) fails BadWorth { position: 1, problem: :never_bought }
}

test "an asset can't be given again, even at the same worth or after a worth of 0" {
  given = worths_of([("Car", 0), ("Yacht", 1), (" car", each(0, 5))])
  expect Valuation.of(three_assets(), given) fails BadWorth { position: 2, problem: :given_again }
}

fn valued(history: Statement, method: Method, given: [Worth]) -> Valued {
  Valuation.of(history, given).apply(tracing.follow(history, method))
}

test "a client's part counts in place of their stake, and other assets stay at cost" {
  history = statement_of([(ann, 100), (bo, 300), (:purchase("Yacht"), 200), (:purchase("Car"), 40)])
  expect valued(history, :rolling, worths_of([("Yacht", 120)])) == Valued {
    assets: [Parts { clients: [30, 90], firm: 0 }, Parts { clients: [10, 30], firm: 0 }],
    recoveries: [80, 240],
    surplus_pennies: [0, 0],
  }
}

test "a tie for an odd penny goes to the firm, and then to the client who first deposited" {
  history = statement_of([(bo, 1), (ann, 1), (:firm_deposit, 1), (:purchase("Van"), 3)])
  method = each(Method.all)
  expect valued(history, method, worths_of([("Van", 0.01)])).assets
    == [Parts { clients: [0, 0], firm: 0.01 }]
  expect valued(history, method, worths_of([("Van", 0.02)])).assets
    == [Parts { clients: [0.01, 0], firm: 0.01 }]
}

test "a gain makes up for spent money, but nobody recovers more than they're owed" {
  history = statement_of([
    (ann, 100),
    (bo, 100),
    (:purchase("Shares"), 120),
    (:withdrawal, 80),
    (:client_deposit("Cy"), 10),
    (:payout("Ann"), 10),
  ])

  expect valued(history, :fifo, worths_of([("Shares", 360)])) == Valued {
    assets: [Parts { clients: [270, 60, 30], firm: 0 }],
    recoveries: [90, 60, 10],
    surplus_pennies: [18000, 0, 2000],
  }
}

test "the largest worths don't overflow, even together" {
  most = Money.units(Int.max_value())
  history = statement_of([(ann, most), (:purchase("Yacht"), most - 0.01), (:purchase("Car"), 0.01)])
  whole = Parts { clients: [most], firm: 0 }
  expect valued(history, each(Method.all), worths_of([("Yacht", most), ("Car", most)]))
    == Valued { assets: [whole, whole], recoveries: [most], surplus_pennies: [most.units] }
}

// Hands a worth out a penny at a time, to whoever is furthest short of their proportion.
fn penny_by_penny(worth: Int, stakes: [Int]) -> List<Int> {
  var parts = List.filled(stakes.size, 0), short = stakes.map(stake => stake * worth)
  for _ in 0..worth {
    neediest = short.find_min_by(gap => -gap) else panic("there are owners")
    short[neediest] -= stakes.sum()
    parts[neediest] += 1
  }

  parts
}

test "the parts and recoveries match a plain model" (
  drawn: List<Step>,
  pennies: [u16?; 3],
  method: Method,
) {
  history = history_of(affordable(drawn))
  traced = tracing.follow(history, method)
  found = valued(history, method, some_worths(history, pennies))

  var held = traced.clients.map(share => share.in_account.units)
  for asset in 0..history.assets().size {
    worth = pennies[asset].map(given => Int(given)) else paid_for(history, asset).units
    stakes = ([traced.firm] + traced.clients).map(share => share.stakes[asset].units)
    parts = penny_by_penny(worth, stakes)
    expect ([found.assets[asset].firm] + found.assets[asset].clients).map(part => part.units)
      == parts
    for at, edit sum in held { sum += parts[at + 1] }
  }

  for at, share in traced.clients {
    expect found.recoveries[at].units == min(held[at], (share.paid_in - share.paid_out).units)
    expect found.surplus_pennies[at] == max(held[at] - (share.paid_in - share.paid_out).units, 0)
  }
}

test "giving an asset's cost as its worth changes nothing, whatever the others are worth" (
  drawn: List<Step>,
  pennies: [u16?; 3],
  method: Method,
) {
  history = history_of(affordable(drawn))
  var given = some_worths(history, pennies)
  before = valued(history, method, given)
  for asset, name in history.assets() {
    if pennies[asset] is none {
      given.push(Worth { asset: name, amount: paid_for(history, asset) })
      expect valued(history, method, given) == before
    }
  }

  expect valued(history, method, []).recoveries.map(amount => amount.units)
    == tracing.follow(history, method).clients.map(share => share.recovery().units)
}
