// Counts the assets at what they're now worth. Tracing is always at cost, and this comes after it.
import ./money { Amount }
import ./statement { Statement }

// What the asset of this name is now worth.
pub data Worth { asset: Text, amount: Amount }

// `position` is that of the first worth that's refused.
pub data BadWorth { position: Size, problem: WorthProblem }

pub type WorthProblem = never_bought | given_again

pub BadWorth is Shown {
  fn text(self) -> Text {
    match @problem {
      :never_bought => "the statement never buys this asset"
      :given_again => "this asset has already been given a worth"
    }
  }
}

// The worths of one statement's assets, in the order of its `assets()`. An asset that has none is
// worth its cost.
pub type Valuation { pub readonly worths: List<Amount?> }

pub fn Valuation.of(history: Statement, given: [Worth]) -> Valuation fails BadWorth {
  var worths = List<Amount?>.filled(history.assets().size, none)
  for position, worth in given {
    asset = history.find_asset(worth.asset) else fail BadWorth { position, problem: :never_bought }
    if worths[asset] is not none { fail BadWorth { position, problem: :given_again } }
    worths[asset] = worth.amount
  }

  Valuation { worths }
}
