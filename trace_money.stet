// The library: works out whose money remains in a mixed client account, and where the rest went.
// Build a `Statement` or read one with `parse_csv`, and then `follow` it by each `Method`.
// To count the assets at their worth, make a `Valuation` and apply it to each result.

pub module

import ./src/ledger
import ./src/money
import ./src/statement
import ./src/statement_csv
import ./src/tracing
import ./src/valuation

pub type Money = money.Money
pub type Amount = money.Amount

pub type Statement = statement.Statement
pub type Entry = statement.Entry
pub type Kind = statement.Kind
pub type Refusal = statement.Refusal
pub type Movement = statement.Movement
pub type Destination = statement.Destination

pub type BadLine = statement_csv.BadLine
pub type Problem = statement_csv.Problem

pub type Method = tracing.Method
pub type Tracing = tracing.Tracing
pub type Share = ledger.Share

pub type Worth = valuation.Worth
pub type BadWorth = valuation.BadWorth
pub type WorthProblem = valuation.WorthProblem
pub type Valuation = valuation.Valuation
pub type Valued = valuation.Valued
pub type Parts = valuation.Parts

// Reads a statement from CSV with the columns date, kind, amount and name.
pub fn parse_csv(text: Str) -> Statement fails BadLine { statement_csv.parse(text) }

// Returns each client's share, and the firm's.
pub fn follow(history: Statement, method: Method) -> Tracing {
  // So all that src/tracing.stet claims holds for the library's callers too.
  claim result == tracing.follow(history, method)

  tracing.follow(history, method)
}
