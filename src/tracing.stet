// Works out whose money remains in a mixed account, and where the rest went. Start here.
import ./fifo
import ./ledger { Share }
import ./proportional
import ./rolling
import ./statement { Statement, firm }

pub table Method | title: Str {
  fifo           | "First in, first out"
  proportional   | "Proportional"
  rolling        | "Rolling"
}

// `clients` is in the order of the statement's `clients()`, and each share's `stakes` is in the
// order of its `assets()`.
pub data Tracing { clients: List<Share>, firm: Share }

pub fn follow(history: Statement, method: Method) -> Tracing {
  owner_count = history.clients().size + 1
  asset_count = history.assets().size
  books = match method {
    :fifo => fifo.follow(history.movements, owner_count, asset_count)
    :proportional => proportional.follow(history.movements, owner_count, asset_count)
    :rolling => rolling.follow(history.movements, owner_count, asset_count)
  }

  Tracing { clients: copy books.shares[1..], firm: books.shares[firm] }
}
