// Works out whose money remains in a mixed account, and where the rest went. Start here.
import ./fifo
import ./ledger { Ledger, Share }
import ./money { Amount }
import ./proportional
import ./queue_steps { is_charged_in_turn }
import ./rolling
import ./rules {
  client_ceiling, deposited, keeps_each_ceiling, keeps_newest_deposits, loses_by_what_is_owed,
  paid_to, shares_by_what_is_owed, spares_later_deposits, withdrawn,
}
import ./statement { Statement, firm }
import ./steps { is_reached }

pub table Method | title: Str {
  fifo           | "First in, first out"
  proportional   | "Proportional"
  rolling        | "Rolling"
}

// `clients` is in the order of the statement's `clients()`, and each share's `stakes` is in the
// order of its `assets()`.
pub data Tracing {
  clients: List<Share>,
  firm: Share,

  // How much of each client's payouts was other owners' money. The proportional method has none,
  // since it doesn't tell one client's money from another's until the end.
  paid_by_others: List<Amount>? = none,
}

spec fn Tracing.shows(self, books: Ledger) -> Bool {
  @firm == books.shares[statement.firm] and @clients == books.shares[1..]
}

pub fn follow(history: Statement, method: Method) -> Tracing {
  spec clients_hold = result.clients.sum(share => share.in_account)

  // The shares add up exactly to what remains.
  claim clients_hold + result.firm.in_account == history.balance

  // Each client's share accounts for all that they paid in.
  claim result.clients.size == history.clients().size
  claim every at, share in result.clients { share.paid_in == deposited(history.movements, at + 1) }
  claim every at, share in result.clients { share.paid_out == paid_to(history.movements, at + 1) }
  claim result.firm.paid_out == 0

  // With no withdrawal or purchase, every client recovers just what they're owed.
  claim if history.movements.all(movement => movement is not :withdrawal(_, _)) {
    every at, share in result.clients {
      share.recovery() == deposited(history.movements, at + 1) - paid_to(history.movements, at + 1)
    }
  }

  claim match result.paid_by_others {
    some(parts) =>
      method is not :proportional and parts == result.clients.map(share => share.paid_by_others)
    none => method is :proportional
  }

  // The stakes in each asset add up to its cost.
  claim every asset in 0..history.assets().size {
    result.clients.sum(share => share.at(:asset(asset))) + result.firm.at(:asset(asset))
      == withdrawn(history.movements, :asset(asset))
  }

  // The owners' spent money adds up to the withdrawals, which a payout doesn't add to.
  claim result.clients.sum(share => share.spent) + result.firm.spent
    == withdrawn(history.movements, :spent)

  // The firm's own deposits never lift the clients above the account's lowest balance.
  claim clients_hold <= client_ceiling(history.movements)
  claim method is :proportional or keeps_each_ceiling(result.clients, history.movements)

  // Each entry in turn changed each owner's share only as src/steps.stet allows, and under
  // first in, first out, as src/queue_steps.stet does.
  claim any books: Ledger {
    result.shows(books) and books.asset_count == history.assets().size and match method {
      :fifo => is_reached(books, history.movements, :any_holder)
        and keeps_newest_deposits(books, history.movements)
        and is_charged_in_turn(books, history.movements)
      :proportional => proportional.is_reached_as_one_body(books, history.movements)
      :rolling => is_reached(books, history.movements, :pro_rata)
    }
  }

  claim if method is :rolling { spares_later_deposits(result.clients, history.movements) }
  claim if method is :proportional { shares_by_what_is_owed(result.clients) }
  claim if method is :proportional { loses_by_what_is_owed(result.clients) }

  owner_count = history.clients().size + 1
  asset_count = history.assets().size
  books = match method {
    :fifo => fifo.follow(history.movements, owner_count, asset_count)
    :proportional => proportional.follow(history.movements, owner_count, asset_count)
    :rolling => rolling.follow(history.movements, owner_count, asset_count)
  }

  prove if history.movements.all(movement => movement is not :withdrawal(_, _)) {
    books.total_at(:spent) == 0
  }

  prove every share in books.shares { share.spent <= books.total_at(:spent) }
  clients = books.shares[1..]
  paid_by_others: List<Amount>? = if method is :proportional {
    none
  } else {
    clients.map(share => share.paid_by_others)
  }

  Tracing { clients: copy clients, firm: books.shares[firm], paid_by_others }
}
