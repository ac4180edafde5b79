// Turns generated steps into statements, whose clients and assets can appear in any order or not at
// all.
import unicode
import ./helpers { entry }
import ./ledger { Share }
import ./money { Money }
import ./statement { Kind, Statement }
import ./tracing { Method }
import ./valuation { Worth }

// Owner 0 is the firm. The places are the account, what's spent, and three assets.
pub const owner_count = 5
pub const place_count = 5
pub const account = 0

// One name starts another, and an asset has a client's name.
const owner_names: List<Text> = ["", "Zoë", "Ann", "Bo", "Ann Lee"]
const place_names: List<Text> = ["", "", "Yacht", "Bo", "Flat"]

pub type Client = Int where 1 <= it < owner_count
pub type Outside = Int where account < it < place_count
pub type Pennies = Int where 1 <= it <= 5000

pub type Action =
  | client_pays(Client)
  | firm_pays
  | firm_repays
  | takes_to(Outside)
  | pays_out(Client)

// If `is_respelled`, the name is in capitals and has spaces around it.
pub data Step { action: Action, pennies: Pennies, is_respelled: Bool = false }

// Cuts each withdrawal down to the balance, and each payout to what's owed too, since a statement
// refuses more.
pub fn affordable(steps: [Step]) -> List<Step> {
  var kept = List<Step>(), balance = 0, owed = List.filled(owner_count, 0)
  for step in steps {
    limit = match step.action {
      :takes_to(_) => balance
      :pays_out(client) => min(balance, owed[client])
      else => step.pennies
    }

    pennies = Pennies.of(min(step.pennies, limit)) else continue
    kept.push(Step { ..step, pennies })
    balance += if step.is_outgoing() { -pennies } else { pennies }
    if step.action is :client_pays(client) { owed[client] += pennies }
    if step.action is :pays_out(client) { owed[client] -= pennies }
  }

  kept
}

pub fn Step.is_outgoing(self) -> Bool { @action is :takes_to(_) | :pays_out(_) }

// A client's deposits less their payouts, in pennies.
pub fn owed_after(steps: [Step], client: Int) -> Int {
  steps.sum(step => match step.action {
    :client_pays(payer) if payer == client => step.pennies
    :pays_out(payee) if payee == client => -step.pennies
    else => 0
  })
}

pub fn Step.kind(self) -> Kind {
  match @action {
    :client_pays(client) => :client_deposit(@spelling(owner_names[client]))
    :firm_pays => :firm_deposit
    :firm_repays => :repayment
    :takes_to(1) => :withdrawal
    :takes_to(place) => :purchase(@spelling(place_names[place]))
    :pays_out(client) => :payout(@spelling(owner_names[client]))
  }
}

fn Step.spelling(self, name: Str) -> Text {
  if @is_respelled { " {unicode.upper(name)} " } else { name }
}

pub fn history_of(steps: [Step]) -> Statement {
  var history = Statement.new()
  for step in steps { history.add(entry(step.kind(), Money.units(step.pennies))) }
  history
}

// Gives a worth to some of the assets, the newest first.
pub fn some_worths(history: Statement, pennies: [u16?]) -> List<Worth> {
  var given = List<Worth>()
  for asset, name in reverse history.assets() {
    if pennies[asset] is some(worth) {
      given.push(Worth { asset: name, amount: Money.units(worth) })
    }
  }

  given
}

// Returns the pennies that each owner has in each place. It finds them by name, as a user would.
pub fn traced(steps: [Step], method: Method) -> List<List<Int>> {
  history = history_of(steps)
  found = tracing.follow(history, method)

  var owned = List.filled(owner_count, List.filled(place_count, 0))
  owned[0] = places(found.firm, history.assets())
  for at, client in history.clients() {
    owned[number_of(client, owner_names)] = places(found.clients[at], history.assets())
  }

  owned
}

// Returns the pennies of each owner's payouts that were other owners' money.
pub fn paid_by_others(steps: [Step], method: Method) -> List<Int> {
  history = history_of(steps)
  found = tracing.follow(history, method).paid_by_others else panic("the method gives them")

  var pennies = List.filled(owner_count, 0)
  for at, client in history.clients() { pennies[number_of(client, owner_names)] = found[at].units }
  pennies
}

fn places(share: Share, assets: [Text]) -> List<Int> {
  var pennies = List.filled(place_count, 0)
  pennies[account] = share.in_account.units
  pennies[1] = share.spent.units
  for at, asset in assets {
    pennies[number_of(asset, place_names)] = share.stakes[at].units
  }

  pennies
}

fn number_of(shown: Str, names: [Text]) -> Int {
  names.find_where(name => name == shown or unicode.upper(name) == shown)
    else panic("no step has the name {shown}")
}
