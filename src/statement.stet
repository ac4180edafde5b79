// The history of a mixed account. A Statement accepts only entries that can be traced, so tracing
// one never fails.
import time
import unicode
import ./money { Amount, Money }
import ./names { key_of }

// One line of the bank statement.
pub data Entry { date: time.Date, kind: Kind, amount: Money }

pub type Kind =
  | client_deposit(client: Text)
  | firm_deposit           // the firm's own money, which stays the firm's
  | repayment              // the firm's money, paid in to make good what clients have lost
  | withdrawal             // money that was spent, with nothing to follow it into
  | purchase(asset: Text)  // a withdrawal that paid for an asset, or for part of one
  | payout(client: Text)   // money that was paid to a client, or on their instructions

// Why an entry is refused.
pub type Refusal =
  | not_positive
  | no_name
  | out_of_order(previous: time.Date)
  | overdrawn(balance: Amount)
  | too_large
  | unknown_client
  | overpaid(owed: Amount)

pub Refusal is Shown {
  fn text(self) -> Text {
    match self {
      :not_positive => "the amount has to be more than 0"
      :no_name => "a client deposit has to name its client, and a purchase its asset"
      :out_of_order(previous) => "the date is before that of the entry above, {previous}"
      :overdrawn(balance) => "this takes out more than the {balance} that's in the account"
      :too_large => "the deposits add up to more than {Money.units(Int.max_value())}"
      :unknown_client => "a payout has to name a client who has already deposited"
      :overpaid(owed) => "this pays out more than the {owed} that the client is owed"
    }
  }
}

// Owners are numbered. The firm comes first, and then the clients in the order of their first
// deposits.
pub const firm = 0

// The owner number of the client who has this position in a statement's `clients()`.
fn owner_at(position: Size) -> Size {
  claim position_of(result) == position

  firm + 1 + position
}

spec fn position_of(owner: Int) -> Int { owner - 1 }

// Where a withdrawal went. Assets are numbered from 0, in the order of their first purchases.
pub type Destination = spent | asset(Size)

// An entry as tracing sees it, with numbers in place of names.
pub type Movement =
  | deposit(owner: Size, amount: Amount)
  | repayment(amount: Amount)
  | withdrawal(to: Destination, amount: Amount)
  | payout(client: Size, amount: Amount)

// Numbers the names in the order that they first appear, and keeps the first spelling of each.
type Register { names: List<Text> = [], numbers: Map<Text, Size> = Map() }
  claim every key, number in @numbers { number < @names.size and key_of(@names[number]) == key }

  claim every number, name in @names { @numbers.get(key_of(name)) == number }

fn Register.number(edit self, name: Str) -> Size fails Refusal {
  claim fails == is_nameless(name)
  claim if succeeds { is_listed_at(@names, old @names, result, name) }
  claim if fails { identical(self, old self) }

  spelling = unicode.trim(name)
  key = key_of(spelling)
  if key.is_empty() { fail :no_name }
  if @numbers.get(key) is some(known) { return known }

  number = @names.size
  @names.push(spelling)
  @numbers[key] = number
  number
}

fn Register.find(self, name: Str) -> Size? {
  claim match result {
    some(number) => is_listed_at(@names, @names, number, name)
    none => every listed in @names { key_of(listed) != key_of(unicode.trim(name)) }
  }

  @numbers.get(key_of(unicode.trim(name)))
}

spec fn is_nameless(name: Str) -> Bool { key_of(unicode.trim(name)).is_empty() }

// The name matches the one at this position and no other. The list is as it was before, unless the
// name is new and has been added at its end.
spec fn is_listed_at(names: [Text], before: [Text], position: Int, name: Str) -> Bool {
  spelling = unicode.trim(name)
  0 <= position < names.size
    and (every at, listed in names { (key_of(listed) == key_of(spelling)) == (at == position) })
    and if position < before.size {
      names == before
    } else {
      names[..position] == before and names.size == position + 1 and names[position] == spelling
    }
}

pub type Statement {
  pub readonly movements: List<Movement> = [],
  pub readonly balance: Amount = 0,
  total_paid_in: Amount = 0,
  owed: List<Amount> = [0],  // by owner number, so the first is the firm's own deposits
  last_date: time.Date? = none,
  client_register: Register = Register {},
  asset_register: Register = Register {},
}
  claim @balance == balance_after(@movements)
  claim @total_paid_in == @movements.sum(movement => match movement {
    :deposit(_, amount) | :repayment(amount) => amount
    :withdrawal(_, _) | :payout(_, _) => 0
  })

  claim @owed.size == @client_register.names.size + 1
  claim every owner, owed in @owed { owed == owed_to(@movements, owner) }

  // No money belongs to a client or an asset that isn't listed.
  claim every movement in @movements {
    has_known_numbers(movement, @client_register.names.size, @asset_register.names.size)
  }

spec fn has_known_numbers(movement: Movement, client_count: Int, asset_count: Int) -> Bool {
  match movement {
    :deposit(owner, _) => owner <= client_count
    :withdrawal(:asset(asset), _) => asset < asset_count
    :payout(client, _) => firm < client <= client_count
    else => true
  }
}

// What a bank would say is left.
pub spec fn balance_after(movements: [Movement]) -> Money {
  movements.sum(movement => match movement {
    :deposit(_, amount) | :repayment(amount) => amount
    :withdrawal(_, amount) | :payout(_, amount) => -amount
  })
}

// An owner's deposits, less their payouts.
pub spec fn owed_to(movements: [Movement], owner: Int) -> Money {
  movements.sum(movement => match movement {
    :deposit(payer, amount) if payer == owner => amount
    :payout(payee, amount) if payee == owner => -amount
    else => 0
  })
}

// Returns the statement of an empty account. Enter an opening balance as its owners' deposits.
pub fn Statement.new() -> Statement { Statement {} }

// The clients' names. The client at position i is owner i + 1.
pub fn Statement.clients(self) -> [Text] { @client_register.names }

pub fn Statement.assets(self) -> [Text] { @asset_register.names }

// The position in `assets()` of the asset that has this name.
pub fn Statement.find_asset(self, name: Str) -> Size? {
  claim match result {
    some(number) => is_listed_at(@assets(), @assets(), number, name)
    none => every listed in @assets() { key_of(listed) != key_of(unicode.trim(name)) }
  }

  @asset_register.find(name)
}

// Adds the next entry. Entries of the same day happened in the order that they're added.
pub fn Statement.add(edit self, entry: Entry) fails Refusal {
  claim succeeds == (old self).can_take(entry)
  claim if fails { identical(self, old self) }
  claim if succeeds { @last_date == entry.date }
  claim if succeeds {
    @balance == old @balance + if entry.kind.is_outgoing() { -entry.amount } else { entry.amount }
  }

  claim if succeeds {
    @movements.size == old @movements.size + 1
      and @movements[..@movements.size - 1] == old @movements
      and stands_for(@movements[@movements.size - 1], entry)
  }

  // The money goes to the client or the asset that the entry names, and nobody is renumbered.
  claim if succeeds {
    match (entry.kind, @movements[@movements.size - 1]) {
      (:client_deposit(name), :deposit(owner, _)) =>
        is_listed_at(@clients(), (old self).clients(), position_of(owner), name)
      (:payout(name), :payout(owner, _)) => @clients() == (old self).clients()
        and is_listed_at(@clients(), @clients(), position_of(owner), name)
      else => @clients() == (old self).clients()
    }
  }

  claim if succeeds {
    match (entry.kind, @movements[@movements.size - 1]) {
      (:purchase(name), :withdrawal(:asset(asset), _)) =>
        is_listed_at(@assets(), (old self).assets(), asset, name)
      else => @assets() == (old self).assets()
    }
  }

  if entry.amount <= 0 { fail :not_positive }
  amount: Amount = entry.amount
  if @last_date is some(previous) and entry.date < previous { fail :out_of_order(previous) }

  movement = @admit(entry.kind, amount)
  @record(movement)
  @last_date = entry.date
}

// Returns the movement for an entry, and lists its name if that's new. Listing comes after every
// check, so that a refused entry changes nothing.
fn Statement.admit(edit self, kind: Kind, amount: Amount) -> Movement fails Refusal {
  match kind {
    :client_deposit(name) => {
      @check_can_come_in(amount)
      client = owner_at(@client_register.number(name))
      if client == @owed.size { @owed.push(0) }
      :deposit(client, amount)
    }
    :firm_deposit => {
      @check_can_come_in(amount)
      :deposit(firm, amount)
    }
    :repayment => {
      @check_can_come_in(amount)
      :repayment(amount)
    }
    :withdrawal => {
      @check_can_go_out(amount)
      :withdrawal(:spent, amount)
    }
    :purchase(name) => {
      @check_can_go_out(amount)
      :withdrawal(:asset(@asset_register.number(name)), amount)
    }
    :payout(name) => {
      client = owner_at(@client_register.find(name) else fail :unknown_client)

      // This comes first, so that a payout which also overdraws is told what's owed.
      if amount > @owed[client] { fail :overpaid(@owed[client]) }
      @check_can_go_out(amount)
      :payout(client, amount)
    }
  }
}

// No sum that tracing makes is larger than all that's been paid in.
fn Statement.check_can_come_in(self, amount: Amount) fails Refusal {
  if @total_paid_in.checked_add(amount) is none { fail :too_large }
}

fn Statement.check_can_go_out(self, amount: Amount) fails Refusal {
  if amount > @balance { fail :overdrawn(@balance) }
}

// Adds a movement that `admit` has returned, and keeps the sums in step with it.
fn Statement.record(edit self, movement: Movement) {
  proved require has_known_numbers(movement, @clients().size, @assets().size)

  match movement {
    :deposit(owner, amount) => {
      @balance += amount
      @total_paid_in += amount
      @owed[owner] += amount
    }
    :repayment(amount) => {
      @balance += amount
      @total_paid_in += amount
    }
    :withdrawal(_, amount) => @balance -= amount
    :payout(client, amount) => {
      @balance -= amount
      @owed[client] -= amount
    }
  }

  @movements.push(movement)
}

// An entry is refused for the reasons in `Refusal`, and for no others.
spec fn Statement.can_take(self, entry: Entry) -> Bool {
  can_come_in = @total_paid_in.units + entry.amount.units <= Int.max_value()
  can_go_out = entry.amount <= @balance
  entry.amount > 0
    and not (@last_date is some(previous) and entry.date < previous)
    and match entry.kind {
      :client_deposit(client) => can_come_in and not is_nameless(client)
      :firm_deposit | :repayment => can_come_in
      :withdrawal => can_go_out
      :purchase(asset) => can_go_out and not is_nameless(asset)
      :payout(client) => can_go_out and any at, listed in @clients() {
        key_of(listed) == key_of(unicode.trim(client))
          and entry.amount <= owed_to(@movements, at + 1)
      }
    }
}

// The movement has the entry's amount and kind, so the firm's money is never taken for a client's,
// or for a repayment.
spec fn stands_for(movement: Movement, entry: Entry) -> Bool {
  match (entry.kind, movement) {
    (:client_deposit(_), :deposit(owner, amount)) => owner != firm and amount == entry.amount
    (:firm_deposit, :deposit(owner, amount)) => owner == firm and amount == entry.amount
    (:repayment, :repayment(amount)) => amount == entry.amount
    (:withdrawal, :withdrawal(:spent, amount)) => amount == entry.amount
    (:purchase(_), :withdrawal(:asset(_), amount)) => amount == entry.amount
    (:payout(_), :payout(client, amount)) => client != firm and amount == entry.amount
    else => false
  }
}

spec fn Kind.is_outgoing(self) -> Bool {
  match self {
    :client_deposit(_) | :firm_deposit | :repayment => false
    :withdrawal | :purchase(_) | :payout(_) => true
  }
}
