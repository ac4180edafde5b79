// Compares the methods with slow, plain models that share none of their code.
import random
import ./generated {
  Client, Outside, Pennies, Step, account, affordable, owed_after, owner_count, paid_by_others,
  place_count, traced,
}
import ./tracing { Method }

// The clients, in the order of their first deposits.
fn clients_of(steps: [Step]) -> List<Int> {
  var clients = List<Int>()
  for step in steps {
    if step.action is :client_pays(client) { clients.push_unique(client) }
  }

  clients
}

// What's spent, and then the assets in the order of their first purchases.
fn destinations_of(steps: [Step]) -> List<Int> {
  var places: List<Int> = [1]
  for step in steps {
    if step.action is :takes_to(place) { places.push_unique(place) }
  }

  places
}

// Follows every payment through a queue, as the pennies that each owner has in it. Where a part
// isn't whole, it's rounded in the direction that the library took, which a later test checks.
fn fifo_model(steps: [Step]) -> List<List<Int>> {
  clients = clients_of(steps)
  destinations = destinations_of(steps)
  var queue = Deque<List<Int>>(), owned = List.filled(owner_count, List.filled(place_count, 0))
  for at, step in steps {
    var arriving = List.filled(owner_count, 0)
    match step.action {
      :client_pays(client) => arriving[client] = step.pennies
      :firm_pays => arriving[0] = step.pennies
      :firm_repays => arriving = repay_pennies(edit owned, step.pennies, clients, destinations)
      :takes_to(place) =>
        charge_oldest(edit queue, edit owned, place, step.pennies, traced(steps[..at + 1], :fifo))
      :pays_out(client) => {
        var rest = step.pennies
        for i in 0..queue.size {
          own = min(rest, queue[i][client])
          queue[i][client] -= own
          rest -= own
        }

        found = traced(steps[..at + 1], :fifo)
        for place in destinations {
          loss = min(rest, owned[client][place])
          owned[client][place] -= loss
          charge_oldest(edit queue, edit owned, place, loss, found)
          rest -= loss
        }
      }
    }

    if arriving.sum() > 0 { queue.push_back(arriving) }
  }

  for payment in queue {
    for owner, held in payment { owned[owner][account] += held }
  }

  owned
}

fn charge_oldest(
  edit queue: Deque<List<Int>>,
  edit owned: List<List<Int>>,
  place: Int,
  pennies: Int,
  found: [List<Int>],
) {
  var unpaid = pennies
  while unpaid > 0 {
    var oldest = queue.pop_front() else panic("the step is affordable")
    whole = oldest.sum()
    if whole == 0 { continue }

    taken = min(unpaid, whole)
    for owner, edit held in oldest {
      charged = found[owner][place] - owned[owner][place]
      part = charged.clamp(taken * held / whole, (taken * held).ceil_div(whole))
      held -= part
      owned[owner][place] += part
    }

    expect oldest.sum() == whole - taken
    unpaid -= taken
    if taken < whole { queue.push_front(oldest) }
  }
}

// Hands a repayment out a penny at a time, to whoever is furthest short of their proportion.
fn repay_pennies(
  edit owned: List<List<Int>>,
  pennies: Int,
  clients: [Int],
  destinations: [Int],
) -> List<Int> {
  var received = List.filled(owner_count, 0)
  received[0] = pennies
  for place in destinations {
    losses = clients.map(client => owned[client][place])
    restored = min(received[0], losses.sum())
    var short = losses.map(loss => loss * restored)
    for _ in 0..restored {
      neediest = short.find_min_by(gap => -gap) else panic("there are clients")
      short[neediest] -= losses.sum()
      owned[clients[neediest]][place] -= 1
      owned[0][place] += 1
      received[clients[neediest]] += 1
      received[0] -= 1
    }
  }

  received
}

// Follows fractions of a penny, and never rounds.
fn rolling_model(steps: [Step]) -> List<List<F64>> {
  destinations = destinations_of(steps)
  var owned = List.filled(owner_count, List.filled(place_count, 0.0))
  for step in steps {
    amount = F64(step.pennies)
    match step.action {
      :client_pays(client) => owned[client][account] += amount
      :firm_pays => owned[0][account] += amount
      :firm_repays => repay_fractions(edit owned, amount, destinations)
      :takes_to(place) => charge_fractions(edit owned, place, amount)
      :pays_out(client) => {
        var rest = amount
        for place in [account] + destinations {
          part = min(rest, owned[client][place])
          owned[client][place] -= part
          rest -= part
          if place != account { charge_fractions(edit owned, place, part) }
        }
      }
    }
  }

  owned
}

fn charge_fractions(edit owned: List<List<F64>>, place: Int, amount: F64) {
  // Floats can leave a speck of a payout to be charged to an empty account.
  if amount < 1e-6 { return }

  fraction = amount / owned.sum(owner => owner[account])
  for edit owner in owned {
    owner[place] += owner[account] * fraction
    owner[account] *= 1.0 - fraction
  }
}

fn repay_fractions(edit owned: List<List<F64>>, amount: F64, destinations: [Int]) {
  var left = amount
  for place in destinations {
    lost = owned[1..].sum(client => client[place])
    if lost <= 0.0 { continue }
    restored = min(left, lost)
    for client in 1..owner_count {
      part = owned[client][place] * restored / lost
      owned[client][place] -= part
      owned[client][account] += part
    }

    owned[0][place] += restored
    left -= restored
  }

  owned[0][account] += left
}

// Follows the clients as one, and shares what that has in each place by what each is finally owed.
fn proportional_model(steps: [Step]) -> List<List<F64>> {
  var owned = rolling_model(steps.map(step => match step.action {
    :client_pays(_) => Step { ..step, action: :client_pays(1) }
    :pays_out(_) => Step { ..step, action: :pays_out(1) }
    else => step
  }))

  owed = List.filled_by(owner_count, owner => owed_after(steps, owner))
  if owed.sum() == 0 { return owned }

  for place in 0..place_count {
    pooled = owned[1][place]
    for client in 1..owner_count {
      owned[client][place] = pooled * F64(owed[client]) / F64(owed.sum())
    }
  }

  owned
}

// Returns the largest difference in a place, in pennies.
fn gap(found: [List<Int>], exact: [List<F64>], place: Int) -> F64 {
  var largest = 0.0
  for owner, row in found {
    largest = max(largest, (F64(row[place]) - exact[owner][place]).abs())
  }

  largest
}

test "first in, first out matches a queue of payments" (drawn: List<Step>) {
  steps = affordable(drawn)
  expect traced(steps, :fifo) == fifo_model(steps)
}

test "while the account holds just one repayment, first in, first out is rolling, to the penny" (
  deposits: List<(Client, Pennies)>,
  rounds: List<(Pennies, List<(Outside, u8)>)>,
) {
  var steps = List<Step>()
  for (client, pennies) in deposits {
    steps += [
      Step { action: :client_pays(client), pennies },
      Step { action: :takes_to(1), pennies },
    ]
  }

  for (repaid, withdrawals) in rounds {
    steps = affordable(steps + [Step { action: :takes_to(1), pennies: 5000 }])
    steps.push(Step { action: :firm_repays, pennies: repaid })
    for (place, few) in withdrawals {
      steps.push(Step { action: :takes_to(place), pennies: 1 + Int(few) })
    }
  }

  steps = affordable(steps)
  expect traced(steps, :fifo) == traced(steps, :rolling)
}

// The proportional method rounds twice more than the rolling one, as it divides the clients' part.
fn expect_within(pennies: F64, steps: [Step]) {
  rolled = traced(steps, :rolling)
  shared = traced(steps, :proportional)
  exactly_rolled = rolling_model(steps)
  exactly_shared = proportional_model(steps)
  for place in 0..place_count {
    expect gap(rolled, exactly_rolled, place) < pennies
    expect gap(shared, exactly_shared, place) < pennies + 2.0
  }
}

// How many times over the withdrawals and payouts have emptied the account.
fn turnover(steps: [Step]) -> F64 {
  var times = 0.0, balance = 0
  for step in steps {
    if step.is_outgoing() {
      times += F64(step.pennies) / F64(balance)
      balance -= step.pennies
    } else {
      balance += step.pennies
    }
  }

  times
}

// No entry rounds by a whole penny. Beyond two pennies, the error can only grow with a repayment,
// which is rounded by itself, or as the account is emptied, which leaves no choice of whom to
// charge. A payout can hand one client's errors on to the others, and rounds each loss.
test "rolling and proportional match their exact fractions" (drawn: List<Step>) {
  steps = affordable(drawn)
  withdrawals = F64(steps.count(step => step.action is :takes_to(_)))
  repayments = F64(steps.count(step => step.action is :firm_repays))
  payouts = F64(steps.count(step => step.action is :pays_out(_)))
  expect_within(
    max(1.0, min(withdrawals, 2.0 + turnover(steps)) + repayments + 2.0 * payouts),
    steps,
  )
}

test "rounding doesn't build up anywhere over 20,000 entries" {
  var rng = random.new(each(1, 2, 3)), steps = List<Step>()
  for _ in 0..20_000 {
    step = match rng.below(100) {
      0 => Step { action: :firm_pays, pennies: 1 + rng.below(5000) }
      1..=3 => Step { action: :client_pays(1 + rng.below(4)), pennies: 1 + rng.below(5000) }
      else => Step { action: :takes_to(1 + rng.below(4)), pennies: 1 + rng.below(5) }
    }

    steps.push(step)
  }

  steps = affordable(steps)
  expect_within(2.0, steps)
  expect gap(traced(steps, :proportional), proportional_model(steps), account) < 2.0
}

test "rounding doesn't build up over 20,000 entries with payouts" {
  var rng = random.new(each(1, 2, 3)), steps = List<Step>()
  for _ in 0..20_000 {
    step = match rng.below(100) {
      0 => Step { action: :firm_pays, pennies: 1 + rng.below(5000) }
      1..=20 => Step { action: :client_pays(1 + rng.below(4)), pennies: 1 + rng.below(2000) }
      21..=40 => Step { action: :pays_out(1 + rng.below(4)), pennies: 1 + rng.below(5000) }
      else => Step { action: :takes_to(1 + rng.below(4)), pennies: 1 + rng.below(5) }
    }

    steps.push(step)
  }

  expect_within(2.0, affordable(steps))
}

type Few = List<Step> where it.size <= 8

// Standing orders are where rounding is likeliest to fall the same way every time.
test "rounding doesn't build up when the same entries repeat" (payers: Few, drawn: Few) {
  routine = drawn.filter(step => step.action is not :firm_repays | :pays_out(_))

  // Each round's money is all paid in at the start, so the account doesn't run dry.
  var round_deposits = payers.filter(step => step.action is :client_pays(_) | :firm_pays)
  for at, step in routine {
    round_deposits.push(Step { action: :client_pays(1 + at % 4), pennies: step.pennies })
  }

  var steps = List<Step>()
  for _ in 0..101 { steps += round_deposits }
  for _ in 0..100 { steps += routine }
  expect_within(2.0, steps)
}

test "an error that emptying the account forces on the stakes never spills into the account" {
  deposits: List<Step> = [
    Step { action: :client_pays(1), pennies: 1000 },
    Step { action: :client_pays(2), pennies: 1000 },
  ]

  // The clients take turns to lose a penny, and the assets take turns to get all that's left.
  var steps = List<Step>()
  for round in 0..100 {
    steps += deposits
    steps.push(Step { action: :takes_to(1), pennies: 1 })
    steps.push(Step { action: :takes_to(2 + round % 2), pennies: 1999 })
  }

  expect traced(steps, :rolling)[1..3] == [[0, 50, 49_950, 50_000, 0], [0, 50, 50_000, 49_950, 0]]

  steps += deposits + List.filled(100, Step { action: :takes_to(2), pennies: 1 })
  expect gap(traced(steps, :rolling), rolling_model(steps), account) <= 2.5
}

test "a last deposit of the firm's own changes nothing for any client" (
  drawn: List<Step>,
  pennies: Pennies,
  method: Method,
) {
  steps = affordable(drawn)
  later = steps + [Step { action: :firm_pays, pennies }]
  expect traced(later, method)[1..] == traced(steps, method)[1..]
}

test "partway through a statement, only a repayment gives a client anything back" (
  drawn: List<Step>,
  method: Method,
) {
  steps = affordable(drawn)
  var before = traced([], method)
  for at, step in steps {
    after = traced(steps[..at + 1], method)
    if step.action is :firm_pays { expect after[1..] == before[1..] }

    // The proportional method shares the losses out anew, so there the rule is of the clients'
    // total.
    if step.action is :pays_out(payee) {
      expect after[0][account] >= before[0][account] - step.pennies
      expect after[0][account] <= before[0][account]
      if method is not :proportional {
        for owner in 0..owner_count {
          expect after[owner][account] <= before[owner][account]
          for place in 1..place_count {
            expect owner == payee or after[owner][place] >= before[owner][place]
          }
        }
      }
    } else if step.action is not :firm_repays {
      for place in 1..place_count {
        expect after[1..].sum(client => client[place]) >= before[1..].sum(client => client[place])
        if method is not :proportional {
          for client in 1..owner_count { expect after[client][place] >= before[client][place] }
        }
      }
    }

    before = after
  }
}

test "a payout charges the others, to the penny, as withdrawals of the client's losses would" (
  drawn: List<Step>,
) {
  method = each(Method.fifo, :rolling)
  steps = affordable(drawn)
  var by_others = List.filled(owner_count, 0)
  for at, step in steps {
    :pays_out(client) = step.action else continue
    var had = traced(steps[..at], method)[client], rest = step.pennies, instead = copy steps[..at]
    by_others[client] += max(step.pennies - had[account], 0)
    for place in [account] + destinations_of(steps) {
      pennies = Pennies.of(min(rest, had[place])) else continue
      instead.push(Step {
        action: if place == account { step.action } else { :takes_to(place) },
        pennies,
      })

      had[place] -= pennies
      rest -= pennies
    }

    var expected = traced(instead, method)
    expected[client] = had
    expect traced(steps[..at + 1], method) == expected
  }

  expect paid_by_others(steps, method) == by_others
}

test "a payout that the client's own money covers takes nothing from anyone else" (
  drawn: List<Step>,
  client: Client,
  most: Pennies,
) {
  method = each(Method.fifo, :rolling)
  steps = affordable(drawn)
  var expected = traced(steps, method)
  pennies = Pennies.of(min(most, expected[client][account])) else return
  expected[client][account] -= pennies
  expect traced(steps + [Step { action: :pays_out(client), pennies }], method) == expected
}

test "all that a client is owed is in the account, in an asset or spent" (
  drawn: List<Step>,
  method: Method,
) {
  steps = affordable(drawn)
  found = traced(steps, method)
  for client in 1..owner_count { expect found[client].sum() == owed_after(steps, client) }
}

test "with no withdrawal or purchase, every client has just what they're owed" (
  drawn: List<Step>,
  method: Method,
) {
  steps = affordable(drawn.filter(step => step.action is not :takes_to(_)))
  found = traced(steps, method)
  for client in 1..owner_count {
    expect found[client] == [owed_after(steps, client), 0, 0, 0, 0]
  }
}
