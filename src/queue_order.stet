// Why the balance is the last money to have come in. Only claims use this module.
//
// It all serves one claim, `rules.keeps_newest_deposits`, which is about the statement's end and
// doesn't mention the queue. That follows from `is_in_order`, which holds after every entry. A
// withdrawal keeps it true by `is_tail_of`, and a payout by the looser `is_tail_but_for`.
import ./lot { Lot }
import ./money { Money }
import ./queue_steps { has_lost_oldest, held, total }
import ./rules { deposited_last, paid_to }
import ./statement { Movement }

// How much of the last `amount` in the queue this owner deposited.
pub spec fn held_last(lots: [Lot], owner: Int, amount: Money) -> Money {
  claim 0 <= result <= held(lots, owner)
  claim if amount <= 0 { result == 0 }

  last = lots.last() else return 0
  held_last(lots[..lots.size - 1], owner, amount - last.total()) + last.held_last(owner, amount)
}

// The queue has the deposits in the order that they came in, apart from what's been paid out.
pub spec fn is_in_order(lots: [Lot], movements: [Movement]) -> Bool {
  every owner: Int, amount: Money {
    if amount <= total(lots) {
      deposited_last(movements, owner, amount)
        <= held_last(lots, owner, amount) + paid_to(movements, owner)
    }
  }
}

// The queue has lost only money that was ahead of all that's left in it.
pub spec fn is_tail_of(lots: [Lot], before: [Lot]) -> Bool {
  every owner: Int, amount: Money {
    if amount <= total(lots) {
      held_last(lots, owner, amount) == held_last(before, owner, amount)
    }
  }
}

// At the back of the queue, everyone has at least what they had, except that up to `paid` of the
// client's money may have gone. It's only a bound, as older money moves back to fill the gaps.
pub spec fn is_tail_but_for(lots: [Lot], before: [Lot], client: Int, paid: Money) -> Bool {
  every owner: Int, amount: Money {
    if amount <= total(lots) {
      held_last(before, owner, amount)
        <= held_last(lots, owner, amount) + if owner == client { paid } else { 0 }
    }
  }
}

// Taking one owner's money out of the queue takes nobody else's, and only moves theirs back.
pub proof fn others_keep_theirs(
  lots: [Lot],
  before: [Lot],
  client: Int,
  owner: Int,
  last: Money,
  more: Money,
) {
  require lots.size == before.size, last <= more
  require every i, lot in lots { lot.is_same_but_for(before[i], client) }
  claim total(before) - total(lots) == held(before, client) - held(lots, client)
  claim owner == client or held(lots, owner) == held(before, owner)
  claim held_last(before, owner, last) - held_last(lots, owner, more)
    <= held(before, owner) - held(lots, owner)

  if lots.size > 0 {
    end = lots.size - 1
    others_keep_theirs(
      lots[..end],
      before[..end],
      client,
      owner,
      last - before[end].total(),
      more - lots[end].total(),
    )
  }
}

pub proof fn losing_oldest(lots: [Lot], before: [Lot], client: Int, amount: Money) {
  require has_lost_oldest(lots, before, client, amount)
  claim total(lots) == total(before) - amount

  claim every owner: Int { owner == client or held(lots, owner) == held(before, owner) }

  claim is_tail_but_for(lots, before, client, amount)

  prove every owner: Int, last: Money {
    held_last(before, owner, last)
      <= held_last(lots, owner, last) + if owner == client { amount } else { 0 }
  } by {
    others_keep_theirs(lots, before, client, owner, last, last)
  }
}

// The oldest lot is reached only after all the others.
pub proof fn oldest_is_last_reached(oldest: Lot, rest: [Lot], owner: Int, amount: Money) {
  about held_last([oldest] + rest, owner, amount)
  claim held_last([oldest] + rest, owner, amount)
    == held_last(rest, owner, amount) + oldest.held_last(owner, amount - total(rest))

  if rest.last() is some(last) {
    oldest_is_last_reached(oldest, rest[..rest.size - 1], owner, amount - last.total())
  }
}
