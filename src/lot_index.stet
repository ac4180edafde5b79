// Says which lots in the queue can have an owner's money, so that a payout needn't search the rest.
// Lots are numbered from the first that ever came in.

// An owner's lots are their own deposits and all the repayments. To list each repayment for each of
// its owners would take half as much memory again as the repayments do.
pub type LotIndex {
  pub readonly lot_count: Size = 0,
  repayments: List<Size> = [],
  trails: List<Trail>,  // one for each owner
}
  claim is_rising(@repayments, @lot_count)
  claim every trail in @trails {
    is_rising(trail.deposits, @lot_count)
      and trail.deposits_passed <= trail.deposits.size
      and trail.repayments_passed <= @repayments.size
  }

// The owner has nothing left in the lots that they've passed.
type Trail { deposits: List<Size> = [], deposits_passed: Size = 0, repayments_passed: Size = 0 }

spec fn is_rising(numbers: [Size], limit: Int) -> Bool {
  every i, number in numbers {
    number < limit and every j in 0..i { numbers[j] < number }
  }
}

pub spec fn LotIndex.owner_count(self) -> Int { @trails.size }

// This lot is one of the owner's, and they haven't passed it.
pub spec fn LotIndex.lists(self, owner: Int, number: Int) -> Bool {
  trail = @trails.get(owner) else return false
  (any i, listed in trail.deposits { i >= trail.deposits_passed and listed == number })
    or any i, listed in @repayments { i >= trail.repayments_passed and listed == number }
}

pub fn LotIndex.new(owner_count: Size) -> LotIndex {
  claim result.lot_count == 0 and result.owner_count() == owner_count

  LotIndex { trails: List.filled(owner_count, Trail {}) }
}

pub fn LotIndex.add_deposit(edit self, owner: Size) {
  claim @has_added_to(old self) and @lists(owner, old @lot_count)

  @trails[owner].deposits.push(@lot_count)
  @lot_count += 1
}

pub fn LotIndex.add_repayment(edit self) {
  claim @has_added_to(old self)
  claim every owner in 0..@owner_count() { @lists(owner, old @lot_count) }

  @repayments.push(@lot_count)
  @lot_count += 1
}

pub spec fn LotIndex.has_added_to(self, before: LotIndex) -> Bool {
  @lot_count == before.lot_count + 1
    and @owner_count() == before.owner_count()
    and every owner: Int, number: Int {
      if before.lists(owner, number) { @lists(owner, number) }
    }
}

// Returns the owner's oldest lot that they haven't passed, or `lot_count` if there's none.
pub fn LotIndex.oldest(self, owner: Size) -> Size {
  claim every number: Int {
    if @lists(owner, number) { result <= number }
  }

  trail = @trails[owner]
  deposit = trail.deposits.get(trail.deposits_passed) else @lot_count
  repayment = @repayments.get(trail.repayments_passed) else @lot_count
  min(deposit, repayment)
}

// Moves the owner on from their oldest lot, which has this number.
pub fn LotIndex.pass(edit self, owner: Size, oldest: Size) {
  claim @lot_count == old @lot_count and @owner_count() == (old self).owner_count()
  claim every other: Int, number: Int {
    if (old self).lists(other, number) and (other != owner or number != oldest) {
      @lists(other, number)
    }
  }

  edit trail = @trails[owner]
  if trail.deposits.get(trail.deposits_passed) == oldest {
    trail.deposits_passed += 1
  } else if @repayments.get(trail.repayments_passed) == oldest {
    trail.repayments_passed += 1
  } else {
    panic("that's the owner's oldest lot")
  }
}
