// Exact amounts of money, in one currency that has hundredths.

pub type Money = Decimal(2)

// What someone holds, has paid or has lost.
pub type Amount = Money where it >= 0
