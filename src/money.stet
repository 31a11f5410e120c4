pub type Money = Decimal(2)

// One figure from an input file. The range leaves room to add up millions of them exactly.
pub type Amount = Money where -10_000_000_000 <= it <= 10_000_000_000

pub type Rate = Money where 0 <= it <= 10_000_000_000
