// Amounts of power and money. They're exact decimals, so sums never round.

pub type Kw = Decimal(3)
pub type Money = Decimal(2)

// One load, limit, cut or reading, as opposed to a total of them. The bound keeps an auction's
// total payment from overflowing.
pub type Power = Kw where 0 <= it <= 5_000_000

// What's asked or paid for cutting one kilowatt for one hour.
pub type Price = Money where 0 <= it <= 10_000
