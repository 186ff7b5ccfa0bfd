// Amounts of money, which are exact and in the hotel's own currency.

pub type Money = Decimal(2)

// What one room earns or costs for one night. The limit leaves room for currencies with small
// units, and keeps the income of a full hotel over a whole forecast inside a Money.
pub type Rate = Money where 0 <= it <= 100_000_000
