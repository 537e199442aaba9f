// Amounts of money, exact to the cent.

pub type Money = Decimal(2)

// The limit of a billion is only there so that adding up prices and payments can't overflow.
pub type Price = Money where 0 <= it <= 1_000_000_000
pub type Transfer = Money where -1_000_000_000 <= it <= 1_000_000_000
