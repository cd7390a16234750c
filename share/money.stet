// Amounts of money, which are exact to the cent.
pub type Money = Decimal(2)

pub type Amount = Money where 0 < it <= 1_000_000, "Enter an amount from 0.01 to 1,000,000."
pub type FeeAmount = Money where 0 <= it <= 1_000_000, "Enter a fee from 0 to 1,000,000."
