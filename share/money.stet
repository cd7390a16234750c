// Amounts of money, which are exact to the cent.
pub type Money = Decimal(2)

pub type Amount = Money where 0 < it <= 1_000_000, "Enter an amount from 0.01 to 1,000,000."
pub type FeeAmount = Money where 0 <= it <= 1_000_000, "Enter a fee from 0 to 1,000,000."

pub table Currency | code: Str | title: Str {
  usd              | "USD"     | "US dollars"
  eur              | "EUR"     | "Euros"
  gbp              | "GBP"     | "Pounds sterling"
  cad              | "CAD"     | "Canadian dollars"
  aud              | "AUD"     | "Australian dollars"
  nzd              | "NZD"     | "New Zealand dollars"
  chf              | "CHF"     | "Swiss francs"
}
