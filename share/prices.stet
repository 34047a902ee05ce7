pub type Money = Decimal(2)

pub type Price = Money where 0.01 <= it <= 100_000, "Enter a price from 0.01 to 100,000."

pub const largest_payment: Money = 100_000

// What one payment can be for.
pub type Amount = Money where 0.01 <= it <= largest_payment, "Enter an amount from 0.01 to 100,000."

// Each of these has two decimal places.
pub table Currency | code: Str | title: Str {
  usd              | "USD"     | "US dollars"
  eur              | "EUR"     | "Euros"
  gbp              | "GBP"     | "British pounds"
  cad              | "CAD"     | "Canadian dollars"
  aud              | "AUD"     | "Australian dollars"
  nzd              | "NZD"     | "New Zealand dollars"
  chf              | "CHF"     | "Swiss francs"
  sek              | "SEK"     | "Swedish kronor"
  nok              | "NOK"     | "Norwegian kroner"
  dkk              | "DKK"     | "Danish kroner"
  pln              | "PLN"     | "Polish złoty"
  brl              | "BRL"     | "Brazilian reais"
  mxn              | "MXN"     | "Mexican pesos"
  inr              | "INR"     | "Indian rupees"
}
