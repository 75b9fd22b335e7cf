// Amounts of money, which are exact to the cent. A form shows the message that follows a `where`.
pub type Usd = Decimal(2)

// A share, an asking price or an offer.
pub type Price = Usd where 0.01 <= it <= 1_000_000, "Enter an amount from $0.01 to $1,000,000."
