// Amounts of money, which are exact to the cent. A form shows the message that follows a `where`.
pub type Usd = Decimal(2)

// A share, an asking price or an offer.
pub type Price = Usd where 0.01 <= it <= 1_000_000, "Enter an amount from $0.01 to $1,000,000."

// A concession or a final share, which may be nothing.
pub type Amount = Usd where 0 <= it <= 1_000_000, "Enter an amount from $0 to $1,000,000."

// Leaves off the cents of a whole number of dollars, as a price tag would.
pub fn dollars(amount: Usd) -> Text {
  digits = amount.text().with_commas()
  "${digits.strip_suffix(".00") else digits}"
}

expect dollars(1_250) == "$1,250"
expect dollars(0) == "$0"
expect dollars(80.5) == "$80.50"
