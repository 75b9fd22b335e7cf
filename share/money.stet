// Amounts of money, which are exact to the cent. A form shows the message that follows a `where`.
pub type Usd = Decimal(2)

// A share, an asking price or an offer.
pub type Price = Usd where 0.01 <= it <= 1_000_000, "Enter an amount from $0.01 to $1,000,000."

// A concession or a final share, which may be nothing.
pub type Amount = Usd where 0 <= it <= 1_000_000, "Enter an amount from $0 to $1,000,000."

// For a column of figures, which should line up.
pub fn dollars_and_cents(amount: Usd) -> Text { "${amount.text().with_commas()}" }

// Leaves off the cents of a whole number of dollars, as a price tag would.
pub fn dollars(amount: Usd) -> Text {
  exact = dollars_and_cents(amount)
  Text(exact.strip_suffix(".00") else exact)
}

expect dollars(1_250) == "$1,250"
expect dollars(0) == "$0"
expect dollars(80.5) == "$80.50"
