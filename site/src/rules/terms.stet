import json { Json }

pub type Hours = Decimal(2)
pub type Money = Decimal(2)

// The upper limits are there to catch a slip of the keys.
pub type LoggedHours = Hours where 0 < it <= 1000, "Enter more than 0 hours, and at most 1000."
pub type Rate = Money where 0 <= it <= 1_000_000, "Enter a rate from 0 to 1,000,000."
pub type RoundCount = Size where it <= 20, "Enter a whole number from 0 to 20."

pub table Currency | code: Str {
  usd              | "USD"
  eur              | "EUR"
  gbp              | "GBP"
  cad              | "CAD"
  aud              | "AUD"
  chf              | "CHF"
}

// What a contract says. `included_rounds` is for each deliverable, and `rate` is for an extra hour.
pub data Terms {
  agency: Text,
  client: Text,
  project: Text,
  included_rounds: RoundCount,
  rate: Rate,
  currency: Currency = :usd,
}

pub Terms is Json

// What `price` is proved to give, in cents, with half a cent rounded up.
pub spec fn spec_price(hours: Hours, rate: Rate) -> Int { (rate.units * hours.units + 50) / 100 }

// Returns what some extra hours cost, to the nearest cent.
pub fn price(hours: Hours, rate: Rate) -> Money {
  claim if hours >= 0 { result.units == spec_price(hours, rate) }

  Money(rate).mul(hours, :half_up) else panic("no contract has that many hours")
}
