// Values that the tests of several modules share.
import time { Date }
import ./rounds { Answers }
import ./terms { Terms }

pub fn day(number: Int) -> Date {
  Date.of(2027, 1, number) else panic("that's a day in January")
}

pub const feedback = Answers { asker: :client, cause: :feedback, note: "Make it warmer" }
pub const mistake = Answers { asker: :client, cause: :mistake, note: "The price is wrong" }
pub const new_scope = Answers { asker: :client, cause: :new_scope, note: "Add a French version" }

pub const one_round = Terms {
  agency: "Studio",
  client: "Acme",
  project: "Launch",
  included_rounds: 1,
  rate: 112.50,
}
