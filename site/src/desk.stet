// The page's state: the saved contracts, and which of them is open.
import locale
import storage
import time { Date }
import ./rules/agency { Account, Agency }
import ./sample { sample_contract }

pub fn today() -> Date { locale.local_date(Clock.now()) else time.date(Clock.now()) }

// Views can't read the clock, so this follows it for them.
pub var date = today()

task follow_the_date {
  loop {
    await sleep(1m)
    @date = today()
  }
}

var first_visit = Agency {
  accounts: [Account { id: 1, contract: sample_contract(today()), is_sample: true }],
}

live saved = storage.slot("agency", @first_visit)

pub live account = @saved.value.accounts.first()
