// The page's state: the saved contracts, and which of them is open.
import locale
import storage
import time { Date }
import widgets/toasts
import ./rules/agency { Account, Agency }
import ./rules/contract { Contract }
import ./rules/refusal { Refusal }
import ./sample { sample_contract }

pub fn today() -> Date { locale.local_date(Clock.now()) else time.date(Clock.now()) }

// Views can't read the clock, so this follows it for them.
pub var date = today()

task follow_the_date {
  loop {
    await sleep(1m)
    @date = today()
  }
}

var first_visit = Agency {
  accounts: [Account { id: 1, contract: sample_contract(today()), is_sample: true }],
}

live saved = storage.slot("agency", @first_visit)

pub live account = @saved.value.accounts.first()

// Changes the open contract and saves it. If the rules refuse, this says why and returns false.
pub fn change(make_change: pure fn(edit Contract) fails Refusal) -> ignorable Bool {
  id = @account?.id else return false
  @saved.change(agency => agency.change(id, make_change)) catch refusal {
    toasts.show(refusal.reason, kind: :warning)
    return false
  }

  true
}
