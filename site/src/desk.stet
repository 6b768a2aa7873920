// The page's state, and the seven functions that can change the saved contracts. Each one saves its
// change, and then tells Undo, and says which contract to show if that should change.
import locale
import page
import storage
import time { Date }
import extra/undo
import widgets/toasts
import ./rules/account { Account }
import ./rules/agency { Agency, Outlook }
import ./rules/contract { Contract }
import ./rules/old_data { first_random_id }
import ./rules/refusal { Refusal }
import ./rules/terms { Terms }
import ./sample { sample_contract }

part desk/saving, desk/undoing, desk/showing

pub fn today() -> Date { locale.local_date(Clock.now()) else time.date(Clock.now()) }

// Views can't read the clock, so this follows it for them.
pub var date = today()

task follow_the_date {
  loop {
    await sleep(1m)
    @date = today()
  }
}

// Changes the open contract, or else says why not and returns false.
pub fn change(make_change: pure fn(edit Contract) fails Refusal) -> ignorable Bool {
  id = @account?.id else return false
  before = save(it => it.change(id, make_change)) else return false

  // Issuing or voiding an order can't be undone, since the client may have been told by then.
  if before.has_all_orders_and_voids_of(@saved.value) {
    remember_step(before)
  } else {
    forget_steps()
  }

  true
}

pub fn add_contract(terms: Terms) {
  id = first_random_id + Random.below(1 << 50)
  if save(it => it.add(id, terms)) is none { return }
  forget_steps()
  choose(id)
}

pub fn delete_contract(seen: Account) { remember_step(save(it => it.delete(seen)) else return) }

pub fn archive() {
  id = @account?.id else return
  remember_step(save(it => it.set_archived(id, true)) else return)
}

pub fn bring_back(id: Int) {
  if save(it => it.set_archived(id, false)) is none { return }
  forget_steps()
  choose(id)
}

pub fn restore(backup: Agency, told: Outlook) {
  before = save(it => it.restore(backup, told)) else return

  // Undoing it would forget the orders that it brought in.
  if told.brings_orders { forget_steps() } else { remember_step(before) }
}

pub fn retrace(way: Way) {
  next = next_step(way) else return
  var left = save(it => it.replace(next)) else return
  choose_what_changed(left)
  travel(way, edit left)
}
