// The page's state: the saved contracts, and which of them is open.
import locale
import page
import storage
import time { Date }
import extra/undo
import widgets/toasts
import ./rules/account { Account }
import ./rules/agency { Agency, Outlook }
import ./rules/contract { Contract }
import ./rules/old_data { first_random_id }
import ./rules/refusal { Refusal }
import ./rules/terms { Terms }
import ./sample { sample_contract }
import ./words

pub fn today() -> Date { locale.local_date(Clock.now()) else time.date(Clock.now()) }

// Views can't read the clock, so this follows it for them.
pub var date = today()

task follow_the_date {
  loop {
    await sleep(1m)
    @date = today()
  }
}

var first_visit =
  Agency(accounts: [Account { id: 1, contract: sample_contract(today()), is_sample: true }])

var history = undo.History<Agency>.new(max_steps: 100)

const storage_key = "agency"

// Moves what earlier builds left, as rules/old_data.stet explains, and returns where it now is.
fn settle_area() -> page.StorageArea {
  if Storage.get(:unsent, storage_key) is none and Storage.get(:local, storage_key) is some(text) {
    if not Storage.set(:unsent, storage_key, text) { return :local }
    _ = Storage.set(:local, storage_key, none)
  }

  :unsent
}

var area = settle_area()

live saved =
  storage.slot(storage_key, @first_visit, area: @area, on.outside_change: hear_another_tab())

fn hear_another_tab() {
  @history.clear()  // Undoing past its change would erase it.
  choose(@last_shown)
}

pub live can_undo = @history.can_undo()
pub live can_redo = @history.can_redo()

// Each tab has its own contract open. A new tab begins with the newest, and then keeps to it.
live chosen = storage.slot("open-contract", 0, area: :tab)

pub live agency = @saved.value
pub live is_unreadable = @saved.is_unreadable
pub live accounts = @agency.accounts

pub live account = @accounts.first_where(it => it.id == @chosen.value and not it.is_archived)
  else @accounts.last_where(it => not it.is_archived)

fn choose(id: Int) { @chosen.set(id) }

// A contract that has gone stays chosen while Undo can bring it back, so this may be another.
var last_shown = 0

task keep_to_the_shown_contract {
  restart on @account?.id

  @last_shown = @account?.id else 0
  if @chosen.value == 0 { choose(@last_shown) }
}

// Makes a change, saves it, and returns what was there before. If it's refused, this says why.
fn save(make_change: pure fn(edit Agency) fails Refusal) -> Agency? {
  before = @saved.change(it => {
    was = copy it
    make_change(edit it)
    was
  }) catch refusal {
    toasts.show(refusal.reason, kind: :warning)
    return none
  }

  // Other unsaved work stays on the page, to go with the next save. But nobody may see an order as
  // issued or void, and tell the client so, if a reload would take that back.
  if @saved.has_failed and not before.has_all_orders_and_voids_of(@saved.value) {
    @saved.change(it => it = copy before)  // `set` would erase what another tab has saved.
    toasts.show(Refusal.not_saved.reason, kind: :error)
    return none
  }

  before
}

fn remember(before: Agency) {
  if @saved.value != before { @history.record(before) }
}

// Changes the open contract, or else says why not and returns false.
pub fn change(make_change: pure fn(edit Contract) fails Refusal) -> ignorable Bool {
  id = @account?.id else return false
  before = save(it => it.change(id, make_change)) else return false

  // Issuing or voiding an order can't be undone, since the client may have been told by then.
  if before.has_all_orders_and_voids_of(@saved.value) { remember(before) } else { @history.clear() }
  true
}

pub type Way = undo | redo

fn travel(way: Way, edit shown: Agency) -> ignorable Bool {
  if way == :undo { @history.undo(edit shown) } else { @history.redo(edit shown) }
}

// Returns what Undo or Redo would lead to, and leaves the history as it was.
fn next_step(way: Way) -> Agency? {
  var shown = copy @agency
  if not travel(way, edit shown) { return none }
  next = copy shown
  travel(if way == :undo { :redo } else { :undo }, edit shown)
  next
}

pub fn retrace(way: Way) {
  next = next_step(way) else return
  var left = save(it => it.replace(next)) else return
  show_what_changed(left)
  travel(way, edit left)
}

// Only a restore changes several at once. The one that's showing then stays, if it's among them.
fn show_what_changed(before: Agency) {
  changed = @accounts.filter(it => not it.is_archived and not before.accounts.has(it))
  if changed.any(it => it.id == @account?.id) { return }
  choose(changed.first()?.id else return)
}

// Undo starts afresh, so that it doesn't lead back to the contract that was left.
pub fn open_contract(id: Int) {
  if @account?.id != id { @history.clear() }
  choose(id)
}

pub fn add_contract(terms: Terms) {
  id = first_random_id + Random.below(1 << 50)
  if save(it => it.add(id, terms)) is none { return }
  @history.clear()
  choose(id)
}

pub fn delete_contract(seen: Account) { remember(save(it => it.delete(seen)) else return) }

pub fn archive() {
  id = @account?.id else return
  remember(save(it => it.set_archived(id, true)) else return)
}

pub fn bring_back(id: Int) {
  if save(it => it.set_archived(id, false)) is none { return }
  @history.clear()
  choose(id)
}

pub fn restore(backup: Agency, told: Outlook) {
  before = save(it => it.restore(backup, told)) else return

  // Undoing it would forget the orders that it brought in.
  if told.brings_orders { @history.clear() } else { remember(before) }
}
