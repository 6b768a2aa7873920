// Keeps the contracts in the browser, and the same in every tab.
part of desk

var first_visit =
  Agency(accounts: [Account { id: 1, contract: sample_contract(today()), is_sample: true }])

const storage_key = "agency"

// Moves what earlier builds left, as rules/old_data.stet explains, and returns where it now is.
fn settle_area() -> page.StorageArea {
  if Storage.get(:unsent, storage_key) is none and Storage.get(:local, storage_key) is some(text) {
    if not Storage.set(:unsent, storage_key, text) { return :local }
    _ = Storage.set(:local, storage_key, none)
  }

  :unsent
}

var area = settle_area()

live saved =
  storage.slot(storage_key, @first_visit, area: @area, on.outside_change: hear_another_tab())

pub live agency = @saved.value
pub live is_unreadable = @saved.is_unreadable
pub live accounts = @agency.accounts

fn hear_another_tab() {
  forget_steps()  // Undoing past its change would erase it.
  choose_what_was_showing()
}

// Makes a change, saves it, and returns what was there before. If it's refused, this says why.
fn save(make_change: pure fn(edit Agency) fails Refusal) -> Agency? {
  before = @saved.change(it => {
    was = copy it
    make_change(edit it)
    was
  }) catch refusal {
    toasts.show(refusal.reason, kind: :warning)
    return none
  }

  // Other unsaved work stays on the page, to go with the next save. But nobody may see an order as
  // issued or void, and tell the client so, if a reload would take that back.
  if @saved.has_failed and not before.has_all_orders_and_voids_of(@saved.value) {
    @saved.change(it => it = copy before)  // `set` would erase what another tab has saved.
    toasts.show(Refusal.not_saved.reason, kind: :error)
    return none
  }

  before
}
