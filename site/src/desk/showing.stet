// Which contract a tab is showing.
//
// A tab shows the contract that it has chosen. If that one is missing or archived, it shows the
// last in the list that isn't archived. Only these change its choice:
//
// 1. Someone opens, starts or brings back a contract, and that one is chosen.
// 2. Undo or Redo changes contracts, but not the one that would be showing. The first of those that
//    isn't archived is chosen.
// 3. The tab is new, or another tab saves. It chooses what it was showing, so that it won't jump to
//    a contract that's started elsewhere.
//
// So deleting, archiving and restoring leave the choice alone, and a chosen contract that has gone
// shows again if this tab's Undo or restore brings it back.
part of desk

// An id, or 0 if the tab has chosen none yet. It outlasts a reload.
live chosen = storage.slot("open-contract", 0, area: :tab)

pub live account = @accounts.first_where(it => it.id == @chosen.value and not it.is_archived)
  else @accounts.last_where(it => not it.is_archived)

fn choose(id: Int) { @chosen.set(id) }

// Rule 1. Undo starts afresh, so that it doesn't lead back to the contract that was left.
pub fn open_contract(id: Int) {
  if @account?.id != id { forget_steps() }
  choose(id)
}

// Rule 2. Only a restore changes several contracts at once.
fn choose_what_changed(before: Agency) {
  changed = @accounts.filter(it => not it.is_archived and not before.accounts.has(it))
  if changed.any(it => it.id == @account?.id) { return }
  choose(changed.first()?.id else return)
}

// Rule 3. By the time that another tab's save is heard, `account` may already be a different one,
// so `last_shown` keeps the id from before.
fn choose_what_was_showing() { choose(@last_shown) }

var last_shown = 0

task note_what_is_showing {
  restart on @account?.id

  @last_shown = @account?.id else 0
  if @chosen.value == 0 { choose_what_was_showing() }
}
