// Undo and Redo: what a step is, when they start afresh, and which contract they show.
import test_tabs { BrowserTab, css, open_tab }
import ./rules/account { Account }
import ./rules/contract { Contract }
import ./rules/deliverable { Setback }
import ./rules/examples { day, new_scope, one_round }
import ./rules/order { Entry, Work }
import ./rules/terms { Terms }
import ./steps {
  add_card, answer, archive, back_up, choose_backup, click_all, delete_contract, drag_to, figures,
  issue, log, record, restore, save_elsewhere, saved_accounts, send_estimate, start_contract,
  start_poster, switch_to, titles_in, to_card, to_draft,
}

with test_tabs

test "a move and its hours are undone as one step, and can be redone" {
  tab = open_tab("/")
  expect tab.is_disabled("Undo")
  drag_to(tab, "Window posters", "production")
  answer(tab, "The client", "Feedback")
  tab.type("Hours spent so far", "1")
  tab.click("Send back")
  tab.click("Undo")
  expect titles_in(tab, "review") == ["Coffee bags", "Window posters"]
  expect figures(tab)[3] == "$2,030.00"
  tab.press("control+shift+z")
  expect figures(tab)[3] == "$2,170.00"
}

test "two tabs keep each other's work, and neither can undo the other's" {
  (first, second) = (open_tab("/"), open_tab("/"))
  add_card(first, "Menu boards")
  add_card(second, "Cups")
  expect titles_in(first, "brief") == ["Welcome emails", "Menu boards", "Cups"]
  expect first.is_disabled("Undo")
  second.click("Undo")
  expect titles_in(first, "brief") == ["Welcome emails", "Menu boards"]
}

test "opening another contract turns Undo off" {
  tab = open_tab("/")
  start_contract(tab, "Atlas")
  add_card(tab, "Catalog")
  expect not tab.is_disabled("Undo")
  switch_to(tab, "Spring launch")
  expect tab.is_disabled("Undo")
}

// Leaves Atlas's card open.
fn birch_and_then_atlas() -> BrowserTab {
  tab = open_tab("/")
  start_contract(tab, "Birch")
  start_poster(tab)
  record(tab, "New scope", "Stays in Brief")
  tab
}

// Returns the contract that's showing, its billable hours, and what's not yet billed.
fn shown(tab: BrowserTab) -> List<Text> { tab.texts(css(".switcher")) + figures(tab)[2..] }

test "Undo shows the contract that it takes out of the archive" {
  set_time_limit(2m)
  tab = birch_and_then_atlas()
  log(tab, "2")
  to_draft(tab)
  issue(tab, "CO-001")
  to_card(tab)
  log(tab, "5")
  tab.click("Close")
  archive(tab)
  switch_to(tab, "Birch")
  tab.click("Undo")
  expect shown(tab) == ["Atlas", "7 h", "$500.00"]
  tab.click("Undo")
  expect shown(tab) == ["Atlas", "2 h", "$0.00"]
  tab.click("Redo")
  expect shown(tab) == ["Atlas", "7 h", "$500.00"]
}

test "Undo shows each deleted contract as it comes back, even if the browser can't save" {
  set_time_limit(2m)
  tab = birch_and_then_atlas()
  log(tab, "5")
  tab.click("Close")
  delete_contract(tab)
  delete_contract(tab)
  tab.set_storage_full(each(false, true))
  tab.click("Undo")
  expect shown(tab) == ["Birch", "0 h", "$0.00"]
  tab.click("Undo")
  expect shown(tab) == ["Atlas", "5 h", "$500.00"]
  tab.click("Undo")
  expect shown(tab) == ["Atlas", "0 h", "$0.00"]
  tab.click("Redo")
  expect shown(tab) == ["Atlas", "5 h", "$500.00"]
}

// One with an order can only be archived, and one without can only be deleted.
fn job(id: Int, has_order: Bool) -> Account {
  var contract = Contract(Terms { ..one_round, project: "Job {id}" })
  card = contract.add("Poster", day(1))
  setback = Setback { from: :brief, to: :brief, version: 0 }
  contract.change(card, it => it.send_back(setback, new_scope, day(1)))
  contract.log(Entry { work: Work { deliverable: card, request: 0 }, date: day(1), hours: 1 })
  if has_order { contract.issue(contract.draft(day(2))) }
  Account { id, contract }
}

type Move = add_card | put_away | choose_again | undo | redo
type Moves = List<Move> where it.size <= 6

// Presses Undo or Redo, and returns false if it's off.
fn retrace(tab: BrowserTab, button: Str) -> ignorable Bool {
  if tab.is_disabled(button) { return false }
  before = saved_accounts(tab)
  tab.click(button)
  for now in saved_accounts(tab) {
    if before.has(now) or before.has(Account { ..now, is_archived: false }) { continue }
    expect tab.texts(css(".switcher")) == [now.contract.terms.project]
  }

  true
}

test "Undo and Redo show each contract that they change, unless they put it away" (
  have_orders: (Bool, Bool, Bool),
  moves: Moves,
) {
  set_time_limit(2m)
  tab = open_tab("/")
  save_elsewhere(tab, [job(2, have_orders.0), job(3, have_orders.1), job(4, have_orders.2)])
  for move in moves {
    project = tab.texts(css(".switcher")).first()
    match move {
      :undo => retrace(tab, "Undo")
      :redo => retrace(tab, "Redo")
      _ if project is none => continue
      :add_card => add_card(tab, "Cups")
      :choose_again => click_all(tab, [css(".switcher"), css("[aria-checked=true]")])
      :put_away => if saved_accounts(tab)
          .any(it => it.contract.terms.project == project and it.has_orders()) {
        archive(tab)
      } else {
        delete_contract(tab)
      }
    }
  }

  for button in ["Undo", "Redo"] {
    while retrace(tab, button) {}
  }
}

test "undoing a restore keeps to the contract that's showing, only if it changes that one too" {
  set_time_limit(2m)
  tab = open_tab("/")
  save_elsewhere(tab, [job(2, false), job(3, false), job(4, false)])
  backup = back_up(tab)
  var accounts = saved_accounts(tab)
  changes_the_shown = each(false, true)
  _ = accounts[0].contract.add("Cups", day(3))
  if changes_the_shown { _ = accounts[2].contract.add("Cups", day(3)) }
  save_elsewhere(tab, accounts)
  restore(tab, backup)
  expect tab.texts(css(".switcher")) == ["Job 4"]
  for button in ["Undo", "Redo"] {
    tab.click(button)
    expect tab.texts(css(".switcher")) == [if changes_the_shown { "Job 4" } else { "Job 2" }]
  }
}

test "a contract that this tab deleted shows again when a restore brings it back" {
  tab = open_tab("/")
  save_elsewhere(tab, [job(2, false), job(3, false), job(4, false)])
  switch_to(tab, "Job 3")
  backup = back_up(tab)
  delete_contract(tab)
  expect tab.texts(css(".switcher")) == ["Job 4"]
  restore(tab, backup)
  expect tab.texts(css(".switcher")) == ["Job 3"]
}

test "Undo frees an estimate's number, and brings back a sample that a restore removed" {
  set_time_limit(2m)
  tab = open_tab("/")
  delete_contract(tab)
  start_poster(tab)
  record(tab, "New scope", "Stays in Brief")
  send_estimate(tab, "EST-001", [("Try it in blue", "5")])
  tab.click(css(".card-sheet [aria-label=Undo]"))
  send_estimate(tab, "EST-001", [("Try it in blue", "9")])
  to_draft(tab)
  expect tab.texts(css(".estimate strong")) == ["EST-001", "$900.00"]

  laptop = open_tab("/", browser: "laptop")
  choose_backup(laptop, back_up(tab))
  expect laptop.has_text(
    css("dialog.confirm"),
    "Spring launch isn't in the backup, and will be removed.",
  )
  laptop.click("Restore it")
  expect shown(laptop) == ["Atlas", "0 h", "$0.00"]
  laptop.click("Undo")
  expect shown(laptop) == ["Spring launch", "18.5 h", "$2,030.00"]
}

test "undoing a restore that removed several contracts shows the one that was showing" {
  set_time_limit(2m)
  tab = open_tab("/")
  backup = back_up(tab)
  start_contract(tab, "Birch")
  start_poster(tab)
  record(tab, "New scope", "Stays in Brief")
  log(tab, "5")
  tab.click("Close")
  restore(tab, backup)
  expect shown(tab) == ["Spring launch", "18.5 h", "$2,030.00"]
  for (button, project, hours, money) in [
    ("Undo", "Atlas", "5 h", "$500.00"),
    ("Undo", "Atlas", "0 h", "$0.00"),
    ("Redo", "Atlas", "5 h", "$500.00"),
    ("Redo", "Spring launch", "18.5 h", "$2,030.00"),
  ] {
    tab.click(button)
    expect shown(tab) == [project, hours, money]
  }
}
