// Backups and restores, and each way that one could forget an order and bill its hours again.
import test_tabs { BrowserTab, css, open_tab, role }
import ../steps {
  add_card, back_up, choose_backup, click_all, delete_contract, figures, issue, log, record,
  restore, saved_accounts, set_term, start_contract, start_poster, switch_to, titles_in, to_card,
  to_draft, void_order,
}

with test_tabs

test "a backup carries the board to another browser" {
  tab = open_tab("/")
  add_card(tab, "Cups")
  other = open_tab("/", browser: "laptop")
  restore(other, back_up(tab))
  other.reload()
  expect titles_in(other, "brief") == ["Welcome emails", "Cups"]
}

test "a file that isn't a backup, or that breaks the rules, changes nothing" {
  tab = open_tab("/")
  choose_backup(tab, each("\{}", "hello", back_up(tab).replace(`"new_scope"`, `"mistake"`)))
  expect tab.has_text(css(".toasts"), "That isn't a backup of this board")
  expect figures(tab)[3] == "$2,030.00"
}

test "a backup is refused if two cards or two contracts have one id, or soon would" {
  tab = open_tab("/")
  start_contract(tab, "Atlas")
  (whole, damaged) = each(
    (`"id":7,"title"`, `"id":6,"title"`),
    (`"next_id":8`, `"next_id":2`),
    ("\"id\":{saved_accounts(tab)[1].id},\"contract\"", `"id":1,"contract"`),
  )
  choose_backup(tab, back_up(tab).replace(whole, damaged))
  expect tab.has_text(css(".toasts"), "That isn't a backup of this board")
}

test "a restore warns of losing estimates, even where there are none" {
  tab = open_tab("/")
  delete_contract(tab)
  choose_backup(tab, back_up(tab))
  expect tab.texts(css("dialog.confirm p")) == [
    "It replaces every contract in this browser. A contract that's replaced loses any estimates and answers that the backup lacks.",
  ]
}

test "restoring names the contract whose order the backup lacks" {
  tab = open_tab("/")
  set_term(tab, "Client", "Map Museum")
  backup = back_up(tab)
  issue(tab, "CO-002")
  choose_backup(tab, backup)
  expect tab.has_text(css("dialog.confirm"), "Spring launch stays as it is")
}

fn states(tab: BrowserTab) -> List<Text> { tab.texts(css(".order .state"))[1..] }

test "restoring a backup from before an order doesn't offer its hours again" {
  tab = open_tab("/")
  backup = back_up(tab)
  issue(tab, "CO-002")
  restore(tab, backup)
  expect figures(tab)[3] == "$0.00" and states(tab) == ["Issued", "Accepted"]
}

test "a backup brings back a deleted contract, and says which one it leaves alone" {
  tab = open_tab("/")
  start_contract(tab, "Atlas")
  backup = back_up(tab)
  delete_contract(tab)
  issue(tab, "CO-002")
  choose_backup(tab, backup)
  expect tab.has_text(
    css("dialog.confirm"),
    "Spring launch stays as it is, since it has a change order that the backup lacks. Every other contract in this browser is replaced. A contract that's replaced loses any estimates and answers that the backup lacks.",
  )
  tab.click("Restore it")
  expect saved_accounts(tab)
      .map(it => "{it.contract.terms.project}: {it.contract.ledger.orders.size}")
    == ["Spring launch: 2", "Atlas: 0"]
}

test "a void order stays void through a restore, and through its Undo and Redo" {
  tab = open_tab("/")
  add_card(tab, "Cups")
  backup = back_up(tab)
  tab.click("Undo")
  void_order(tab, "CO-001")
  choose_backup(tab, backup)
  expect tab.texts(css("dialog.confirm p")) == [
    "It replaces every contract in this browser. A contract that's replaced loses any estimates and answers that the backup lacks.",
  ]
  tab.click("Restore it")
  for step in ["Undo", "Redo"] {
    expect states(tab) == ["Void"]
    tab.click(step)
  }

  tab.reload()
  expect titles_in(tab, "brief") == ["Welcome emails", "Cups"]
  expect figures(tab)[3] == "$2,590.00"
}

test "an order isn't mistaken for the void one that it replaced, though they read the same" {
  tab = open_tab("/")
  issue(tab, "CO-002")
  backup = back_up(tab)
  void_order(tab, "CO-002")
  issue(tab, "CO-003")
  choose_backup(tab, backup)
  expect tab.has_text(css("dialog.confirm"), "Spring launch stays as it is")
  tab.click("Restore it")
  expect states(tab) == ["Issued", "Void", "Accepted"] and figures(tab)[3] == "$0.00"
}

test "a restore is refused if another tab issues an order while it's asking" {
  (first, second) = (open_tab("/"), open_tab("/"))
  choose_backup(first, back_up(first))
  issue(second, "CO-002")
  first.click("Restore it")
  expect first.has_text(css(".toasts"), "Another change order has been issued")
  expect states(second) == ["Issued", "Accepted"]
}

test "an order stays through a restore, its Undo and its Redo, though the backup lacks its hours" {
  set_time_limit(2m)
  tab = open_tab("/")
  issue(tab, "CO-002")
  tab.click(role(:tab, "Board"))
  backup = back_up(tab)

  tab.click("Open Launch film")
  log(tab, "1", "Extra round 3: Try the shopfront opening after all")
  to_draft(tab)
  issue(tab, "CO-003")
  start_contract(tab, "Atlas")
  switch_to(tab, "Spring launch")
  tab.click(css(".to-bill"))
  choose_backup(tab, backup)
  spring = saved_accounts(tab)[0]
  for (step, contracts) in [("Restore it", 1), ("Undo", 2), ("Redo", 1)] {
    tab.click(step)
    expect saved_accounts(tab).size == contracts and saved_accounts(tab)[0] == spring
    if step == "Undo" {
      expect tab.texts(css(".switcher")) == ["Atlas"]
    } else {
      expect states(tab) == ["Issued", "Issued", "Accepted"] and figures(tab)[3] == "$0.00"
    }
  }
}

test "a restore that brings in an order can't be undone, and nor can what came before it" {
  laptop = open_tab("/", browser: "laptop")
  issue(laptop, "CO-002")
  tab = open_tab("/")
  add_card(tab, "Cups")
  choose_backup(tab, back_up(laptop))
  expect tab.texts(css("dialog.confirm p")) == [
    "It replaces every contract in this browser. The backup brings in a change order, so this can't be undone. A contract that's replaced loses any estimates and answers that the backup lacks.",
  ]
  tab.click("Restore it")
  tab.press("control+z")
  expect tab.is_disabled("Undo") and figures(tab)[3] == "$0.00"
}

test "a backup's orders aren't shown if they can't be saved" {
  laptop = open_tab("/", browser: "laptop")
  issue(laptop, "CO-002")
  tab = open_tab("/")
  tab.set_storage_full(true)
  restore(tab, back_up(laptop))
  expect tab.has_text(css(".toasts"), "couldn't save that")
  expect figures(tab)[3] == "$2,030.00" and tab.is_disabled("Undo")
}

test "saved text that can't be read is reported, and is kept" {
  tab = open_tab("/")
  tab.store(:unsent, "agency", "damaged")
  expect tab.has_text(css(".alert"), "can't be read")
  add_card(tab, "Cups")
  expect tab.stored(:unsent, "agency.unread") == "damaged"
}

test "Backups closes once a file is chosen to restore" {
  tab = open_tab("/")
  backup = back_up(tab)
  tab.click("Backups")
  expect tab.is_visible("Download a backup")
  tab.press("escape")
  restore(tab, backup)
  expect not tab.is_visible("Download a backup")
}

fn projects(tab: BrowserTab) -> List<Text> {
  saved_accounts(tab).map(it => it.contract.terms.project)
}

test "the question names each contract that the restore would remove" {
  set_time_limit(2m)
  laptop = open_tab("/", browser: "laptop")
  start_poster(laptop)
  record(laptop, "New scope", "Stays in Brief")
  log(laptop, "2")
  to_draft(laptop)
  issue(laptop, "CO-001")
  backup = back_up(laptop)

  tab = open_tab("/")
  start_contract(tab, "Birch")
  start_poster(tab, "Cedar")
  tab.click("Close")
  choose_backup(tab, backup)
  expect tab.texts(css("dialog.confirm p")) == [
    "It replaces every contract in this browser. Birch and Cedar aren't in the backup, and will be removed. The backup brings in a change order, so this can't be undone. A contract that's replaced loses any estimates and answers that the backup lacks.",
  ]
  tab.click("Cancel")
  expect projects(tab) == ["Spring launch", "Birch", "Cedar"]

  to_card(tab)
  record(tab, "New scope", "Stays in Brief", hours: "1")
  to_draft(tab)
  issue(tab, "CO-001")
  choose_backup(tab, backup)
  expect tab.has_text(
    css("dialog.confirm"),
    "Cedar stays as it is, since it has a change order that the backup lacks. Every other contract in this browser is replaced. Birch isn't in the backup, and will be removed. The backup",
  )
  tab.click("Restore it")
  expect projects(tab) == ["Spring launch", "Atlas", "Cedar"]
}

test "a restore doesn't remove a contract that another tab starts while it's asking" {
  (first, second) = (open_tab("/"), open_tab("/"))
  choose_backup(first, back_up(first))
  start_contract(second, "Birch")
  first.click("Restore it")
  expect projects(first) == ["Spring launch", "Birch"]
  expect first.has_text(css(".toasts"), "Another tab has changed that")
}

fn start_with_new_scope(tab: BrowserTab, project: Str) {
  start_poster(tab, project)
  record(tab, "New scope", "Stays in Brief", hours: "5")
  tab.click("Close")
}

// Returns what the draft and each order of a contract come to.
fn orders_of(tab: BrowserTab, project: Str) -> List<Text> {
  switch_to(tab, project)
  tab.click(css(".to-bill"))
  tab.texts(css(".order .sum, .order .state"))
}

const billed_once: List<Text> = ["$0.00", "Not yet billed", "$500.00", "Issued"]

test "a contract with an order is archived and not deleted, and a restore leaves it alone" {
  tab = open_tab("/")
  start_with_new_scope(tab, "Atlas")
  backup = back_up(tab)
  issue(tab, "CO-001")
  tab.click(css(".switcher"))
  expect not tab.is_visible("Delete this contract")
  tab.click("Archive this contract")
  choose_backup(tab, backup)
  expect tab.has_text(css("dialog.confirm"), "Atlas stays as it is")
  click_all(tab, ["Restore it", css(".switcher"), "Bring back Atlas"])
  expect orders_of(tab, "Atlas") == billed_once

  to_card(tab)
  log(tab, "1")
  to_draft(tab)
  expect tab.texts(css(".paper h2, .total strong")) == ["Change order CO-002", "$100.00"]
}

test "an order outlasts a backup from before its contract, and then one from before the order" {
  tab = open_tab("/")
  before_the_contract = back_up(tab)
  start_with_new_scope(tab, "Atlas")
  before_the_order = back_up(tab)
  issue(tab, "CO-001")
  for backup in [before_the_contract, before_the_order] {
    restore(tab, backup)
    expect orders_of(tab, "Atlas") == billed_once
  }
}

test "another browser's contract comes in beside this one's, and its order can't be undone" {
  set_time_limit(2m)
  (tab, laptop) = (open_tab("/"), open_tab("/", browser: "laptop"))
  for (browser, project) in [(tab, "Atlas"), (laptop, "Birch")] {
    start_with_new_scope(browser, project)
    issue(browser, "CO-001")
  }

  choose_backup(laptop, back_up(tab))
  expect laptop.has_text(css("dialog.confirm"), "can't be undone")
  laptop.click("Restore it")
  expect laptop.is_disabled("Undo")
  for project in ["Atlas", "Birch"] {
    expect orders_of(laptop, project) == billed_once
    laptop.click("Show CO-001")
    expect laptop.texts(css(".paper dd"))[..2] == [project, project]
  }

  switch_to(laptop, "Spring launch")
  delete_contract(laptop)
  laptop.click(css(".switcher"))
  expect laptop.texts(css(".names small")) == ["Atlas", "Birch"]
}

test "the dialog names every contract that stays" {
  tab = open_tab("/")
  backup = back_up(tab)
  for project in ["Atlas", "Birch"] {
    start_with_new_scope(tab, project)
    issue(tab, "CO-001")
  }

  choose_backup(tab, backup)
  expect tab.texts(css("dialog.confirm p")) == [
    "Atlas and Birch stay as they are, since they have change orders that the backup lacks. Every other contract in this browser is replaced. A contract that's replaced loses any estimates and answers that the backup lacks.",
  ]
}
