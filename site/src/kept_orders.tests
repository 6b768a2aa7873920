// Each way that an issued order could be forgotten, and its hours billed again.
import test_tabs { BrowserTab, css, open_tab }
import ./steps { back_up, choose_backup, click_all, delete_contract, issue, log, record, restore, start_poster, switch_to, to_card, to_draft }

with test_tabs

fn start_with_new_scope(tab: BrowserTab, project: Str) {
  start_poster(tab, project)
  record(tab, "New scope", "Stays in Brief", hours: "5")
  tab.click("Close")
}

// Returns what the draft and each order of a contract come to.
fn orders_of(tab: BrowserTab, project: Str) -> List<Text> {
  switch_to(tab, project)
  tab.click(css(".to-bill"))
  tab.texts(css(".order .sum, .order .state"))
}

const billed_once: List<Text> = ["$0.00", "Not yet billed", "$500.00", "Issued"]

test "a contract with an order is archived and not deleted, and a restore leaves it alone" {
  tab = open_tab("/")
  start_with_new_scope(tab, "Atlas")
  backup = back_up(tab)
  issue(tab, "CO-001")
  tab.click(css(".switcher"))
  expect not tab.is_visible("Delete this contract")
  tab.click("Archive this contract")
  choose_backup(tab, backup)
  expect tab.has_text(css("dialog.confirm"), "Atlas stays as it is")
  click_all(tab, ["Restore it", css(".switcher"), "Bring back Atlas"])
  expect orders_of(tab, "Atlas") == billed_once

  to_card(tab)
  log(tab, "1")
  to_draft(tab)
  expect tab.texts(css(".paper h2, .total strong")) == ["Change order CO-002", "$100.00"]
}

test "an order outlasts a backup from before its contract, and then one from before the order" {
  tab = open_tab("/")
  before_the_contract = back_up(tab)
  start_with_new_scope(tab, "Atlas")
  before_the_order = back_up(tab)
  issue(tab, "CO-001")
  for backup in [before_the_contract, before_the_order] {
    restore(tab, backup)
    expect orders_of(tab, "Atlas") == billed_once
  }
}

test "another browser's contract comes in beside this one's, and its order can't be undone" {
  set_time_limit(2m)
  (tab, laptop) = (open_tab("/"), open_tab("/", browser: "laptop"))
  for (browser, project) in [(tab, "Atlas"), (laptop, "Birch")] {
    start_with_new_scope(browser, project)
    issue(browser, "CO-001")
  }

  choose_backup(laptop, back_up(tab))
  expect laptop.has_text(css("dialog.confirm"), "can't be undone")
  laptop.click("Restore it")
  expect laptop.is_disabled("Undo")
  for project in ["Atlas", "Birch"] {
    expect orders_of(laptop, project) == billed_once
    laptop.click("Show CO-001")
    expect laptop.texts(css(".paper dd"))[..2] == [project, project]
  }

  switch_to(laptop, "Spring launch")
  delete_contract(laptop)
  laptop.click(css(".switcher"))
  expect laptop.texts(css(".names small")) == ["Atlas", "Birch"]
}

test "the dialog names every contract that stays" {
  tab = open_tab("/")
  backup = back_up(tab)
  for project in ["Atlas", "Birch"] {
    start_with_new_scope(tab, project)
    issue(tab, "CO-001")
  }

  choose_backup(tab, backup)
  expect tab.texts(css("dialog.confirm p")) == [
    "Atlas and Birch stay as they are, since they have change orders that the backup lacks. Every other contract in this browser is replaced. A contract that's replaced loses any estimates and answers that the backup lacks.",
  ]
}
