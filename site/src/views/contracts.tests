import test_tabs { BrowserTab, css, open_tab }
import ../steps {
  add_card, archive, back_up, choose_backup, click_all, delete_contract, figures, issue, record,
  saved_accounts, set_term, switch_to, titles_in, to_order, void_order,
}

with test_tabs

fn start_own(tab: BrowserTab) {
  tab.click("Start your own")
  for (field, text) in [
    ("Project", "Atlas"),
    ("Client", "Map Museum"),
    ("Your agency", "Northlight"),
    ("Rounds per deliverable", "0"),
    ("Rate for an extra hour", "99.5"),
    ("Currency", "EUR"),
  ] {
    tab.type(field, text)
  }

  tab.click("Save")
}

test "a new contract starts empty, goes by its own terms, and leaves the other alone" {
  tab = open_tab("/")
  start_own(tab)
  expect figures(tab) == ["0 h", "0 h", "0 h", "€0.00"]
  tab.type("New deliverable", "Catalog")
  click_all(tab, ["Add", "Open Catalog", "Move to Concept", "Move to Production", "Deliver v1"])
  record(tab, "Feedback", "Production", hours: "2")
  tab.reload()
  expect figures(tab) == ["0 h", "0 h", "2 h", "€199.00"]
  tab.click(css(".switcher"))
  expect tab.texts(css(".owed")) == ["$2,030.00 to bill", "€199.00 to bill"]
  tab.click("Spring launch")
  expect figures(tab)[3] == "$2,030.00"
}

test "new terms class past hours again, and leave issued orders as they were" {
  tab = open_tab("/")
  tab.click("Edit the terms")
  tab.type("Rounds per deliverable", "3")
  tab.type("Rate for an extra hour", "100")
  tab.click("Save")
  expect figures(tab) == ["115 h", "9.5 h", "12 h", "$800.00"]
  expect tab.is_visible("$560.00 billed so far")
}

test "terms that are blank or out of range aren't saved" {
  tab = open_tab("/")
  tab.click("Edit the terms")
  (field, text) =
    each(("Client", " "), ("Rounds per deliverable", "-1"), ("Rate for an extra hour", ""))
  tab.type(field, text)
  tab.click("Save")
  tab.click("Cancel")
  expect tab.is_disabled("Undo")
}

test "deleting the last contract leaves a way to start, and can be undone" {
  tab = open_tab("/")
  delete_contract(tab)
  expect tab.is_visible("No contracts yet")
  tab.click("Undo")
  expect titles_in(tab, "brief") == ["Welcome emails"]
}

test "a sheet whose card is undone doesn't open again for the next card" {
  tab = open_tab("/")
  add_card(tab, "Cups")
  click_all(tab, ["Open Cups", css(".card-sheet [aria-label=Undo]")])
  add_card(tab, "Lids")
  expect tab.count(css(".card-sheet")) == 0
}

test "a tab keeps its contract when another tab starts a new one" {
  (first, second) = (open_tab("/"), open_tab("/"))
  start_own(second)
  expect first.texts(css(".switcher")) == ["Spring launch"]
}

test "another contract's orders open at its draft" {
  tab = open_tab("/")
  start_own(tab)
  switch_to(tab, "Spring launch")
  to_order(tab, "CO-001")
  switch_to(tab, "Atlas")
  expect tab.attribute("Show Draft", "aria-current") == "true"
}

test "even a void order keeps a contract from being deleted, but the sample's own doesn't" {
  tab = open_tab("/")
  void_order(tab, "CO-001")
  tab.click(css(".switcher"))
  expect tab.is_visible("Delete this contract") and not tab.is_visible("Archive this contract")
  tab.press("escape")
  issue(tab, "CO-002")
  void_order(tab, "CO-002")
  tab.click(css(".switcher"))
  expect tab.is_visible("Archive this contract") and not tab.is_visible("Delete this contract")
}

test "an archived contract is listed apart, goes into backups, and comes back unchanged" {
  tab = open_tab("/")
  issue(tab, "CO-002")
  before = saved_accounts(tab)[0]
  start_own(tab)
  switch_to(tab, "Spring launch")
  archive(tab)
  expect tab.texts(css(".switcher")) == ["Atlas"]

  laptop = open_tab("/", browser: "laptop")
  choose_backup(laptop, back_up(tab))
  click_all(laptop, ["Restore it", css(".switcher")])
  expect laptop.texts(css("[role=menuitemradio] .names small")) == ["Map Museum"]
  expect laptop.texts(css(".archived .names small")) == ["Harbor Coffee"]
  laptop.click("Bring back Spring launch")
  expect laptop.texts(css(".switcher")) == ["Spring launch"]
  expect saved_accounts(laptop)[0] == before
}

test "archiving the last contract leaves a way to bring it back, and can be undone" {
  tab = open_tab("/")
  issue(tab, "CO-002")
  archive(tab)
  expect tab.is_visible("Every contract is archived")
  tab.click(each("Undo", "Bring back Spring launch"))
  expect tab.texts(css(".switcher")) == ["Spring launch"] and figures(tab)[3] == "$0.00"
}

test "the sample's own order doesn't count once it has been given a real client, either" {
  tab = open_tab("/")
  set_term(tab, "Client", "Map Museum")
  expect tab.count(css(".banner")) == 0
  delete_contract(tab)
  expect tab.is_visible("No contracts yet")
}
