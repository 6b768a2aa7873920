import test_tabs { BrowserTab, css, open_tab, role }
import ../steps {
  back_up, choose, click_all, delete_contract, figures, record, saved_accounts, titles_in,
}

with test_tabs

fn start_own(tab: BrowserTab) {
  tab.click("Start your own")
  for (field, text) in [
    ("Project", "Atlas"),
    ("Client", "Map Museum"),
    ("Your agency", "Northlight"),
    ("Rounds per deliverable", "0"),
    ("Rate for an extra hour", "99.5"),
    ("Currency", "EUR"),
  ] {
    tab.type(field, text)
  }

  tab.click("Save")
}

test "a new contract starts empty, goes by its own terms, and leaves the other alone" {
  tab = open_tab("/")
  start_own(tab)
  expect figures(tab) == ["0 h", "0 h", "0 h", "€0.00"]
  tab.type("New deliverable", "Catalog")
  click_all(tab, ["Add", "Open Catalog", "Move to Concept", "Move to Production", "Deliver v1"])
  record(tab, "Feedback", "Production", hours: "2")
  tab.reload()
  expect figures(tab) == ["0 h", "0 h", "2 h", "€199.00"]
  tab.click(css(".switcher"))
  expect tab.texts(css(".owed")) == ["$2,030.00 to bill", "€199.00 to bill"]
  tab.click("Spring launch")
  expect figures(tab)[3] == "$2,030.00"
}

test "new terms class past hours again, and leave issued orders as they were" {
  tab = open_tab("/")
  tab.click("Edit the terms")
  tab.type("Rounds per deliverable", "3")
  tab.type("Rate for an extra hour", "100")
  tab.click("Save")
  expect figures(tab) == ["115 h", "9.5 h", "12 h", "$800.00"]
  expect tab.is_visible("$560.00 billed so far")
}

test "terms that are blank or out of range aren't saved" {
  tab = open_tab("/")
  tab.click("Edit the terms")
  (field, text) =
    each(("Client", " "), ("Rounds per deliverable", "-1"), ("Rate for an extra hour", ""))
  tab.type(field, text)
  tab.click("Save")
  tab.click("Cancel")
  expect tab.is_disabled("Undo")
}

test "deleting the last contract leaves a way to start, and can be undone" {
  tab = open_tab("/")
  for step in [css(".switcher"), "Delete this contract", "Delete it"] { tab.click(step) }
  expect tab.is_visible("No contracts yet")
  tab.click("Undo")
  expect titles_in(tab, "brief") == ["Welcome emails"]
}

test "a sheet whose card is undone doesn't open again for the next card" {
  tab = open_tab("/")
  tab.type("New deliverable", "Cups")
  for step in ["Add", "Open Cups", css(".card-sheet [aria-label=Undo]")] { tab.click(step) }
  tab.type("New deliverable", "Lids")
  tab.click("Add")
  expect tab.count(css(".card-sheet")) == 0
}

test "a tab keeps its contract when another tab starts a new one" {
  (first, second) = (open_tab("/"), open_tab("/"))
  start_own(second)
  expect first.texts(css(".switcher")) == ["Spring launch"]
}

test "Undo never reaches a contract that isn't showing" {
  tab = open_tab("/")
  start_own(tab)
  tab.type("New deliverable", "Catalog")
  tab.click("Add")
  expect not tab.is_disabled("Undo")
  for step in [css(".switcher"), "Spring launch"] { tab.click(step) }
  expect tab.is_disabled("Undo")
}

test "another contract's orders open at its draft" {
  tab = open_tab("/")
  start_own(tab)
  for step in [
    css(".switcher"), "Spring launch", css(".to-bill"), "Show CO-001", css(".switcher"), "Atlas",
  ] {
    tab.click(step)
  }

  expect tab.attribute("Show Draft", "aria-current") == "true"
}

fn archive_the_sample(tab: BrowserTab) {
  click_all(tab, [css(".switcher"), "Archive this contract"])
}

test "even a void order keeps a contract from being deleted, but the sample's own doesn't" {
  tab = open_tab("/")
  click_all(tab, [
    css(".to-bill"), "Show CO-001", role(:button, "Void"), "Void it", css(".switcher"),
  ])
  expect tab.is_visible("Delete this contract") and not tab.is_visible("Archive this contract")
  tab.press("escape")
  click_all(tab, ["Show Draft", "Issue CO-002", "Issue it", role(:button, "Void"), "Void it"])
  tab.click(css(".switcher"))
  expect tab.is_visible("Archive this contract") and not tab.is_visible("Delete this contract")
}

test "an archived contract is listed apart, goes into backups, and comes back unchanged" {
  tab = open_tab("/")
  click_all(tab, [css(".to-bill"), "Issue CO-002", "Issue it"])
  before = saved_accounts(tab)[0]
  start_own(tab)
  click_all(tab, [css(".switcher"), "Spring launch"])
  archive_the_sample(tab)
  expect tab.texts(css(".switcher")) == ["Atlas"]

  laptop = open_tab("/", browser: "laptop")
  choose(laptop, back_up(tab))
  click_all(laptop, ["Restore it", css(".switcher")])
  expect laptop.texts(css("[role=menuitemradio] .names small")) == ["Map Museum"]
  expect laptop.texts(css(".archived .names small")) == ["Harbor Coffee"]
  laptop.click("Bring back Spring launch")
  expect laptop.texts(css(".switcher")) == ["Spring launch"]
  expect saved_accounts(laptop)[0] == before
}

test "archiving the last contract leaves a way to bring it back, and can be undone" {
  tab = open_tab("/")
  click_all(tab, [css(".to-bill"), "Issue CO-002", "Issue it"])
  archive_the_sample(tab)
  expect tab.is_visible("Every contract is archived")
  tab.click(each("Undo", "Bring back Spring launch"))
  expect tab.texts(css(".switcher")) == ["Spring launch"] and figures(tab)[3] == "$0.00"
}

test "the sample's own order doesn't count once it has been given a real client, either" {
  tab = open_tab("/")
  tab.click("Edit the terms")
  tab.type("Client", "Map Museum")
  tab.click("Save")
  expect tab.count(css(".banner")) == 0
  delete_contract(tab)
  expect tab.is_visible("No contracts yet")
}
