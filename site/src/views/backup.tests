import test_tabs { BrowserTab, css, open_tab }
import ../steps { figures, titles_in }

with test_tabs

fn back_up(tab: BrowserTab) -> Text {
  for step in ["Backups", "Download a backup"] { tab.click(step) }
  tab.press("escape")
  tab.downloads()[0].text()
}

fn choose(tab: BrowserTab, text: Str) {
  tab.add_file("backup.json", "application/json", text.bytes)
  tab.click("Backups")
  tab.type(css("input[type=file]"), "backup.json")
}

test "a backup carries the board to another browser" {
  tab = open_tab("/")
  tab.type("New deliverable", "Cups")
  tab.click("Add")
  other = open_tab("/", browser: "laptop")
  choose(other, back_up(tab))
  other.click("Restore it")
  other.reload()
  expect titles_in(other, "brief") == ["Welcome emails", "Cups"]
}

test "a file that isn't a backup, or that breaks the rules, changes nothing" {
  tab = open_tab("/")
  choose(tab, each("\{}", "hello", back_up(tab).replace(`"new_scope"`, `"mistake"`)))
  expect tab.has_text(css(".toasts"), "That isn't a backup of this board")
  expect figures(tab)[3] == "$2,030.00"
}

test "restoring warns of the orders that it would forget" {
  tab = open_tab("/")
  tab.click("Edit the terms")
  tab.type("Client", "Map Museum")
  tab.click("Save")
  backup = back_up(tab)
  for step in [css(".to-bill"), "Issue CO-002", "Issue it"] { tab.click(step) }
  choose(tab, backup)
  expect tab.has_text(css("dialog.confirm"), "It lacks 1 change order that you've issued")
}

test "saved text that can't be read is reported, and is kept" {
  tab = open_tab("/")
  tab.store(:local, "agency", "damaged")
  expect tab.has_text(css(".alert"), "can't be read")
  tab.type("New deliverable", "Cups")
  tab.click("Add")
  expect tab.stored(:local, "agency.unread") == "damaged"
}
