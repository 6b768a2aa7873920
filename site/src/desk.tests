import test_tabs { open_tab, role }
import ./steps { add_card, answer, drag_to, figures, issue, titles_in }

with test_tabs

test "a new deliverable starts in the brief, and needs a name" {
  tab = open_tab("/")
  add_card(tab, "  ")
  add_card(tab, " Menu boards ")
  expect titles_in(tab, "brief") == ["Welcome emails", "Menu boards"]
  expect tab.value("New deliverable") == ""
}

test "a move and its hours are undone as one step, and can be redone" {
  tab = open_tab("/")
  expect tab.is_disabled("Undo")
  drag_to(tab, "Window posters", "production")
  answer(tab, "The client", "Feedback")
  tab.type("Hours spent so far", "1")
  tab.click("Send back")
  tab.click("Undo")
  expect titles_in(tab, "review") == ["Coffee bags", "Window posters"]
  expect figures(tab)[3] == "$2,030.00"
  tab.press("control+shift+z")
  expect figures(tab)[3] == "$2,170.00"
}

test "two tabs keep each other's work, and neither can undo the other's" {
  (first, second) = (open_tab("/"), open_tab("/"))
  add_card(first, "Menu boards")
  add_card(second, "Cups")
  expect titles_in(first, "brief") == ["Welcome emails", "Menu boards", "Cups"]
  expect first.is_disabled("Undo")
  second.click("Undo")
  expect titles_in(first, "brief") == ["Welcome emails", "Menu boards"]
}

test "work that can't be saved stays on the page with a warning, and goes with the next save" {
  tab = open_tab("/")
  warning = "Your changes couldn't be saved on this device."
  tab.set_storage_full(true)
  add_card(tab, "Cups")

  // Refusing an order doesn't take the unsaved work with it.
  issue(tab, "CO-002")
  tab.click(role(:tab, "Board"))
  expect titles_in(tab, "brief") == ["Welcome emails", "Cups"] and tab.screen().contains(warning)
  tab.set_storage_full(false)
  add_card(tab, "Lids")
  expect not tab.screen().contains(warning)
  tab.reload()
  expect titles_in(tab, "brief") == ["Welcome emails", "Cups", "Lids"]
  expect figures(tab)[3] == "$2,030.00"
}

test "an order stays issued if the browser is killed just afterward" {
  tab = open_tab("/")
  add_card(tab, "Cups")
  on_disk = tab.stored(:local, "agency")
  issue(tab, "CO-002")

  // A browser can take a minute to write this area to the disk, so a crash sets it back.
  tab.store(:local, "agency", on_disk)
  tab.reload()
  expect figures(tab)[3] == "$0.00"
}

test "what an earlier build saved is kept, and is moved once there's room" {
  laptop = open_tab("/", browser: "laptop")
  add_card(laptop, "Cups")
  tab = open_tab("/")
  tab.store(:local, "agency", laptop.stored(:unsent, "agency"))
  tab.set_storage_full(each(false, true))
  tab.reload()
  tab.set_storage_full(false)
  add_card(tab, "Lids")
  tab.reload()
  expect titles_in(tab, "brief") == ["Welcome emails", "Cups", "Lids"]
  expect tab.stored(:local, "agency") is none
}
