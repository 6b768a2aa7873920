import test_tabs { BrowserTab, open_tab }
import ./steps { answer, drag_to, figures, titles_in }

with test_tabs

fn add(tab: BrowserTab, title: Str) {
  tab.type("New deliverable", title)
  tab.press("enter")
}

test "a new deliverable starts in the brief, and needs a name" {
  tab = open_tab("/")
  add(tab, "  ")
  add(tab, " Menu boards ")
  expect titles_in(tab, "brief") == ["Welcome emails", "Menu boards"]
  expect tab.value("New deliverable") == ""
}

test "a move and its hours are undone as one step, and can be redone" {
  tab = open_tab("/")
  expect tab.is_disabled("Undo")
  drag_to(tab, "Window posters", "production")
  answer(tab, "The client", "Feedback")
  tab.type("Hours spent so far", "1")
  tab.click("Send back")
  tab.click("Undo")
  expect titles_in(tab, "review") == ["Coffee bags", "Window posters"]
  expect figures(tab)[3] == "$2,030.00"
  tab.press("control+shift+z")
  expect figures(tab)[3] == "$2,170.00"
}

test "two tabs keep each other's work, and neither can undo the other's" {
  (first, second) = (open_tab("/"), open_tab("/"))
  add(first, "Menu boards")
  add(second, "Cups")
  expect titles_in(first, "brief") == ["Welcome emails", "Menu boards", "Cups"]
  expect first.is_disabled("Undo")
  second.click("Undo")
  expect titles_in(first, "brief") == ["Welcome emails", "Menu boards"]
}
