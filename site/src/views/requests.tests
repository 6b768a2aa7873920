import test_tabs { css, open_tab }
import ../steps { figures }

with test_tabs

test "feedback is grouped into rounds, each with its hours" {
  tab = open_tab("/")
  tab.click("Open Launch film")
  expect tab.texts(css(".group .stamp")) == ["Round 1", "Round 2", "Extra round 3", "Our fix"]
  expect tab.texts(css(".group .about")) == ["on v1", "on v3", "on v4", "no round used"]
  expect tab.texts(css(".group .spent")) == ["6 h", "5 h", "6.5 h", "2.5 h"]
  expect tab.texts(css(".group li"))[..2]
    == ["Open on the pour, not the shopfront", "The music is too sleepy"]
}

test "owning up to a mistake gives the client their round back" {
  tab = open_tab("/")
  tab.click("Open Launch film")
  tab.click("Correct: Make the grade warmer")
  expect tab.texts(css(".verdict .stamp")) == ["Round 2"]
  tab.click("Our mistake")
  tab.click("Save")
  expect tab.texts(css(".group .stamp")) == ["Round 1", "Round 2", "Our fix"]
  expect figures(tab) == ["110 h", "14.5 h", "12 h", "$1,120.00"]
  tab.click(css(".card-sheet [aria-label=Undo]"))
  expect figures(tab) == ["108.5 h", "9.5 h", "18.5 h", "$2,030.00"]
}

test "a request whose hours have been billed can't become free" {
  tab = open_tab("/")
  tab.click("Open Logo refresh")
  tab.click("Correct: Add a round version for the cup lids")
  tab.click("Our team")
  tab.click("Save")
  expect tab.has_text(css(".toasts"), "Void the order first.")
  tab.press("escape")
  expect tab.texts(css(".group .stamp")) == ["New scope"]
}
