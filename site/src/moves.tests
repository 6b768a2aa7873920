import test_tabs { css, open_tab }
import ./steps { answer, drag_to, titles_in }

with test_tabs

test "a forward drag delivers a version without asking, and is saved" {
  tab = open_tab("/")
  drag_to(tab, "Launch film", "review")
  expect tab.is_visible("Launch film v5 delivered.")
  tab.reload()
  expect titles_in(tab, "review").has("Launch film")
}

test "the page says what a move reopens before it's made" {
  tab = open_tab("/")
  drag_to(tab, "Logo refresh", "production")
  expect tab.texts(css(".reopens")) == ["This reopens the approved work."]
  tab.type("Goes to", "Brief")
  expect tab.texts(css(".reopens")) == ["This reopens the signed-off brief and the approved work."]
  answer(tab, "The client", "Feedback")
  tab.click("Send back")
  expect tab.is_visible("Logo refresh: After approval, billable.")
  expect titles_in(tab, "brief").has("Logo refresh")
}

test "a card goes home if the question isn't answered, and the answers are forgotten" {
  tab = open_tab("/")
  drag_to(tab, "Coffee bags", "concept")
  expect titles_in(tab, "concept").has("Coffee bags")
  tab.click("Send back")
  answer(tab, "The client", "Feedback", "  ")
  tab.click("Send back")
  expect tab.is_visible("Say what changed.")
  tab.press("escape")
  expect titles_in(tab, "review") == ["Coffee bags", "Window posters"]
  drag_to(tab, "Window posters", "concept")
  expect tab.value("What changed?") == "" and not tab.is_checked("The client")
}

test "hours that can't be read stop the move" {
  tab = open_tab("/")
  drag_to(tab, "Coffee bags", "production")
  answer(tab, "The client", "Feedback")
  for hours in ["lots", "0", "-2", "1001"] {
    tab.type("Hours spent so far", hours)
    tab.click("Send back")
  }

  tab.click("Cancel")
  expect titles_in(tab, "review").has("Coffee bags")
}

test "an answer is refused if another tab has moved the card meanwhile" {
  (first, second) = (open_tab("/"), open_tab("/"))
  drag_to(first, "Coffee bags", "production")
  answer(first, "The client", "Feedback")
  drag_to(second, "Coffee bags", "approved")
  first.click("Send back")
  expect first.is_visible("That card isn't where it was, so nothing was changed.")
  expect titles_in(second, "approved").has("Coffee bags")
}

test "the keys move a card too, and it stays at the place where it was put" {
  tab = open_tab("/")
  tab.focus("Move Launch film")
  for key in ["space", "right", "space"] { tab.press(key) }
  expect titles_in(tab, "review") == ["Launch film", "Coffee bags", "Window posters"]
  tab.focus("Move Logo refresh")
  for key in ["space", "left", "down", "space"] { tab.press(key) }
  answer(tab, "Our team", "Our mistake")
  tab.click("Send back")
  expect titles_in(tab, "review")
    == ["Launch film", "Logo refresh", "Coffee bags", "Window posters"]
}
