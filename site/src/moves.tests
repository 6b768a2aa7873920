import test_tabs { css, open_tab }
import ./steps { answer, card, drag_to, figures, titles_in }

with test_tabs

test "a forward drag delivers a version without asking, and is saved" {
  tab = open_tab("/")
  drag_to(tab, "Launch film", "review")
  expect tab.is_visible("Launch film v5 delivered.")
  tab.reload()
  expect titles_in(tab, "review").has("Launch film")
}

test "feedback past the included rounds is billable" {
  tab = open_tab("/")
  drag_to(tab, "Window posters", "production")
  answer(tab, "The client", "Feedback")
  expect tab.texts(css(".verdict h3, .verdict .stamp, .verdict p")) == [
    "Billable",
    "Extra round 3",
    "This is the first feedback on v3, so it opens a round. The contract includes 2. It's billable at $140.00 an hour.",
  ]
  tab.type("Hours spent so far", "1.5")
  tab.click("Send back")
  expect tab.has_text(card("Window posters"), "3 of 2 rounds")
  expect figures(tab) == ["108.5 h", "9.5 h", "20 h", "$2,240.00"]
}

test "the agency's mistake uses no round, even when the client found it" {
  tab = open_tab("/")
  drag_to(tab, "Window posters", "production")
  answer(tab, "The client", "Our mistake")
  tab.type("Hours spent so far", "2")
  tab.click("Send back")
  expect tab.is_visible("Window posters: Our fix, absorbed.")
  expect tab.has_text(card("Window posters"), "2 of 2 rounds")
  expect figures(tab) == ["108.5 h", "11.5 h", "18.5 h", "$2,030.00"]
}

test "late feedback on an earlier version joins that version's round" {
  tab = open_tab("/")
  drag_to(tab, "Window posters", "production")
  answer(tab, "The client", "Feedback")
  tab.type("About version", "v2")
  expect tab.has_text(css(".verdict"), "This joins the round that v2 already has")
  tab.click("Send back")
  expect tab.is_visible("Window posters: Round 2, included.")
}

test "the page says what a move reopens before it's made" {
  tab = open_tab("/")
  drag_to(tab, "Logo refresh", "production")
  expect tab.texts(css(".reopens")) == ["This reopens the approved work."]
  tab.type("Goes to", "Brief")
  expect tab.texts(css(".reopens")) == ["This reopens the signed-off brief and the approved work."]
  answer(tab, "The client", "Feedback")
  tab.click("Send back")
  expect tab.is_visible("Logo refresh: After approval, billable.")
  expect titles_in(tab, "brief").has("Logo refresh")
}

test "a card goes home if the question isn't answered, and the answers are forgotten" {
  tab = open_tab("/")
  drag_to(tab, "Coffee bags", "concept")
  expect titles_in(tab, "concept").has("Coffee bags")
  tab.click("Send back")
  answer(tab, "The client", "Feedback", "  ")
  tab.click("Send back")
  expect tab.is_visible("Say what changed.")
  tab.press("escape")
  expect titles_in(tab, "review") == ["Coffee bags", "Window posters"]
  drag_to(tab, "Window posters", "concept")
  expect tab.value("What changed?") == "" and not tab.is_checked("The client")
}

test "hours that can't be read stop the move" {
  tab = open_tab("/")
  drag_to(tab, "Coffee bags", "production")
  answer(tab, "The client", "Feedback")
  for hours in ["lots", "0", "-2", "1001"] {
    tab.type("Hours spent so far", hours)
    tab.click("Send back")
  }

  tab.click("Cancel")
  expect titles_in(tab, "review").has("Coffee bags")
}

test "an answer is refused if another tab has moved the card meanwhile" {
  (first, second) = (open_tab("/"), open_tab("/"))
  drag_to(first, "Coffee bags", "production")
  answer(first, "The client", "Feedback")
  drag_to(second, "Coffee bags", "approved")
  first.click("Send back")
  expect first.is_visible("That card isn't where it was, so nothing was changed.")
  expect titles_in(second, "approved").has("Coffee bags")
}

test "the keys move a card too, and it stays at the place where it was put" {
  tab = open_tab("/")
  tab.focus("Move Launch film")
  for key in ["space", "right", "space"] { tab.press(key) }
  expect titles_in(tab, "review") == ["Launch film", "Coffee bags", "Window posters"]
  tab.focus("Move Logo refresh")
  for key in ["space", "left", "down", "space"] { tab.press(key) }
  answer(tab, "Our team", "Our mistake")
  tab.click("Send back")
  expect titles_in(tab, "review")
    == ["Launch film", "Logo refresh", "Coffee bags", "Window posters"]
}
