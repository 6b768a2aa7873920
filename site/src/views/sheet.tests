import test_tabs { css, open_tab }
import ../steps { answer, card, click_all, open_poster, titles_in }

with test_tabs

test "the history tells each step, and draws it in its lane" {
  tab = open_tab("/")
  tab.click("Open Coffee bags")
  expect tab.texts(css(".history .what")) == [
    "Briefed",
    "Brief signed off",
    "v1 delivered",
    "v1 approved",
    "Sent back to Production on v1 by Priya, Harbor Coffee",
    "v2 delivered",
  ]
  expect tab.texts(css(".history .reopened")) == ["Reopened the approved work"]
  lane = tab.attribute(css(".stop.backward.billable"), "style") else ""
  expect lane.contains("--from: 4") and lane.contains("--to: 2")
}

test "Record a change sends delivered work to Production, and leaves other work where it is" {
  tab = open_poster()
  for (step, to) in [
    ("Move to Concept", "brief"),
    ("Move to Production", "concept"),
    ("Deliver v1", "production"),
    ("Approve v1", "production"),
    ("Close", "production"),
  ] {
    tab.click("Record a change")
    expect tab.value("Goes to") == to
    click_all(tab, ["Cancel", step])
  }
}

test "a card can go all the way, and back past a sign-off, without a drag" {
  tab = open_tab("/")
  tab.click("Open Welcome emails")
  click_all(tab, ["Move to Concept", "Sign off concept", "Deliver v1", "Record a change"])
  answer(tab, "The client", "Feedback")
  expect tab.texts(css(".verdict .stamp")) == ["Round 1"] and tab.count(css(".reopens")) == 0
  tab.type("Goes to", "Concept")
  expect tab.texts(css(".reopens")) == ["This reopens the signed-off concept."]
  tab.click("Send back")
  expect tab.texts(css(".history .stamp")) == ["After approval"]
  expect tab.is_visible("Sign off concept")
}

test "a double click on Deliver doesn't approve the version too" {
  tab = open_tab("/")
  tab.click("Open Launch film")
  tab.double_click("Deliver v5")
  expect tab.is_visible("Approve v5")
}

test "a card can be renamed, but not to nothing" {
  tab = open_tab("/")
  tab.click("Open Welcome emails")
  for title in ["Newsletter", " "] {
    tab.type("Title", title)
    tab.press("enter")
  }

  tab.click("Close")
  expect titles_in(tab, "brief") == ["Newsletter"]
}

test "only a card with no hours can be deleted" {
  tab = open_tab("/")
  tab.click("Open Welcome emails")
  tab.click("Delete this deliverable")
  expect titles_in(tab, "brief").is_empty()
  tab.click("Open Launch film")
  tab.click("Delete this deliverable")
  expect tab.is_visible("It has logged hours, so it has to stay on the record.")
}

test "dragging a card by its body or its title moves it, and doesn't open it" {
  tab = open_tab("/")
  tab.drag(card("Launch film"), css(".stage-review .cards"))
  tab.drag("Open Social teasers", css(".stage-review .cards"))
  expect titles_in(tab, "production").is_empty()
  expect tab.count(css(".card-sheet")) == 0
}
