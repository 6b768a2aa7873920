import test_tabs { css, open_tab }
import ../steps { answer, drag_to }

with test_tabs

test "the arrows count the moves along each route, and the hours logged against them" {
  tab = open_tab("/")
  expect tab.texts(css(".arrow")) == [
    "Production to Concept: 1 move · 7 h",
    "Client review to Production: 7 moves · 24.5 h",
    "Client review to Concept: 1 move · 3 h",
    "Approved to Production: 1 move · 5 h",
  ]
  expect tab.count(css(".arrow.billable")) == 2 and tab.count(css(".arrow.absorbed")) == 1
}

test "a new arrow runs from the column that the card left to the one that it went to" {
  tab = open_tab("/")
  drag_to(tab, "Coffee bags", "brief")
  answer(tab, "Our team", "Our mistake")
  tab.click("Send back")
  arrow = tab.bounding_box(css(".arrow.to-brief"))
  (brief, review) = (tab.bounding_box(css(".stage-brief")), tab.bounding_box(css(".stage-review")))
  expect brief.x < arrow.x < brief.x + brief.width
  expect review.x < arrow.x + arrow.width < review.x + review.width
}

test "arrows that share a gap between columns are at different heights" {
  tab = open_tab("/")
  expect tab.bounding_box(css(".to-concept.billable")).y
    > tab.bounding_box(css(".to-production.billable")).y
}
