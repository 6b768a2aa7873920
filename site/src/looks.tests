// Long or awkward text stays where it belongs, and keeps its shape.
import test_tabs { BrowserTab, css, open_tab }
import ./steps { card, open_poster, record, to_draft }

with test_tabs

fn right_edge(tab: BrowserTab, target: Str) -> F64 {
  box = tab.bounding_box(target)
  box.x + box.width
}

test "a long link stays inside its card on the board" {
  tab = open_poster()
  record(
    tab,
    "New scope",
    "Stays in Brief",
    hours: "1",
    note: "https://example.com/{"a1b2c3".repeat(12)}",
  )
  tab.click("Close")
  expect right_edge(tab, css(".request p")) <= right_edge(tab, card("Poster"))
  expect not tab.overflows_horizontally(css(".request p"))
}

test "a long title stays inside its toast" {
  tab = open_tab("/")
  tab.click("Open Launch film")
  tab.type("Title", "W".repeat(80))
  tab.press("enter")
  tab.click("Deliver v5")
  expect not tab.overflows_horizontally(css(".toast"))
  expect right_edge(tab, css(".toast")) <= right_edge(tab, css("html"))
}

test "a note keeps its line breaks in the open card and on an order" {
  tab = open_poster()
  record(tab, "New scope", "Stays in Brief", hours: "1", note: "One\nTwo\nThree\nFour")

  // A line of text is about 20 pixels high.
  for note in [".group li span", ".card-sheet .note"] {
    expect tab.bounding_box(css(note)).height > 60
  }

  to_draft(tab)
  for note in [".change strong", ".paper .note"] { expect tab.bounding_box(css(note)).height > 60 }
}
