import test_tabs { BrowserTab, css, open_tab, role }

with test_tabs

fn open_orders() -> BrowserTab {
  tab = open_tab("/")
  tab.click(css(".to-bill"))
  tab
}

test "the draft has each unbilled change, with its reason, its price and its history" {
  tab = open_orders()
  expect tab.texts(css(".reason")) == [
    "Round 3 of feedback, on v4. Asked for by Tom, Harbor Coffee.",
    "Changes the approved work. Asked for by Priya, Harbor Coffee.",
    "Changes the signed-off concept. Asked for by Priya, Harbor Coffee.",
  ]
  expect tab.texts(css(".line-hours")) == ["6.5 h", "5 h", "3 h"]
  expect tab.texts(css(".charge .amount")) == ["$910.00", "$700.00", "$420.00"]
  expect tab.texts(css(".total > *")) == ["Total for 14.5 h", "$2,030.00"]
  expect tab.texts(css(".paper h4")) == ["Launch film", "Coffee bags", "Landing page"]
  expect tab.texts(css("[aria-label='History of Launch film'] .stamp"))
    == ["Round 1", "Round 1", "Our fix", "Round 2", "Extra round 3"]
}

test "the copied text has the lines, the total and the history" {
  tab = open_orders()
  tab.click("Copy as text")
  text = tab.copied() else ""
  expect text.starts_with("Change order CO-002 (draft)\nSpring launch, for Harbor Coffee")
  expect text.contains("  6.5 h, $910.00\n") and text.contains("\nTotal: 14.5 h, $2,030.00\n")
  expect text.contains("by Maya, Harbor Coffee (Our fix: The end card has the wrong date)\n")
}

test "a printout has the order, and none of the agency's own figures" {
  tab = open_orders()
  expect tab.is_visible("Absorbed") and tab.is_visible("Print")
  tab.set_printing(true)
  expect tab.is_visible("Change order CO-002")
  expect not tab.is_visible("Absorbed") and not tab.is_visible("Print")
}
