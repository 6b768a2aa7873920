// A client never pays more for a request than the amount that they agreed.
import test_tabs { BrowserTab, css }
import ./steps {
  agree, click_all, copied, figures, issue, log, open_new_scope, send_estimate, set_term, to_card,
  to_draft, to_order, void_order,
}

with test_tabs

// Agrees 5 hours and bills them for $500.00, and then changes the rate and opens the card.
fn billed_and_then_at(rate: Str) -> BrowserTab {
  tab = open_new_scope()
  agree(tab, "EST-001", "5")
  log(tab, "5")
  to_draft(tab)
  issue(tab, "CO-001")
  set_term(tab, "Rate for an extra hour", rate)
  to_card(tab)
  tab
}

// Returns what the one line says of a limit, its hours and its amount, and then the total.
fn charge(tab: BrowserTab) -> List<Text> {
  tab.texts(css(".limited, .line-hours, .charge .amount, .total strong"))
}

test "a line is reduced to what's left of the agreed amount, and says so for good" {
  set_time_limit(2m)
  why = "Limited to the $640.00 agreed, less $500.00 already billed."
  tab = billed_and_then_at("80")
  agree(tab, "EST-002", "8")
  log(tab, "1")
  to_draft(tab)
  expect charge(tab) == ["1 h", "$80.00", "$80.00"] and not copied(tab).contains("Limited")
  to_card(tab)
  log(tab, "2")
  to_draft(tab)
  expect charge(tab) == [why, "3 h", "$140.00", "$140.00"] and figures(tab)[3] == "$140.00"
  expect tab.has_text(css(".agreed"), "At $80.00 an hour, on EST-002.")
  issue(tab, "CO-002")
  tab.reload()
  to_order(tab, "CO-002")
  expect tab.is_visible("$640.00 billed so far")
  expect charge(tab) == [why, "3 h", "$140.00", "$140.00"]
  text = copied(tab)
  expect text.contains("\n  {why}\n  3 h, $140.00\n\nTotal: 3 h, $140.00\n")
  tab.set_printing(true)
  expect tab.is_visible(why)
  tab.set_printing(false)

  void_order(tab, "CO-001")
  tab.click("Show CO-002")
  expect charge(tab) == [why, "3 h", "$140.00", "$140.00"] and copied(tab) == text
  tab.click("Show Draft")
  expect charge(tab) == ["5 h", "$400.00", "$400.00"]
}

test "an estimate can be for just what's already billed, but not for less" {
  set_time_limit(2m)
  tab = billed_and_then_at("60")
  send_estimate(tab, "EST-002", [("Try it in blue", "8")])
  expect tab.has_text(css(".toasts"), "less than the amount that's already billed")
  click_all(tab, ["Cancel", "Close"])
  set_term(tab, "Rate for an extra hour", "62.50")
  to_card(tab)
  agree(tab, "EST-002", "8")
  log(tab, "3")
  to_draft(tab)
  expect charge(tab)
    == ["Limited to the $500.00 agreed, less $500.00 already billed.", "3 h", "$0.00", "$0.00"]
  set_term(tab, "Rate for an extra hour", "120")
  to_card(tab)
  agree(tab, "EST-003", "8")
  to_draft(tab)
  expect charge(tab) == ["3 h", "$360.00", "$360.00"]
}

test "rounding two halves doesn't take them past the agreed amount" {
  set_time_limit(2m)
  tab = open_new_scope()
  tab.click("Close")
  set_term(tab, "Rate for an extra hour", "99.99")
  to_card(tab)
  agree(tab, "EST-001", "1")
  for number in ["CO-001", "CO-002"] {
    log(tab, "0.5")
    to_draft(tab)
    issue(tab, number)
    to_card(tab)
  }

  to_draft(tab)
  expect tab.texts(css(".order .sum")) == ["$0.00", "$49.99", "$50.00"]
}
