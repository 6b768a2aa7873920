import test_tabs { BrowserTab, css, open_tab, role }
import ../steps {
  click_all, copied, figures, issue, log, open_new_scope, record, set_term, to_card, to_draft,
  to_order, void_order,
}

with test_tabs

fn open_orders() -> BrowserTab {
  tab = open_tab("/")
  tab.click(css(".to-bill"))
  tab
}

test "the draft has each unbilled change, with its reason, its price and its history" {
  tab = open_orders()
  expect tab.texts(css(".reason")) == [
    "Round 3 of feedback, on v4. Asked for by Tom, Harbor Coffee.",
    "Changes the approved work. Asked for by Priya, Harbor Coffee.",
    "Changes the signed-off concept. Asked for by Priya, Harbor Coffee.",
  ]
  expect tab.texts(css(".line-hours")) == ["6.5 h", "5 h", "3 h"]
  expect tab.texts(css(".charge .amount")) == ["$910.00", "$700.00", "$420.00"]
  expect tab.texts(css(".total > *")) == ["Total for 14.5 h", "$2,030.00"]
  expect tab.texts(css(".paper h4")) == ["Launch film", "Coffee bags", "Landing page"]
  expect tab.texts(css("[aria-label='History of Launch film'] .stamp"))
    == ["Round 1", "Round 1", "Our fix", "Round 2", "Extra round 3"]
}

test "the copied text has the lines, the total and the history" {
  tab = open_orders()
  text = copied(tab)
  expect text.starts_with("Change order CO-002 (draft)\nSpring launch, for Harbor Coffee")
  expect text.contains("  6.5 h, $910.00\n") and text.contains("\nTotal: 14.5 h, $2,030.00\n")
  expect text.contains("by Maya, Harbor Coffee (Our fix: The end card has the wrong date)\n")
}

test "the copied history says what each request reopened, on the draft and once it's issued" {
  tab = open_orders()
  if each(false, true) { issue(tab, "CO-002") }
  text = copied(tab)
  expect text.contains("navy on all three)\n    Reopened the approved work\n")
  expect text.ends_with("not the cafés)\n    Reopened the signed-off concept\n")
  expect text.lines().count(line => line.contains("Reopened")) == 2
}

test "a printout has the order, and none of the agency's own figures" {
  tab = open_orders()
  expect tab.is_visible("Absorbed") and tab.is_visible("Print")
  tab.set_printing(true)
  expect tab.is_visible("Change order CO-002")
  expect not tab.is_visible("Absorbed") and not tab.is_visible("Print")
}

test "issued hours leave the draft for good, and later ones start the next order" {
  tab = open_orders()
  issue(tab, "CO-002")
  expect tab.texts(css(".seal")) == ["Issued"] and tab.is_disabled("Undo")
  expect tab.texts(css(".order .sum")) == ["$0.00", "$2,030.00", "$560.00"]
  expect tab.is_visible("$2,590.00 billed so far")
  tab.click("Mark as accepted")
  expect tab.texts(css(".order .state")) == ["Not yet billed", "Accepted", "Accepted"]
  tab.click(role(:tab, "Board"))
  tab.click("Open Launch film")
  log(tab, "1", "Extra round 3: Try the shopfront opening after all")
  tab.reload()
  tab.click(css(".to-bill"))
  expect tab.texts(css(".paper h2, .line-hours")) == ["Change order CO-003", "1 h"]
}

test "an issued order reads the same after its card is renamed and the terms change" {
  tab = open_tab("/")
  tab.click("Open Logo refresh")
  tab.type("Title", "Cup lids")
  tab.press("enter")
  tab.click("Close")
  set_term(tab, "Rate for an extra hour", "200")
  to_order(tab, "CO-001")
  expect tab.texts(css(".change strong, .reason, .line-hours, .charge .amount, .total strong")) == [
    "Logo refresh: Add a round version for the cup lids",
    "Not in the brief. Asked for by Maya, Harbor Coffee.",
    "4 h",
    "$560.00",
    "$560.00",
  ]
}

test "two tabs that issue the same draft bill it once" {
  (first, second) = (open_orders(), open_orders())
  first.click("Issue CO-002")
  issue(second, "CO-002")
  first.click("Issue it")
  expect first.has_text(css(".toasts"), "The draft has changed")
  expect first.texts(css(".order .sum")) == ["$0.00", "$2,030.00", "$560.00"]
}

test "a void order's hours return to the draft, which says what it replaces" {
  tab = open_orders()
  expect tab.count(css(".replaces")) == 0
  void_order(tab, "CO-001")
  expect tab.is_visible("$0.00 billed so far")
  tab.click("Show Draft")
  expect tab.texts(css(".total strong, .replaces"))
    == ["This replaces CO-001, now void.", "$2,590.00"]
}

test "a void order's hours come back at today's rate, and hours that are typed again replace nothing" {
  set_time_limit(2m)
  tab = open_new_scope()
  log(tab, "5")
  tab.click("Close")
  issue(tab, "CO-001")
  expect tab.texts(css(".total strong")) == ["$500.00"]
  set_term(tab, "Rate for an extra hour", "120")
  void_order(tab, "CO-001")
  tab.click("Show Draft")
  expect tab.texts(css(".replaces, .total strong"))
    == ["This replaces CO-001, now void.", "$600.00"]
  click_all(tab, [role(:tab, "Hours"), "Remove these hours"])
  to_card(tab)
  log(tab, "2")
  to_draft(tab)
  expect tab.texts(css(".total strong")) == ["$240.00"]
  expect not tab.has_text(css(".paper"), "CO-001")
}

test "voiding can't be undone, but accepting can" {
  tab = open_orders()
  issue(tab, "CO-002")
  click_all(tab, ["Mark as accepted", "Undo"])
  expect tab.texts(css(".order .state")) == ["Not yet billed", "Issued", "Accepted"]
  tab.click("Redo")
  void_order(tab, "CO-001")
  expect tab.is_disabled("Undo") and tab.is_disabled("Redo")
  tab.press("control+z")
  expect tab.texts(css(".order .state")) == ["Not yet billed", "Accepted", "Void"]
}

test "an order that can't be saved isn't issued, and can be once there's room" {
  tab = open_orders()
  if each(false, true) { tab.click("Waive: Change the green to navy on all three") }
  before = tab.texts(css(".order .sum"))
  tab.set_storage_full(true)
  issue(tab, "CO-002")
  expect tab.has_text(css(".toasts"), "no change order was issued")
  expect tab.texts(css(".seal")) == ["Draft"] and tab.texts(css(".order .sum")) == before
  tab.set_storage_full(false)
  issue(tab, "CO-002")
  tab.reload()
  tab.click(css(".to-bill"))
  expect tab.texts(css(".order .sum")) == ["$0.00", before[0], "$560.00"]
}

test "an order isn't shown as void if that can't be saved" {
  tab = open_orders()
  tab.set_storage_full(true)
  void_order(tab, "CO-001")
  expect tab.texts(css(".seal")) == ["Accepted"] and figures(tab)[3] == "$2,030.00"
}

test "a tab whose order wasn't saved doesn't erase or repeat the one that another tab issues" {
  (first, second) = (open_orders(), open_orders())
  first.set_storage_full(true)
  issue(first, "CO-002")
  first.set_storage_full(false)
  issue(second, "CO-002")

  // A slot whose save failed doesn't hear of other tabs, so this one still offers the draft.
  issue(first, "CO-002")
  expect first.texts(css(".seal")) == ["Draft"]
  first.click(role(:tab, "Board"))
  first.click("Sign off the concept of Landing page")
  for tab in [first, second] {
    tab.reload()
    tab.click(css(".to-bill"))
    expect tab.texts(css(".order .sum")) == ["$0.00", "$2,030.00", "$560.00"]
  }
}

test "waived hours are absorbed, until they're put back" {
  tab = open_orders()
  tab.click("Waive: Change the green to navy on all three")
  expect figures(tab) == ["108.5 h", "14.5 h", "13.5 h", "$1,330.00"]
  expect tab.texts(css(".paper h4")) == ["Launch film", "Landing page"]
  tab.click("Bill 5 h")
  expect figures(tab) == ["108.5 h", "9.5 h", "18.5 h", "$2,030.00"]
}

test "extra work isn't forgotten for having no hours" {
  tab = open_tab("/")
  tab.click("Open Window posters")
  record(tab, "New scope", "Production")
  to_draft(tab)
  expect tab.texts(css(".unlogged small")) == ["New scope: Try it in blue"]
  tab.click("Add hours")
  log(tab, "2")
  expect tab.count(css(".unlogged")) == 0 and figures(tab)[3] == "$2,310.00"
}

test "a line lists its own hours, on the days that they were logged for" {
  tab = open_tab("/")
  tab.click("Open Coffee bags")
  tab.type("Spent on", "After approval: Change the green to navy on all three")
  for (field, text) in [("Hours", "1.25"), ("Date", "2020-05-04"), ("Note", "Press check")] {
    tab.type(field, text)
  }

  tab.click("Log hours")
  to_draft(tab)
  logged = tab.texts(css(".change small"))
  expect logged.size == 4 and logged[1] == "May 4, 1.25 h"
  expect tab.texts(css(".charge .amount")) == ["$910.00", "$875.00", "$420.00"]
}
