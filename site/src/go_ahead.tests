// Whole stories of getting the client's go-ahead, from the estimate to the order.
import test_tabs { BrowserTab, css, open_tab, role }
import ./steps {
  agree, back_up, choose_backup, click_all, figures, issue, log, mark_agreed, open_new_scope,
  open_poster, record, restore, send_estimate, set_term, switch_to, to_card, to_draft, void_order,
}

with test_tabs

const note = "Try it in blue"

fn held(tab: BrowserTab) -> Text { tab.texts(css(".summary .held")).first() else "none" }

// Returns what's held, and what's not yet billed.
fn owed(tab: BrowserTab) -> List<Text> { [held(tab), figures(tab)[3]] }

test "hours are held until their estimate is agreed, and again if that's undone" {
  set_time_limit(2m)
  tab = open_new_scope()
  send_estimate(tab, "EST-001", [(note, "5")])
  expect tab.texts(css(".answer, .answering p"))
    == ["EST-001, for 5 h: Sent", "EST-001, for $500.00, awaits an answer."]
  expect tab.texts(css(".mark")) == ["Awaiting an answer"]
  send_estimate(tab, "EST-002", [(note, "6")])
  expect tab.has_text(css(".toasts"), "already on an estimate that awaits an answer")
  tab.click("Cancel")
  log(tab, "2")
  expect figures(tab)[2] == "2 h" and owed(tab) == ["2 h held", "$0.00"]
  to_draft(tab)
  expect tab.is_visible("Nothing to bill") and not tab.is_visible("Issue CO-001")
  to_card(tab)
  mark_agreed(tab, "EST-001")
  expect owed(tab) == ["none", "$200.00"] and tab.count(css(".mark")) == 0
  expect tab.texts(css(".usage span")) == ["5 h agreed", "2 h used", "3 h left"]
  tab.click(css(".card-sheet [aria-label='Undo']"))
  expect tab.texts(css(".answer")) == ["EST-001, for 5 h: Sent"] and held(tab) == "2 h held"
}

test "an order takes part of an entry, and a higher estimate lets the rest follow" {
  set_time_limit(2m)
  tab = open_new_scope()
  agree(tab, "EST-001", "5")
  log(tab, "3")
  tab.type("Hours", "4")
  expect tab.has_text(css(".would-hold"), "2 h would be held")
  tab.click("Log hours")
  expect figures(tab)[2] == "7 h" and held(tab) == "2 h held"
  to_draft(tab)
  issue(tab, "CO-001")
  expect tab.texts(css(".seal, .agreed, .total > *")) == [
    "Issued",
    "At $100.00 an hour, on EST-001. Agreed by Maya on March 1, 2027.",
    "Total for 5 h",
    "$500.00",
  ]
  tab.click(role(:tab, "Hours"))
  expect tab.texts(css("tbody td:nth-child(5)")) == ["CO-001", "Held", "CO-001"]
  expect tab.count(css("tbody button")) == 0
  to_card(tab)
  agree(tab, "EST-002", "8")
  expect tab.texts(css(".usage span")) == ["8 h agreed", "7 h used", "1 h left"]
  to_draft(tab)
  expect tab.texts(css(".paper h2, .replaces, .total > *"))
    == ["Change order CO-002", "Total for 2 h", "$200.00"]
  void_order(tab, "CO-001")
  tab.click("Show Draft")
  expect tab.texts(css(".replaces, .total > *"))
    == ["This replaces CO-001, now void.", "Total for 7 h", "$700.00"]
}

test "held hours are waived by themselves or with their line, and then use up nothing" {
  set_time_limit(2m)
  tab = open_new_scope()
  agree(tab, "EST-001", "5")
  log(tab, "7")
  send_estimate(tab, "EST-002", [(note, "8")])
  tab.click("Mark as declined: EST-002")
  expect owed(tab) == ["2 h held", "$500.00"]
  tab.click("Waive held hours: {note}")
  expect figures(tab) == ["0 h", "2 h", "5 h", "$500.00"] and held(tab) == "none"
  to_draft(tab)
  tab.click("Take back 2 h")
  expect held(tab) == "2 h held"
  tab.click("Waive: {note}")
  expect figures(tab) == ["0 h", "7 h", "0 h", "$0.00"] and held(tab) == "none"
  to_card(tab)
  log(tab, "1")
  expect owed(tab) == ["none", "$100.00"]
}

test "a declined estimate holds the hours, and a withdrawn one only keeps its number" {
  set_time_limit(2m)
  tab = open_new_scope()
  log(tab, "2")
  send_estimate(tab, "EST-001", [(note, "5")])
  (button, hours, money) = each(
    ("Mark as declined: EST-001", "2 h held", "$0.00"),
    ("Withdraw EST-001", "none", "$200.00"),
  )
  tab.click(button)
  expect owed(tab) == [hours, money]
  send_estimate(tab, "EST-002", [(note, "5")])
  expect tab.texts(css(".answer")).last() == "EST-002, for 5 h: Sent"
}

test "agreed hours keep their rate and their currency when the terms change" {
  set_time_limit(2m)
  tab = open_new_scope()
  agree(tab, "EST-001", "5")
  tab.click("Close")
  set_term(tab, "Rate for an extra hour", "120")
  to_card(tab)
  log(tab, "5")
  record(tab, "New scope", "Stays in Brief", hours: "2")
  to_draft(tab)
  expect tab.texts(css(".charge .amount, .total strong")) == ["$500.00", "$240.00", "$740.00"]
  expect tab.has_text(css(".paper"), "at $120.00 an hour, unless a line gives an agreed rate.")
  tab.click("Show EST-001")
  expect tab.texts(css(".total strong")) == ["$500.00"]
  set_term(tab, "Currency", "EUR")
  expect tab.is_visible("The currency can't change while an estimate is Sent or Agreed.")
}

test "one estimate limits two requests apart, but not while the terms include them" {
  set_time_limit(2m)
  tab = open_poster()
  tab.click("Close")
  set_term(tab, "Rounds per deliverable", "1")
  click_all(tab, ["Open Poster", "Move to Concept", "Move to Production", "Deliver v1"])
  record(tab, "Feedback", "Production", note: "First")
  tab.click("Deliver v2")
  record(tab, "Feedback", "Production", note: "A")
  record(tab, "Feedback", "Stays in Production", note: "B")
  tab.click("Send an estimate")
  expect tab.count(css(".figure-for")) == 2
  tab.click("Cancel")
  send_estimate(tab, "EST-001", [("A", "2"), ("B", "1.5")])
  expect tab.is_visible("EST-001, for $350.00, awaits an answer.")
  mark_agreed(tab, "EST-001")
  log(tab, "3", "Extra round 2: A")
  log(tab, "1", "Extra round 2: B")
  expect owed(tab) == ["1 h held", "$300.00"]
  expect tab.texts(css(".card-sheet .rounds")) == ["2 of 1 round"]
  tab.click("Close")
  set_term(tab, "Rounds per deliverable", "2")
  expect figures(tab)[0] == "4 h" and owed(tab) == ["none", "$0.00"]
  set_term(tab, "Rounds per deliverable", "1")
  expect owed(tab) == ["1 h held", "$300.00"]
}

test "an estimate counts what's been billed, and outlasts a restore here and elsewhere" {
  set_time_limit(2m)
  tab = open_new_scope()
  log(tab, "3")
  to_draft(tab)
  issue(tab, "CO-001")
  expect tab.texts(css(".total strong")) == ["$300.00"]
  to_card(tab)
  for hours in ["0", "2", "1000.01"] {
    send_estimate(tab, "EST-001", [(note, hours)])
    tab.click("Cancel")
    expect tab.count(css(".answer")) == 0
  }

  agree(tab, "EST-001", "4")
  log(tab, "2")
  expect owed(tab) == ["1 h held", "$100.00"]
  to_draft(tab)
  backup = back_up(tab)
  issue(tab, "CO-002")
  choose_backup(tab, backup)
  expect tab.has_text(css("dialog.confirm"), "Atlas stays as it is")
  tab.click("Restore it")
  expect owed(tab) == ["1 h held", "$0.00"]

  laptop = open_tab("/", browser: "laptop")
  restore(laptop, back_up(tab))
  switch_to(laptop, "Atlas")
  laptop.click(css(".to-bill"))
  expect owed(laptop) == ["1 h held", "$0.00"]
  expect laptop.texts(css(".estimate > *")) == ["EST-001", "$400.00", "Agreed · Poster", "4 h"]
}
