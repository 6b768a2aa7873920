// Estimates on the page: sending and answering them, the hours that they hold, and the amounts that
// they limit.
import test_tabs { BrowserTab, css, in_row, open_tab, role }
import ../steps {
  agree, answer, back_up, choose_backup, click_all, copied, figures, issue, log, mark_agreed,
  open_new_scope, open_poster, record, restore, send_estimate, set_term, switch_to, to_card,
  to_draft, to_order, void_order,
}

with test_tabs

const note = "Try it in blue"

fn with_one_sent() -> BrowserTab {
  tab = open_new_scope()
  send_estimate(tab, "EST-001", [(note, "5")])
  tab
}

test "a card shows each estimated request's answer, and its hours agreed, used and left" {
  tab = open_tab("/")
  tab.click("Open Launch film")
  expect tab.texts(css(".asked, .answer, .usage span")) == [
    "Try the shopfront opening after all",
    "EST-001, for 8 h: Agreed by Tom on February 26, 2027",
    "8 h agreed",
    "6.5 h used",
    "1.5 h left",
  ]
  tab.click("Send an estimate")
  expect tab.texts(css(".figure-for small")) == ["6.5 h logged so far, and 0 h billed."]
  tab.type("Hours for: Try the shopfront opening after all", "9.25")
  expect tab.texts(css(".quoted > *")) == ["9.25 h at $140.00 an hour", "$1,295.00"]
}

test "an estimate needs a billable request, and a figure" {
  tab = open_poster()
  expect not tab.is_visible("Send an estimate")
  record(tab, "New scope", "Stays in Brief")
  send_estimate(tab, "EST-001", [])
  expect tab.is_visible("Give hours for at least one request.") and tab.count(css(".answer")) == 0
}

test "an estimate is answered from its own page, by someone with a name, on any day" {
  tab = with_one_sent()
  click_all(tab, ["Open EST-001", "Mark as agreed: EST-001"])
  tab.type("Who agreed?", " ")
  tab.click("Save")
  expect tab.texts(css(".seal")) == ["Sent"]
  tab.type("Who agreed?", " Maya ")
  tab.type("When?", "2027-03-04")
  tab.click("Save")
  expect tab.texts(css(".seal, .consent")) == ["Agreed", "Agreed by Maya on March 4, 2027."]
  expect not tab.is_visible("Withdraw")
}

test "Undo takes back an answer, and then the estimate" {
  tab = with_one_sent()
  click_all(tab, ["Open EST-001", each("Withdraw EST-001", "Mark as declined: EST-001"), "Undo"])
  expect tab.texts(css(".seal")) == ["Sent"] and tab.is_visible("Withdraw")
  tab.click("Undo")
  expect tab.count(css(".estimate")) == 0 and tab.is_visible("Nothing to bill")
}

test "a card with an estimate can't be deleted" {
  tab = with_one_sent()
  tab.click("Delete this deliverable")
  expect tab.is_visible("It has an estimate, so it has to stay on the record.")
}

test "two tabs that estimate one request send it once" {
  (first, second) = (open_tab("/"), open_tab("/"))
  for tab in [first, second] {
    click_all(tab, ["Open Landing page", "Send an estimate"])
    tab.type("Hours for: Lead with subscriptions, not the cafés", "4")
  }

  second.click("Send EST-002")
  first.click("Send EST-003")
  expect first.has_text(css(".toasts"), "already on an estimate that awaits an answer")
  expect second.texts(css(".answer")) == ["EST-002, for 4 h: Sent"]
}

test "an answer isn't given to another estimate that has taken its number" {
  tab = with_one_sent()
  tab.click("Mark as agreed: EST-001")
  saved = tab.stored(:unsent, "agency") else ""
  tab.store(:unsent, "agency", saved.replace("[[0,5.00]]", "[[0,9.00]]"))
  tab.type("Who agreed?", "Maya")
  tab.click("Save")
  expect tab.has_text(css(".toasts"), "Another tab has changed that")
  tab.click("Cancel")
  mark_agreed(tab, "EST-001")
  expect tab.texts(css(".answer")) == ["EST-001, for 9 h: Agreed by Maya on March 1, 2027"]
}

test "the sample's estimate is listed beside the orders, and its line names it" {
  tab = open_tab("/")
  tab.click(css(".to-bill"))
  expect tab.texts(css(".agreed"))
    == ["At $140.00 an hour, on EST-001. Agreed by Tom on February 26, 2027."]
  expect tab.texts(css(".estimate > *")) == ["EST-001", "$1,120.00", "Agreed · Launch film", "8 h"]
  expect copied(tab).contains("\n  At $140.00 an hour, on EST-001. Agreed by Tom on")
}

test "an estimate prints and copies, and reads the same after its card and the terms change" {
  tab = open_tab("/")
  if each(false, true) {
    tab.click("Open Launch film")
    tab.type("Title", "Trailer")
    tab.press("enter")
    tab.click("Correct: Try the shopfront opening after all")
    answer(tab, "Our team", "Our mistake")
    click_all(tab, ["Save", "Close", "Edit the terms"])
    for field in ["Project", "Client", "Rate for an extra hour"] { tab.type(field, "200") }
    tab.click("Save")
  }

  click_all(tab, [css(".to-bill"), "Show EST-001"])
  text = copied(tab)
  expect text.starts_with(
    "Estimate EST-001 (agreed)\nSpring launch, for Harbor Coffee, from Halftone Studio\nFebruary 26, 2027\n"
  )
  expect text.ends_with(
    "\nLaunch film: Try the shopfront opening after all\n  Round 3 of feedback, on v4. Asked for by Tom, Harbor Coffee.\n  8 h, $1,120.00\n\nTotal: 8 h, $1,120.00\n\nAgreed by Tom on February 26, 2027.\n"
  )
  expect tab.texts(
    css(".paper dd, .change > *, .line-hours, .charge .amount, .total > *, .consent")
  )
    == [
      "Harbor Coffee",
      "Spring launch",
      "February 26, 2027",
      "Launch film: Try the shopfront opening after all",
      "Round 3 of feedback, on v4. Asked for by Tom, Harbor Coffee.",
      "8 h",
      "$1,120.00",
      "Total for 8 h",
      "$1,120.00",
      "Agreed by Tom on February 26, 2027.",
    ]
  tab.set_printing(true)
  expect tab.is_visible("Estimate EST-001") and not tab.is_visible("Print")
}

fn held(tab: BrowserTab) -> Text { tab.texts(css(".summary .held")).first() else "none" }

// Returns what's held, and what's not yet billed.
fn owed(tab: BrowserTab) -> List<Text> { [held(tab), figures(tab)[3]] }

test "hours are held until their estimate is agreed, and again if that's undone" {
  set_time_limit(2m)
  tab = open_new_scope()
  send_estimate(tab, "EST-001", [(note, "5")])
  expect tab.texts(css(".answer, .answering p"))
    == ["EST-001, for 5 h: Sent", "EST-001, for $500.00, awaits an answer."]
  expect tab.texts(css(".mark")) == ["Awaiting an answer"]
  send_estimate(tab, "EST-002", [(note, "6")])
  expect tab.has_text(css(".toasts"), "already on an estimate that awaits an answer")
  tab.click("Cancel")
  log(tab, "2")
  expect figures(tab)[2] == "2 h" and owed(tab) == ["2 h held", "$0.00"]
  to_draft(tab)
  expect tab.is_visible("Nothing to bill") and not tab.is_visible("Issue CO-001")
  to_card(tab)
  mark_agreed(tab, "EST-001")
  expect owed(tab) == ["none", "$200.00"] and tab.count(css(".mark")) == 0
  expect tab.texts(css(".usage span")) == ["5 h agreed", "2 h used", "3 h left"]
  tab.click(css(".card-sheet [aria-label='Undo']"))
  expect tab.texts(css(".answer")) == ["EST-001, for 5 h: Sent"] and held(tab) == "2 h held"
}

test "an order takes part of an entry, and a higher estimate lets the rest follow" {
  set_time_limit(2m)
  tab = open_new_scope()
  agree(tab, "EST-001", "5")
  log(tab, "3")
  tab.type("Hours", "4")
  expect tab.has_text(css(".would-hold"), "2 h would be held")
  tab.click("Log hours")
  expect figures(tab)[2] == "7 h" and held(tab) == "2 h held"
  to_draft(tab)
  issue(tab, "CO-001")
  expect tab.texts(css(".seal, .agreed, .total > *")) == [
    "Issued",
    "At $100.00 an hour, on EST-001. Agreed by Maya on March 1, 2027.",
    "Total for 5 h",
    "$500.00",
  ]
  tab.click(role(:tab, "Hours"))
  expect tab.texts(css("tbody td:nth-child(5)")) == ["CO-001", "Held", "CO-001"]
  expect tab.count(css("tbody button")) == 0
  to_card(tab)
  agree(tab, "EST-002", "8")
  expect tab.texts(css(".usage span")) == ["8 h agreed", "7 h used", "1 h left"]
  to_draft(tab)
  expect tab.texts(css(".paper h2, .replaces, .total > *"))
    == ["Change order CO-002", "Total for 2 h", "$200.00"]
  void_order(tab, "CO-001")
  tab.click("Show Draft")
  expect tab.texts(css(".replaces, .total > *"))
    == ["This replaces CO-001, now void.", "Total for 7 h", "$700.00"]
}

test "held hours are waived by themselves or with their line, and then use up nothing" {
  set_time_limit(2m)
  tab = open_new_scope()
  agree(tab, "EST-001", "5")
  log(tab, "7")
  send_estimate(tab, "EST-002", [(note, "8")])
  tab.click("Mark as declined: EST-002")
  expect owed(tab) == ["2 h held", "$500.00"]
  tab.click("Waive held hours: {note}")
  expect figures(tab) == ["0 h", "2 h", "5 h", "$500.00"] and held(tab) == "none"
  to_draft(tab)
  tab.click("Take back 2 h")
  expect held(tab) == "2 h held"
  tab.click("Waive: {note}")
  expect figures(tab) == ["0 h", "7 h", "0 h", "$0.00"] and held(tab) == "none"
  to_card(tab)
  log(tab, "1")
  expect owed(tab) == ["none", "$100.00"]
}

test "a declined estimate holds the hours, and a withdrawn one only keeps its number" {
  set_time_limit(2m)
  tab = open_new_scope()
  log(tab, "2")
  send_estimate(tab, "EST-001", [(note, "5")])
  (button, hours, money) = each(
    ("Mark as declined: EST-001", "2 h held", "$0.00"),
    ("Withdraw EST-001", "none", "$200.00"),
  )
  tab.click(button)
  expect owed(tab) == [hours, money]
  send_estimate(tab, "EST-002", [(note, "5")])
  expect tab.texts(css(".answer")).last() == "EST-002, for 5 h: Sent"
}

test "agreed hours keep their rate and their currency when the terms change" {
  set_time_limit(2m)
  tab = open_new_scope()
  agree(tab, "EST-001", "5")
  tab.click("Close")
  set_term(tab, "Rate for an extra hour", "120")
  to_card(tab)
  log(tab, "5")
  record(tab, "New scope", "Stays in Brief", hours: "2")
  to_draft(tab)
  expect tab.texts(css(".charge .amount, .total strong")) == ["$500.00", "$240.00", "$740.00"]
  expect tab.has_text(css(".paper"), "at $120.00 an hour, unless a line gives an agreed rate.")
  tab.click("Show EST-001")
  expect tab.texts(css(".total strong")) == ["$500.00"]
  set_term(tab, "Currency", "EUR")
  expect tab.is_visible("The currency can't change while an estimate is Sent or Agreed.")
}

test "one estimate limits two requests apart, but not while the terms include them" {
  set_time_limit(2m)
  tab = open_poster()
  tab.click("Close")
  set_term(tab, "Rounds per deliverable", "1")
  click_all(tab, ["Open Poster", "Move to Concept", "Move to Production", "Deliver v1"])
  record(tab, "Feedback", "Production", note: "First")
  tab.click("Deliver v2")
  record(tab, "Feedback", "Production", note: "A")
  record(tab, "Feedback", "Stays in Production", note: "B")
  tab.click("Send an estimate")
  expect tab.count(css(".figure-for")) == 2
  tab.click("Cancel")
  send_estimate(tab, "EST-001", [("A", "2"), ("B", "1.5")])
  expect tab.is_visible("EST-001, for $350.00, awaits an answer.")
  mark_agreed(tab, "EST-001")
  log(tab, "3", "Extra round 2: A")
  log(tab, "1", "Extra round 2: B")
  expect owed(tab) == ["1 h held", "$300.00"]
  expect tab.texts(css(".card-sheet .rounds")) == ["2 of 1 round"]
  tab.click("Close")
  set_term(tab, "Rounds per deliverable", "2")
  expect figures(tab)[0] == "4 h" and owed(tab) == ["none", "$0.00"]
  set_term(tab, "Rounds per deliverable", "1")
  expect owed(tab) == ["1 h held", "$300.00"]
}

test "an estimate counts what's been billed, and outlasts a restore here and elsewhere" {
  set_time_limit(2m)
  tab = open_new_scope()
  log(tab, "3")
  to_draft(tab)
  issue(tab, "CO-001")
  expect tab.texts(css(".total strong")) == ["$300.00"]
  to_card(tab)
  for hours in ["0", "2", "1000.01"] {
    send_estimate(tab, "EST-001", [(note, hours)])
    tab.click("Cancel")
    expect tab.count(css(".answer")) == 0
  }

  agree(tab, "EST-001", "4")
  log(tab, "2")
  expect owed(tab) == ["1 h held", "$100.00"]
  to_draft(tab)
  backup = back_up(tab)
  issue(tab, "CO-002")
  choose_backup(tab, backup)
  expect tab.has_text(css("dialog.confirm"), "Atlas stays as it is")
  tab.click("Restore it")
  expect owed(tab) == ["1 h held", "$0.00"]

  laptop = open_tab("/", browser: "laptop")
  restore(laptop, back_up(tab))
  switch_to(laptop, "Atlas")
  laptop.click(css(".to-bill"))
  expect owed(laptop) == ["1 h held", "$0.00"]
  expect laptop.texts(css(".estimate > *")) == ["EST-001", "$400.00", "Agreed · Poster", "4 h"]
}

// The sample's film has 1.5 of its 8 agreed hours left.
fn enter_hours(hours: Str) -> BrowserTab {
  tab = open_tab("/")
  tab.click("Open Launch film")
  tab.type("Spent on", "Extra round 3: Try the shopfront opening after all")
  tab.type("Hours", hours)
  tab.type("Note", "Recut")
  tab
}

test "the form warns only of hours that don't fit, on the work that's chosen" {
  tab = enter_hours("1.5")
  expect not tab.screen().contains("would be held")
  tab.type("Hours", "1.51")
  expect tab.is_visible("0.01 h would be held, until the client agrees to more.")
  tab.type("Spent on", "Agreed work")
  expect not tab.screen().contains("would be held")
}

test "the card, the board, the summary and the draft's screen show what's held" {
  tab = enter_hours("4")
  expect tab.count(css(".mark, .summary .held")) == 0
  tab.click("Log hours")
  expect tab.is_visible("Logged 4 h as billable, with 2.5 h held.")
  expect tab.texts(css(".usage span")) == ["8 h agreed", "8 h used", "0 h left", "2.5 h held"]
  tab.click("Close")
  expect tab.texts(css(".summary .held, [aria-label='Launch film'] .mark"))
    == ["2.5 h held", "2.5 h held"]
  expect tab.count(css(".mark")) == 1
  expect figures(tab) == ["108.5 h", "9.5 h", "22.5 h", "$2,240.00"]
  tab.click(css(".to-bill"))
  expect tab.texts(css("section.held strong, section.held b")) == ["Launch film", "2.5 h"]
  expect tab.texts(css(".change small"))[1] == "Mar 1, 1.5 h"
  tab.click("Waive held hours: Extra round 3: Try the shopfront opening after all")
  expect figures(tab) == ["108.5 h", "12 h", "20 h", "$2,240.00"]
}

test "the Hours list and its export have a row for each part, and remove the whole entry" {
  tab = enter_hours("4")
  click_all(tab, ["Log hours", "Close", role(:tab, "Hours")])
  expect tab.texts(css(".listed")) == ["140.5 h listed, 2.5 h held"]
  tab.type(css("input[type=search]"), "Mar 1, 2027")
  expect tab.texts(css(".share")) == ["1.5 h of 4 h", "2.5 h of 4 h"]
  tab.click("CSV")
  expect tab.downloads()[0].text().lines()[1..].map(it => it.cut_text("after all,").1)
    == ["Recut,Billable,Not yet billed,1.50", "Recut,Billable,Held,2.50"]
  tab.click(in_row("Held", "Remove all 4 h of this entry"))
  expect figures(tab) == ["108.5 h", "9.5 h", "18.5 h", "$2,030.00"]
}

test "a correction previews the agreed rate, and frees the held hours" {
  tab = enter_hours("4")
  click_all(tab, ["Log hours", "Close"])
  set_term(tab, "Rate for an extra hour", "200")
  click_all(tab, ["Open Launch film", "Correct: Try the shopfront opening after all"])
  expect tab.has_text(css(".verdict"), "It's billable at $140.00 an hour.")
  answer(tab, "The client", "Our mistake")
  tab.click("Save")
  expect tab.texts(css(".usage")) == ["This isn't billable now, so its estimates have no effect."]
  expect tab.count(css(".mark, .summary .held")) == 0
}

// Agrees 5 hours and bills them for $500.00, and then changes the rate and opens the card.
fn billed_and_then_at(rate: Str) -> BrowserTab {
  tab = open_new_scope()
  agree(tab, "EST-001", "5")
  log(tab, "5")
  to_draft(tab)
  issue(tab, "CO-001")
  set_term(tab, "Rate for an extra hour", rate)
  to_card(tab)
  tab
}

// Returns what the one line says of a limit, its hours and its amount, and then the total.
fn charge(tab: BrowserTab) -> List<Text> {
  tab.texts(css(".limited, .line-hours, .charge .amount, .total strong"))
}

test "a line is reduced to what's left of the agreed amount, and says so for good" {
  set_time_limit(2m)
  why = "Limited to the $640.00 agreed, less $500.00 already billed."
  tab = billed_and_then_at("80")
  agree(tab, "EST-002", "8")
  log(tab, "1")
  to_draft(tab)
  expect charge(tab) == ["1 h", "$80.00", "$80.00"] and not copied(tab).contains("Limited")
  to_card(tab)
  log(tab, "2")
  to_draft(tab)
  expect charge(tab) == [why, "3 h", "$140.00", "$140.00"] and figures(tab)[3] == "$140.00"
  expect tab.has_text(css(".agreed"), "At $80.00 an hour, on EST-002.")
  issue(tab, "CO-002")
  tab.reload()
  to_order(tab, "CO-002")
  expect tab.is_visible("$640.00 billed so far")
  expect charge(tab) == [why, "3 h", "$140.00", "$140.00"]
  text = copied(tab)
  expect text.contains("\n  {why}\n  3 h, $140.00\n\nTotal: 3 h, $140.00\n")
  tab.set_printing(true)
  expect tab.is_visible(why)
  tab.set_printing(false)

  void_order(tab, "CO-001")
  tab.click("Show CO-002")
  expect charge(tab) == [why, "3 h", "$140.00", "$140.00"] and copied(tab) == text
  tab.click("Show Draft")
  expect charge(tab) == ["5 h", "$400.00", "$400.00"]
}

test "an estimate can be for just what's already billed, but not for less" {
  set_time_limit(2m)
  tab = billed_and_then_at("60")
  send_estimate(tab, "EST-002", [(note, "8")])
  expect tab.has_text(css(".toasts"), "less than the amount that's already billed")
  click_all(tab, ["Cancel", "Close"])
  set_term(tab, "Rate for an extra hour", "62.50")
  to_card(tab)
  agree(tab, "EST-002", "8")
  log(tab, "3")
  to_draft(tab)
  expect charge(tab)
    == ["Limited to the $500.00 agreed, less $500.00 already billed.", "3 h", "$0.00", "$0.00"]
  set_term(tab, "Rate for an extra hour", "120")
  to_card(tab)
  agree(tab, "EST-003", "8")
  to_draft(tab)
  expect charge(tab) == ["3 h", "$360.00", "$360.00"]
}

test "an estimate can't be agreed for less than was billed since it was sent, until that's void" {
  set_time_limit(2m)
  tab = open_new_scope()
  agree(tab, "EST-001", "7")
  log(tab, "7")
  tab.click("Close")
  set_term(tab, "Rate for an extra hour", "80")
  to_card(tab)
  send_estimate(tab, "EST-002", [(note, "8")])
  tab.click("Close")
  issue(tab, "CO-001")
  expect charge(tab) == ["7 h", "$700.00", "$700.00"]
  tab.click("Show EST-002")
  mark_agreed(tab, "EST-002")
  expect tab.is_visible(
    "An estimate can't be for less than the amount that's already billed on its request."
  )
  tab.click("Cancel")
  expect tab.texts(css(".seal")) == ["Sent"]
  void_order(tab, "CO-001")
  tab.click("Show EST-002")
  mark_agreed(tab, "EST-002")
  expect tab.texts(css(".seal")) == ["Agreed"] and figures(tab)[3] == "$560.00"
}

test "a line that's reduced to nothing is issued, and its hours count as billed" {
  set_time_limit(2m)
  tab = billed_and_then_at("62.50")
  agree(tab, "EST-002", "8")
  log(tab, "3")
  tab.click("Close")
  issue(tab, "CO-002")
  expect tab.texts(css(".seal, .total > *")) == ["Issued", "Total for 3 h", "$0.00"]
  expect tab.is_visible("$500.00 billed so far")
  tab.click(role(:tab, "Hours"))
  expect tab.texts(css("tbody td:nth-child(5)")) == ["CO-002", "CO-001"]
  expect tab.count(css("tbody button")) == 0
  void_order(tab, "CO-002")
  tab.click("Show Draft")
  expect tab.texts(css(".replaces, .total > *"))
    == ["This replaces CO-002, now void.", "Total for 3 h", "$0.00"]
}

test "rounding two halves doesn't take them past the agreed amount" {
  set_time_limit(2m)
  tab = open_new_scope()
  tab.click("Close")
  set_term(tab, "Rate for an extra hour", "99.99")
  to_card(tab)
  agree(tab, "EST-001", "1")
  for number in ["CO-001", "CO-002"] {
    log(tab, "0.5")
    to_draft(tab)
    issue(tab, number)
    to_card(tab)
  }

  to_draft(tab)
  expect tab.texts(css(".order .sum")) == ["$0.00", "$49.99", "$50.00"]
}
