import test_tabs { BrowserTab, css, open_tab }
import ../steps { click_all, mark_agreed, open_new_scope, open_poster, record, send_estimate }

with test_tabs

fn with_one_sent() -> BrowserTab {
  tab = open_new_scope()
  send_estimate(tab, "EST-001", [("Try it in blue", "5")])
  tab
}

test "a card shows each estimated request's answer, and its hours agreed, used and left" {
  tab = open_tab("/")
  tab.click("Open Launch film")
  expect tab.texts(css(".asked, .answer, .usage span")) == [
    "Try the shopfront opening after all",
    "EST-001, for 8 h: Agreed by Tom on February 26, 2027",
    "8 h agreed",
    "6.5 h used",
    "1.5 h left",
  ]
  tab.click("Send an estimate")
  expect tab.texts(css(".figure-for small")) == ["6.5 h logged so far, and 0 h billed."]
  tab.type("Hours for: Try the shopfront opening after all", "9.25")
  expect tab.texts(css(".quoted > *")) == ["9.25 h at $140.00 an hour", "$1,295.00"]
}

test "an estimate needs a billable request, and a figure" {
  tab = open_poster()
  expect not tab.is_visible("Send an estimate")
  record(tab, "New scope", "Stays in Brief")
  send_estimate(tab, "EST-001", [])
  expect tab.is_visible("Give hours for at least one request.") and tab.count(css(".answer")) == 0
}

test "an estimate is answered from its own page, by someone with a name, on any day" {
  tab = with_one_sent()
  click_all(tab, ["Open EST-001", "Mark as agreed: EST-001"])
  tab.type("Who agreed?", " ")
  tab.click("Save")
  expect tab.texts(css(".seal")) == ["Sent"]
  tab.type("Who agreed?", " Maya ")
  tab.type("When?", "2027-03-04")
  tab.click("Save")
  expect tab.texts(css(".seal, .consent")) == ["Agreed", "Agreed by Maya on March 4, 2027."]
  expect not tab.is_visible("Withdraw")
}

test "Undo takes back an answer, and then the estimate" {
  tab = with_one_sent()
  click_all(tab, ["Open EST-001", each("Withdraw EST-001", "Mark as declined: EST-001"), "Undo"])
  expect tab.texts(css(".seal")) == ["Sent"] and tab.is_visible("Withdraw")
  tab.click("Undo")
  expect tab.count(css(".estimate")) == 0 and tab.is_visible("Nothing to bill")
}

test "a card with an estimate can't be deleted" {
  tab = with_one_sent()
  tab.click("Delete this deliverable")
  expect tab.is_visible("It has an estimate, so it has to stay on the record.")
}

test "two tabs that estimate one request send it once" {
  (first, second) = (open_tab("/"), open_tab("/"))
  for tab in [first, second] {
    click_all(tab, ["Open Landing page", "Send an estimate"])
    tab.type("Hours for: Lead with subscriptions, not the cafés", "4")
  }

  second.click("Send EST-002")
  first.click("Send EST-003")
  expect first.has_text(css(".toasts"), "already on an estimate that awaits an answer")
  expect second.texts(css(".answer")) == ["EST-002, for 4 h: Sent"]
}

test "an answer isn't given to another estimate that has taken its number" {
  tab = with_one_sent()
  tab.click("Mark as agreed: EST-001")
  saved = tab.stored(:unsent, "agency") else ""
  tab.store(:unsent, "agency", saved.replace("[[0,5.00]]", "[[0,9.00]]"))
  tab.type("Who agreed?", "Maya")
  tab.click("Save")
  expect tab.has_text(css(".toasts"), "Another tab has changed that")
  tab.click("Cancel")
  mark_agreed(tab, "EST-001")
  expect tab.texts(css(".answer")) == ["EST-001, for 9 h: Agreed by Maya on March 1, 2027"]
}
