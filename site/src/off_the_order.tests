// Our own ideas, and our notes on hours, stay off the client's order and stay on our own screens.
import test_tabs { BrowserTab, css, role }
import ./steps {
  back_up, card, click_all, copied, issue, log, open_new_scope, open_poster, record, to_draft,
  to_order,
}

with test_tabs

fn record_our_idea(tab: BrowserTab, to: Str = "Stays in Brief") {
  note = "Their logo is dreadful"
  record(tab, "Feedback", to, hours: "3", note: note, asker: "Our team", name: "Dan")
}

fn record_a_banner(tab: BrowserTab, to: Str = "Stays in Brief") {
  record(tab, "New scope", to, hours: "2", note: "Add a banner")
}

fn with_an_idea_and_a_banner() -> BrowserTab {
  tab = open_poster()
  record_our_idea(tab)
  record_a_banner(tab)
  tab
}

fn total(tab: BrowserTab) -> List<Text> { tab.texts(css(".total strong")) }

// Returns the first line of each row of a history.
fn rows_in(tab: BrowserTab, place: Str) -> List<Text> {
  tab.texts(css("{place} .told p:first-child"))
}

fn copied_rows(tab: BrowserTab) -> List<Text> {
  text = copied(tab)
  rows = text.cut_text("History of Poster\n").1 else panic("an order has its card's history")
  rows.lines().map(line => Text(line.trim()))
}

// Returns the idea's words that are on the order, in its print or in its copied text.
fn leaks(tab: BrowserTab) -> List<Text> {
  var shown = tab.texts(css(".paper")).join("\n") + copied(tab)
  tab.set_printing(true)
  shown.add(tab.screen())
  tab.set_printing(false)
  private: List<Text> = ["dreadful", "dan", "our idea"]
  private.filter(word => shown.lower_ascii().contains(word))
}

test "an idea that didn't move the card is off the draft, and off the order that's issued" {
  tab = with_an_idea_and_a_banner()
  to_draft(tab)
  if each(false, true) {
    issue(tab, "CO-001")
    tab.reload()
    to_order(tab, "CO-001")
    expect tab.texts(css(".seal")) == ["Issued"]
  }

  expect total(tab) == ["$200.00"]
  expect rows_in(tab, ".paper") == ["Briefed", "New scope Add a banner"]
  expect copied_rows(tab) == ["Mar 1: Briefed", "Mar 1: Asked by Atlas (New scope: Add a banner)"]
  expect leaks(tab).is_empty()
}

test "the open card, Hours and its export still have the idea" {
  tab = with_an_idea_and_a_banner()
  expect tab.texts(css(".card-sheet .told p")) == [
    "Briefed",
    "Our idea Their logo is dreadful",
    "Asked by Dan, Atlas",
    "New scope Add a banner",
    "Asked by Atlas",
  ]
  click_all(tab, ["Close", role(:tab, "Hours"), "CSV"])
  expect tab.texts(css("tbody tr:last-child td"))[2..6]
    == ["Our idea: Their logo is dreadful", "Absorbed", "", "3 h"]
  expect tab.downloads()[0].text().contains("Our idea: Their logo is dreadful,,Absorbed,,3.00")
}

test "an idea that sent the card back keeps just its date and its arrow" {
  tab = open_poster()
  click_all(tab, ["Move to Concept", "Move to Production"])
  record_our_idea(tab, to: "Concept")
  expect tab.has_text(card("Poster"), "Their logo is dreadful")
  click_all(tab, ["Move to Production", "Deliver v1"])
  record_a_banner(tab, to: "Production")
  to_draft(tab)
  expect rows_in(tab, ".paper").size == 7
  fourth = ".paper .stop.backward:nth-child(4)"
  expect tab.texts(css("{fourth} time, {fourth} .told"))
    == ["Mar 1", "Back to Concept for our own work, at no charge"]
  expect tab.attribute(css(fourth), "style") == "--from: 2; --to: 1;"
  expect copied_rows(tab) == [
    "Mar 1: Briefed",
    "Mar 1: Moved to Concept",
    "Mar 1: Moved to Production",
    "Mar 1: Back to Concept for our own work, at no charge",
    "Mar 1: Moved to Production",
    "Mar 1: v1 delivered",
    "Mar 1: Sent back to Production on v1 by Atlas (New scope: Add a banner)",
  ]
  expect leaks(tab).is_empty()
}

test "only the open card says what an idea reopened" {
  tab = open_poster()
  record_a_banner(tab)
  click_all(tab, ["Move to Concept", "Move to Production", "Deliver v1", "Approve v1"])
  record_our_idea(tab, to: "Client review")
  expect tab.texts(css(".card-sheet .stop:last-child p")) == [
    "Our idea Their logo is dreadful",
    "Sent back to Client review on v1 by Dan, Atlas",
    "Reopened the approved work",
  ]
  to_draft(tab)
  expect tab.texts(css(".paper .stop:last-child p"))
    == ["Back to Client review for our own work, at no charge"]
  expect copied_rows(tab).last() == "Mar 1: Back to Client review for our own work, at no charge"
}

test "our fix stays on the draft though our team found it, and our new scope doesn't" {
  tab = open_poster()
  record_a_banner(tab)
  record(tab, "Our mistake", "Stays in Brief", note: "Wrong date", asker: "Our team")
  record(tab, "New scope", "Stays in Brief", note: "Add a mascot", asker: "Our team")
  to_draft(tab)
  expect rows_in(tab, ".paper") == ["Briefed", "New scope Add a banner", "Our fix Wrong date"]
}

test "the draft follows a correction of the idea, and its Undo" {
  tab = with_an_idea_and_a_banner()
  tab.click("Correct: Their logo is dreadful")
  click_all(tab, ["The client", "New scope", "Save"])
  to_draft(tab)
  expect total(tab) == ["$500.00"] and leaks(tab) == ["dreadful", "dan"]
  expect rows_in(tab, ".paper")
    == ["Briefed", "New scope Their logo is dreadful", "New scope Add a banner"]
  tab.click("Undo")
  expect total(tab) == ["$200.00"] and leaks(tab).is_empty()
  expect rows_in(tab, ".paper") == ["Briefed", "New scope Add a banner"]
}

// Leaves the draft showing.
fn draft_with_a_note() -> BrowserTab {
  tab = open_new_scope()
  tab.type("Note", "Client is hopeless")
  log(tab, "1")
  to_draft(tab)
  tab
}

test "the draft, and the order that's issued, list an entry's date and hours without its note" {
  tab = draft_with_a_note()
  if each(false, true) {
    issue(tab, "CO-001")
    tab.reload()
    to_order(tab, "CO-001")
    expect tab.texts(css(".seal")) == ["Issued"]
  }

  expect tab.texts(css(".change small")) == ["Mar 1, 1 h"]
  var shown = copied(tab) + tab.screen()
  tab.set_printing(true)
  shown.add(tab.screen())
  expect not shown.contains("hopeless")
}

test "Hours, its export and a backup keep the note on billed hours" {
  tab = draft_with_a_note()
  issue(tab, "CO-001")
  click_all(tab, [role(:tab, "Hours"), "CSV"])
  expect tab.has_text(css("tbody"), "Client is hopeless")
  expect tab.downloads()[0].text().contains("Client is hopeless,Billable,CO-001,1.00")
  expect back_up(tab).contains("Client is hopeless")
}
