// What our own team asked for stays off the client's order, and stays on our own screens.
import test_tabs { BrowserTab, css, open_tab, role }
import ./steps { answer, card, click_all, start_poster }

with test_tabs

data Asked { asker: Text, cause: Text, name: Text = "", note: Text, hours: Text = "" }

const idea = Asked {
  asker: "Our team",
  cause: "Feedback",
  name: "Dan",
  note: "Their logo is dreadful",
  hours: "3",
}

const banner = Asked { asker: "The client", cause: "New scope", note: "Add a banner", hours: "2" }

fn record(tab: BrowserTab, asked: Asked, to: Str = "Stays in Brief") {
  tab.click("Record a change")
  answer(tab, asked.asker, asked.cause, asked.note)
  tab.type("Their name", asked.name)
  tab.type("Goes to", to)
  tab.type("Hours spent so far", asked.hours)
  tab.click(if to.starts_with("Stays") { "Record it" } else { "Send back" })
}

// Leaves the card open, with requests that stayed in Brief.
fn poster_with(requests: [Asked]) -> BrowserTab {
  tab = open_tab("/")
  start_poster(tab)
  for asked in requests { record(tab, asked) }
  tab
}

fn open_draft(tab: BrowserTab) { click_all(tab, ["Close", css(".to-bill")]) }

fn total(tab: BrowserTab) -> List<Text> { tab.texts(css(".total strong")) }

// Returns the first line of each row of a history.
fn rows_in(tab: BrowserTab, place: Str) -> List<Text> {
  tab.texts(css("{place} .told p:first-child"))
}

fn copied(tab: BrowserTab) -> Text {
  tab.click("Copy as text")
  tab.copied() else panic("that button copies the order")
}

fn copied_rows(tab: BrowserTab) -> List<Text> {
  text = copied(tab)
  rows = text.cut_text("History of Poster\n").1 else panic("an order has its card's history")
  rows.lines().map(line => Text(line.trim()))
}

// Returns the idea's words that are on the order, in its print or in its copied text.
fn leaks(tab: BrowserTab) -> List<Text> {
  var shown = tab.texts(css(".paper")).join("\n") + copied(tab)
  tab.set_printing(true)
  shown.add(tab.screen())
  tab.set_printing(false)
  private: List<Text> = ["dreadful", "dan", "our idea"]
  private.filter(word => shown.lower_ascii().contains(word))
}

test "an idea that didn't move the card is off the draft, and off the order that's issued" {
  tab = poster_with([idea, banner])
  open_draft(tab)
  if each(false, true) {
    click_all(tab, ["Issue CO-001", "Issue it"])
    tab.reload()
    click_all(tab, [css(".to-bill"), "Show CO-001"])
    expect tab.texts(css(".seal")) == ["Issued"]
  }

  expect total(tab) == ["$200.00"]
  expect rows_in(tab, ".paper") == ["Briefed", "New scope Add a banner"]
  expect copied_rows(tab) == ["Mar 1: Briefed", "Mar 1: Asked by Atlas (New scope: Add a banner)"]
  expect leaks(tab).is_empty()
}

test "the open card, Hours and its export still have the idea" {
  tab = poster_with([idea, banner])
  expect tab.texts(css(".card-sheet .told p")) == [
    "Briefed",
    "Our idea Their logo is dreadful",
    "Asked by Dan, Atlas",
    "New scope Add a banner",
    "Asked by Atlas",
  ]
  click_all(tab, ["Close", role(:tab, "Hours"), "CSV"])
  expect tab.texts(css("tbody tr:last-child td"))[2..6]
    == ["Our idea: Their logo is dreadful", "Absorbed", "", "3 h"]
  expect tab.downloads()[0].text().contains("Our idea: Their logo is dreadful,,Absorbed,,3.00")
}

test "an idea that sent the card back keeps just its date and its arrow" {
  tab = poster_with([])
  click_all(tab, ["Move to Concept", "Move to Production"])
  record(tab, idea, to: "Concept")
  expect tab.has_text(card("Poster"), "Their logo is dreadful")
  click_all(tab, ["Move to Production", "Deliver v1"])
  record(tab, banner, to: "Production")
  open_draft(tab)
  expect rows_in(tab, ".paper").size == 7
  fourth = ".paper .stop.backward:nth-child(4)"
  expect tab.texts(css("{fourth} time, {fourth} .told"))
    == ["Mar 1", "Back to Concept for our own work, at no charge"]
  expect tab.attribute(css(fourth), "style") == "--from: 2; --to: 1;"
  expect copied_rows(tab) == [
    "Mar 1: Briefed",
    "Mar 1: Moved to Concept",
    "Mar 1: Moved to Production",
    "Mar 1: Back to Concept for our own work, at no charge",
    "Mar 1: Moved to Production",
    "Mar 1: v1 delivered",
    "Mar 1: Sent back to Production on v1 by Atlas (New scope: Add a banner)",
  ]
  expect leaks(tab).is_empty()
}

test "only the open card says what an idea reopened" {
  tab = poster_with([banner])
  click_all(tab, ["Move to Concept", "Move to Production", "Deliver v1", "Approve v1"])
  record(tab, idea, to: "Client review")
  expect tab.texts(css(".card-sheet .stop:last-child p")) == [
    "Our idea Their logo is dreadful",
    "Sent back to Client review on v1 by Dan, Atlas",
    "Reopened the approved work",
  ]
  open_draft(tab)
  expect tab.texts(css(".paper .stop:last-child p"))
    == ["Back to Client review for our own work, at no charge"]
  expect copied_rows(tab).last() == "Mar 1: Back to Client review for our own work, at no charge"
}

test "our fix stays on the draft though our team found it, and our new scope doesn't" {
  tab = poster_with([
    banner,
    Asked { asker: "Our team", cause: "Our mistake", note: "Wrong date" },
    Asked { asker: "Our team", cause: "New scope", note: "Add a mascot" },
  ])
  open_draft(tab)
  expect rows_in(tab, ".paper") == ["Briefed", "New scope Add a banner", "Our fix Wrong date"]
}

test "the draft follows a correction of the idea, and its Undo" {
  tab = poster_with([idea, banner])
  tab.click("Correct: Their logo is dreadful")
  click_all(tab, ["The client", "New scope", "Save"])
  open_draft(tab)
  expect total(tab) == ["$500.00"] and leaks(tab) == ["dreadful", "dan"]
  expect rows_in(tab, ".paper")
    == ["Briefed", "New scope Their logo is dreadful", "New scope Add a banner"]
  tab.click("Undo")
  expect total(tab) == ["$200.00"] and leaks(tab).is_empty()
  expect rows_in(tab, ".paper") == ["Briefed", "New scope Add a banner"]
}
