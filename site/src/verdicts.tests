// What each request counts as, and what the page says of why.
import test_tabs { BrowserTab, css, open_tab }
import ./steps {
  answer, card, click_all, cost, drag_to, figures, open_poster, preview, record, set_term, stamps,
  to_draft,
}

with test_tabs

fn with_v1_delivered() -> BrowserTab {
  tab = open_poster()
  click_all(tab, ["Move to Concept", "Sign off concept", "Deliver v1"])
  tab
}

fn reasons(tab: BrowserTab) -> List<Text> {
  to_draft(tab)
  tab.texts(css(".reason"))
}

test "feedback past the included rounds is billable" {
  tab = open_tab("/")
  drag_to(tab, "Window posters", "production")
  answer(tab, "The client", "Feedback")
  expect tab.texts(css(".verdict h3, .verdict .stamp, .verdict p")) == [
    "Billable",
    "Extra round 3",
    "This is the first feedback on v3, so it opens a round. The contract includes 2. It's billable at $140.00 an hour.",
  ]
  tab.type("Hours spent so far", "1.5")
  tab.click("Send back")
  expect tab.has_text(card("Window posters"), "3 of 2 rounds")
  expect figures(tab) == ["108.5 h", "9.5 h", "20 h", "$2,240.00"]
}

test "the agency's mistake uses no round, even when the client found it" {
  tab = open_tab("/")
  drag_to(tab, "Window posters", "production")
  answer(tab, "The client", "Our mistake")
  tab.type("Hours spent so far", "2")
  tab.click("Send back")
  expect tab.is_visible("Window posters: Our fix, absorbed.")
  expect tab.has_text(card("Window posters"), "2 of 2 rounds")
  expect figures(tab) == ["108.5 h", "11.5 h", "18.5 h", "$2,030.00"]
}

test "late feedback on an earlier version joins that version's round" {
  tab = open_tab("/")
  drag_to(tab, "Window posters", "production")
  answer(tab, "The client", "Feedback")
  tab.type("About version", "v2")
  expect tab.has_text(css(".verdict"), "This joins the round that v2 already has")
  tab.click("Send back")
  expect tab.is_visible("Window posters: Round 2, included.")
}

test "more feedback on the same version stays in the same round" {
  tab = open_tab("/")
  tab.click("Open Launch film")
  record(tab, "Feedback", "Stays in Production")
  expect tab.is_visible("Launch film: Extra round 3, billable.")
  expect tab.has_text(card("Launch film"), "3 of 2 rounds")
}

test "feedback on a concept that our own fix reopened costs no round and no money" {
  tab = open_tab("/")
  tab.click("Open Welcome emails")
  click_all(tab, ["Move to Concept", "Sign off concept", "Deliver v1", "Record a change"])
  answer(tab, "The client", "Our mistake")
  tab.type("Goes to", "Concept")
  click_all(tab, ["Send back", "Record a change"])
  answer(tab, "The client", "Feedback")
  expect tab.texts(css(".verdict h3, .verdict .stamp")) == ["Included", "After our fix"]
  tab.click("Record it")
  expect tab.texts(css(".group .stamp")) == ["Our fix", "After our fix"]
  expect tab.texts(css(".card-sheet .rounds")) == ["0 of 2 rounds"]
}

test "feedback on a version that only delivers our fix is in the round of the one before" {
  tab = with_v1_delivered()
  record(tab, "Feedback", "Production")
  tab.click("Deliver v2")
  record(tab, "Feedback", "Stays in Client review")
  record(tab, "Our mistake", "Production")
  tab.click("Deliver v3")
  record(tab, "Feedback", "Production", hours: "3")
  expect stamps(tab) == ["Round 1", "Round 2", "Our fix", "Round 2"]
  expect cost(tab) == ["2 of 2 rounds", "$0.00"]
  expect tab.texts(css(".group .about")) == ["on v1", "on v2 and v3", "no round used"]

  click_all(tab, [css(".group.absorbed button"), "Feedback", "Save"])
  expect stamps(tab) == ["Round 1", "Round 2", "Round 2", "Extra round 3"]
  expect cost(tab) == ["3 of 2 rounds", "$300.00"]
}

test "an approved version stays approved through versions that only deliver our fixes" {
  tab = with_v1_delivered()
  tab.click("Approve v1")
  for version in 2..=3 {
    record(tab, "Our mistake", "Production")
    tab.click("Deliver v{version}")
  }

  record(tab, "Feedback", "Production", hours: "2")
  expect stamps(tab) == ["Our fix", "Our fix", "After approval"]
  expect cost(tab) == ["0 of 2 rounds", "$200.00"]
  expect preview(tab)
    == "v2 and v3 only deliver our fixes, so they count as one version with v1. The client is changing what they approved. It's billable at $100.00 an hour. No round is used."
  expect reasons(tab) == ["Changes the approved work. Asked for by Atlas."]
}

test "the dialog says why two versions count as one, whichever has feedback first" {
  tab = with_v1_delivered()
  record(tab, "Our mistake", "Production")
  tab.click("Deliver v2")
  why = "v2 only delivers our fix, so it counts as one version with v1."
  expect preview(tab)
    == "{why} This is the first feedback on v2, so it opens a round. It's 1 of the 2 included."
  record(tab, "Feedback", "Stays in Client review")
  expect preview(tab, version: "v1")
    == "{why} This joins the round that v2 already has, so it doesn't use another. It's 1 of the 2 included."
}

test "two notes that go back on one sign-off are judged alike, until the next delivery" {
  set_time_limit(2m)
  tab = with_v1_delivered()
  is_fixed = each(false, true)
  if is_fixed { record(tab, "Our mistake", "Concept") }
  record(tab, "Feedback", if is_fixed { "Stays in Concept" } else { "Concept" }, hours: "1")
  record(tab, "Feedback", "Stays in Concept", hours: "1")
  if is_fixed {
    expect stamps(tab) == ["Our fix", "After our fix", "After our fix"]
  } else {
    expect stamps(tab) == ["After approval", "After approval"]
  }

  expect cost(tab) == ["0 of 2 rounds", if is_fixed { "$0.00" } else { "$200.00" }]
  click_all(tab, ["Move to Production", "Deliver v2"])
  record(tab, "Feedback", "Concept")
  expect stamps(tab).last() == "Round 1"
  line = "Changes the signed-off concept. Asked for by Atlas."
  expect reasons(tab) == List<Text>.filled(if is_fixed { 0 } else { 2 }, line)
}

test "feedback goes back on a sign-off only if new scope hasn't cleared it first" {
  set_time_limit(2m)
  tab = with_v1_delivered()
  if each(false, true) {
    record(tab, "Feedback", "Concept", hours: "3")
    record(tab, "New scope", "Stays in Concept")
    expect stamps(tab) == ["After approval", "New scope"]
    expect cost(tab) == ["0 of 2 rounds", "$300.00"]
  } else {
    record(tab, "New scope", "Concept")
    record(tab, "Feedback", "Stays in Concept", hours: "3")
    expect stamps(tab) == ["New scope", "Round 1"]
    expect cost(tab) == ["1 of 2 rounds", "$0.00"]
  }
}

test "our own idea makes a fix's version count by itself, until it's corrected to a mistake" {
  set_time_limit(2m)
  tab = open_poster()
  tab.click("Close")
  set_term(tab, "Rounds per deliverable", "1")
  click_all(tab, ["Open Poster", "Move to Concept", "Move to Production", "Deliver v1"])
  record(tab, "Feedback", "Stays in Client review")
  record(tab, "Our mistake", "Production")
  record(tab, "Feedback", "Stays in Production", note: "Add a mascot", asker: "Our team")
  tab.click("Deliver v2")
  record(tab, "Feedback", "Production", hours: "2")
  expect stamps(tab) == ["Round 1", "Our fix", "Our idea", "Extra round 2"]
  expect figures(tab) == ["0 h", "0 h", "2 h", "$200.00"]
  click_all(tab, ["Correct: Add a mascot", "Our mistake", "Save"])
  expect stamps(tab) == ["Round 1", "Our fix", "Our fix", "Round 1"]
  expect figures(tab) == ["2 h", "0 h", "0 h", "$0.00"]
}
