// What feedback counts as after one of our fixes, or after other feedback, as the page shows it.
import test_tabs { BrowserTab, css }
import ./steps { answer, click_all, figures, open_poster, open_with, record, to_card, to_draft, to_order }

with test_tabs

fn with_v1_delivered() -> BrowserTab {
  tab = open_poster()
  click_all(tab, ["Move to Concept", "Sign off concept", "Deliver v1"])
  tab
}

fn stamps(tab: BrowserTab) -> List<Text> { tab.texts(css(".history .stamp")) }

// Returns the rounds that the open card has used, and the money that's not yet billed.
fn cost(tab: BrowserTab) -> List<Text> { tab.texts(css(".card-sheet .rounds")) + [figures(tab)[3]] }

// Returns what the dialog would say of more feedback.
fn preview(tab: BrowserTab, version: Str = "") -> Text {
  tab.click("Record a change")
  answer(tab, "The client", "Feedback")
  if version != "" { tab.type("About version", version) }
  said = tab.texts(css(".verdict p")).join("")
  tab.click("Cancel")
  said
}

fn reasons(tab: BrowserTab) -> List<Text> {
  to_draft(tab)
  tab.texts(css(".reason"))
}

test "feedback on a version that only delivers our fix is in the round of the one before" {
  tab = with_v1_delivered()
  record(tab, "Feedback", "Production")
  tab.click("Deliver v2")
  record(tab, "Feedback", "Stays in Client review")
  record(tab, "Our mistake", "Production")
  tab.click("Deliver v3")
  record(tab, "Feedback", "Production", hours: "3")
  expect stamps(tab) == ["Round 1", "Round 2", "Our fix", "Round 2"]
  expect cost(tab) == ["2 of 2 rounds", "$0.00"]
  expect tab.texts(css(".group .about")) == ["on v1", "on v2 and v3", "no round used"]

  click_all(tab, [css(".group.absorbed button"), "Feedback", "Save"])
  expect stamps(tab) == ["Round 1", "Round 2", "Round 2", "Extra round 3"]
  expect cost(tab) == ["3 of 2 rounds", "$300.00"]
}

test "an approved version stays approved through versions that only deliver our fixes" {
  tab = with_v1_delivered()
  tab.click("Approve v1")
  for version in 2..=3 {
    record(tab, "Our mistake", "Production")
    tab.click("Deliver v{version}")
  }

  record(tab, "Feedback", "Production", hours: "2")
  expect stamps(tab) == ["Our fix", "Our fix", "After approval"]
  expect cost(tab) == ["0 of 2 rounds", "$200.00"]
  expect preview(tab)
    == "v2 and v3 only deliver our fixes, so they count as one version with v1. The client is changing what they approved. It's billable at $100.00 an hour. No round is used."
  expect reasons(tab) == ["Changes the approved work. Asked for by Atlas."]
}

test "the dialog says why two versions count as one, whichever has feedback first" {
  tab = with_v1_delivered()
  record(tab, "Our mistake", "Production")
  tab.click("Deliver v2")
  why = "v2 only delivers our fix, so it counts as one version with v1."
  expect preview(tab)
    == "{why} This is the first feedback on v2, so it opens a round. It's 1 of the 2 included."
  record(tab, "Feedback", "Stays in Client review")
  expect preview(tab, version: "v1")
    == "{why} This joins the round that v2 already has, so it doesn't use another. It's 1 of the 2 included."
}

test "two notes that go back on one sign-off are judged alike, until the next delivery" {
  set_time_limit(2m)
  tab = with_v1_delivered()
  is_fixed = each(false, true)
  if is_fixed { record(tab, "Our mistake", "Concept") }
  record(tab, "Feedback", if is_fixed { "Stays in Concept" } else { "Concept" }, hours: "1")
  record(tab, "Feedback", "Stays in Concept", hours: "1")
  if is_fixed {
    expect stamps(tab) == ["Our fix", "After our fix", "After our fix"]
  } else {
    expect stamps(tab) == ["After approval", "After approval"]
  }

  expect cost(tab) == ["0 of 2 rounds", if is_fixed { "$0.00" } else { "$200.00" }]
  click_all(tab, ["Move to Production", "Deliver v2"])
  record(tab, "Feedback", "Concept")
  expect stamps(tab).last() == "Round 1"
  line = "Changes the signed-off concept. Asked for by Atlas."
  expect reasons(tab) == List<Text>.filled(if is_fixed { 0 } else { 2 }, line)
}

// The build before this rule saved the first test's history, and billed its last request.
const old_backup: [u8] = embed "old_data/extra_round.json"

test "what was saved before keeps its verdicts and its order, and v3 keeps its one round" {
  set_time_limit(2m)
  tab = open_with(old_backup)
  verdicts: List<Text> = ["Round 1", "Round 2", "Our fix", "Extra round 3"]
  to_order(tab, "CO-001")
  expect stamps(tab) == verdicts
  expect tab.texts(css(".seal, .reason, .total strong"))
    == ["Issued", "Round 3 of feedback, on v3. Asked for by Acme.", "$300.00"]
  to_card(tab)
  expect stamps(tab) == verdicts and cost(tab) == ["3 of 2 rounds", "$0.00"]
  expect preview(tab).starts_with("This joins the round that v3 already has")
}
