// What feedback counts as after one of our fixes, or after other feedback, as the page shows it.
import test_tabs { BrowserTab, css, open_tab }
import ./steps { click_all, figures, record, start_poster }

with test_tabs

fn with_v1_delivered() -> BrowserTab {
  tab = open_tab("/")
  start_poster(tab)
  click_all(tab, ["Move to Concept", "Sign off concept", "Deliver v1"])
  tab
}

fn stamps(tab: BrowserTab) -> List<Text> { tab.texts(css(".history .stamp")) }

// Returns the rounds that the open card has used, and the money that's not yet billed.
fn cost(tab: BrowserTab) -> List<Text> { tab.texts(css(".card-sheet .rounds")) + [figures(tab)[3]] }

test "feedback on a version that only delivers our fix is in the round of the one before" {
  tab = with_v1_delivered()
  record(tab, "Feedback", "Production")
  tab.click("Deliver v2")
  record(tab, "Feedback", "Stays in Client review")
  record(tab, "Our mistake", "Production")
  tab.click("Deliver v3")
  record(tab, "Feedback", "Production", hours: "3")
  expect stamps(tab) == ["Round 1", "Round 2", "Our fix", "Round 2"]
  expect cost(tab) == ["2 of 2 rounds", "$0.00"]

  click_all(tab, [css(".group.absorbed button"), "Feedback", "Save"])
  expect stamps(tab) == ["Round 1", "Round 2", "Round 2", "Extra round 3"]
  expect cost(tab) == ["3 of 2 rounds", "$300.00"]
}

test "an approved version stays approved through versions that only deliver our fixes" {
  tab = with_v1_delivered()
  tab.click("Approve v1")
  for version in 2..=3 {
    record(tab, "Our mistake", "Production")
    tab.click("Deliver v{version}")
  }

  record(tab, "Feedback", "Production", hours: "2")
  expect stamps(tab) == ["Our fix", "Our fix", "After approval"]
  expect cost(tab) == ["0 of 2 rounds", "$200.00"]
}
