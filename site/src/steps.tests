// What a person does on the page, for the page tests to share.
import json
import test_tabs { BrowserTab, css, role }
import ./rules/agency { Account, Agency }

pub fn card(title: Str) -> Text { css(".deliverable[aria-label='{title}']") }

pub fn drag_to(tab: BrowserTab, title: Str, stage: Str) {
  tab.drag("Move {title}", css(".stage-{stage} .cards"))
}

pub fn answer(tab: BrowserTab, asker: Str, cause: Str, note: Str = "Try it in blue") {
  tab.type("What changed?", note)
  tab.click(asker)
  tab.click(cause)
}

pub fn titles_in(tab: BrowserTab, stage: Str) -> List<Text> { tab.texts(css(".stage-{stage} h3")) }

// Returns the included, absorbed and billable hours, and the money that's not yet billed.
pub fn figures(tab: BrowserTab) -> List<Text> {
  tab.texts(css(".summary .figure, .to-bill strong"))
}

pub fn click_all(tab: BrowserTab, steps: [Str]) {
  for step in steps { tab.click(step) }
}

pub fn back_up(tab: BrowserTab) -> Text {
  click_all(tab, ["Backups", "Download a backup"])
  tab.press("escape")
  tab.downloads().last()?.text() else panic("that button downloads a file")
}

// Chooses a backup to restore, and leaves the question open.
pub fn choose(tab: BrowserTab, text: Str) {
  tab.add_file("backup.json", "application/json", text.bytes)
  tab.click("Backups")
  tab.type(css("input[type=file]"), "backup.json")
}

pub fn start_contract(tab: BrowserTab, name: Str) {
  click_all(tab, [css(".switcher"), "New contract"])
  for field in ["Project", "Client", "Your agency"] { tab.type(field, name) }
  tab.click("Save")
}

// Starts a contract with 2 rounds at $100 an hour, and opens its one card.
pub fn start_poster(tab: BrowserTab, project: Str = "Atlas") {
  click_all(tab, [css(".switcher"), "New contract"])
  for field in ["Project", "Client", "Your agency"] { tab.type(field, project) }
  tab.type("Rate for an extra hour", "100")
  tab.click("Save")
  tab.type("New deliverable", "Poster")
  click_all(tab, ["Add", "Open Poster"])
}

// Records what the client asked for on the open card. `to` is a choice under "Goes to".
pub fn record(tab: BrowserTab, cause: Str, to: Str, hours: Str = "") {
  tab.click("Record a change")
  answer(tab, "The client", cause)
  tab.type("Goes to", to)
  if hours != "" { tab.type("Hours spent so far", hours) }
  tab.click(if to.starts_with("Stays") { "Record it" } else { "Send back" })
}

pub fn delete_contract(tab: BrowserTab) {
  click_all(tab, [css(".switcher"), "Delete this contract", "Delete it"])
}

// The tab hears this as it would another tab's save.
pub fn save_elsewhere(tab: BrowserTab, accounts: List<Account>) {
  tab.store(:unsent, "agency", json.encode(Agency(accounts: accounts)))
}

pub fn saved_accounts(tab: BrowserTab) -> List<Account> {
  json.decode<Agency>(tab.stored(:unsent, "agency") else "").accounts
}

// Starts that contract, and asks for some new scope on its card.
pub fn start_new_scope(tab: BrowserTab) {
  start_poster(tab)
  record(tab, "New scope", "Stays in Brief")
}

// Fills in an estimate on the open card, with a figure for each request's note, and sends it.
pub fn send_estimate(tab: BrowserTab, number: Str, quoted: [(Str, Str)]) {
  tab.click("Send an estimate")
  for (note, hours) in quoted { tab.type("Hours for: {note}", hours) }
  tab.click("Send {number}")
}

pub fn mark_agreed(tab: BrowserTab, number: Str) {
  tab.click("Mark as agreed: {number}")
  tab.type("Who agreed?", "Maya")
  tab.click("Save")
}

pub fn agree(tab: BrowserTab, number: Str, hours: Str) {
  send_estimate(tab, number, [("Try it in blue", hours)])
  mark_agreed(tab, number)
}

pub fn log(tab: BrowserTab, hours: Str, work: Str = "New scope: Try it in blue") {
  tab.type("Spent on", work)
  tab.type("Hours", hours)
  tab.click("Log hours")
}

pub fn to_draft(tab: BrowserTab) { click_all(tab, ["Close", css(".to-bill")]) }

pub fn to_card(tab: BrowserTab) { click_all(tab, [role(:tab, "Board"), "Open Poster"]) }

pub fn set_term(tab: BrowserTab, field: Str, value: Str) {
  tab.click("Edit the terms")
  tab.type(field, value)
  tab.click("Save")
}
