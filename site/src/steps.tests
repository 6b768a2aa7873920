// What a person does on the page, for the page tests to share.
import json
import test_tabs { BrowserTab, css, open_tab, role }
import ./rules/account { Account }
import ./rules/agency { Agency }

pub fn click_all(tab: BrowserTab, steps: [Str]) {
  for step in steps { tab.click(step) }
}

// Returns the included, absorbed and billable hours, and the money that's not yet billed.
pub fn figures(tab: BrowserTab) -> List<Text> {
  tab.texts(css(".summary .figure, .to-bill strong"))
}

// Starts a contract with 2 rounds at $100 an hour.
pub fn start_contract(tab: BrowserTab, project: Str) {
  if tab.count(css(".switcher")) > 0 { tab.click(css(".switcher")) }
  tab.click("New contract")
  for field in ["Project", "Client", "Your agency"] { tab.type(field, project) }
  tab.type("Rate for an extra hour", "100")
  tab.click("Save")
}

// Starts a contract, and opens its one card.
pub fn start_poster(tab: BrowserTab, project: Str = "Atlas") {
  start_contract(tab, project)
  tab.type("New deliverable", "Poster")
  click_all(tab, ["Add", "Open Poster"])
}

// A first visit, with Atlas started and its Poster open.
pub fn open_poster() -> BrowserTab {
  tab = open_tab("/")
  start_poster(tab)
  tab
}

// The same, once the client has asked for some new scope.
pub fn open_new_scope() -> BrowserTab {
  tab = open_poster()
  record(tab, "New scope", "Stays in Brief")
  tab
}

pub fn set_term(tab: BrowserTab, field: Str, value: Str) {
  tab.click("Edit the terms")
  tab.type(field, value)
  tab.click("Save")
}

pub fn switch_to(tab: BrowserTab, project: Str) {
  click_all(tab, [css(".switcher"), css("[role=menuitemradio][aria-label='{project}']")])
}

pub fn archive(tab: BrowserTab) { click_all(tab, [css(".switcher"), "Archive this contract"]) }

pub fn delete_contract(tab: BrowserTab) {
  click_all(tab, [css(".switcher"), "Delete this contract", "Delete it"])
}

pub fn card(title: Str) -> Text { css(".deliverable[aria-label='{title}']") }

pub fn titles_in(tab: BrowserTab, stage: Str) -> List<Text> { tab.texts(css(".stage-{stage} h3")) }

pub fn add_card(tab: BrowserTab, title: Str) {
  tab.type("New deliverable", title)
  tab.press("enter")
}

pub fn drag_to(tab: BrowserTab, title: Str, stage: Str) {
  tab.drag("Move {title}", css(".stage-{stage} .cards"))
}

pub fn to_card(tab: BrowserTab) { click_all(tab, [role(:tab, "Board"), "Open Poster"]) }

pub fn answer(tab: BrowserTab, asker: Str, cause: Str, note: Str = "Try it in blue") {
  tab.type("What changed?", note)
  tab.click(asker)
  tab.click(cause)
}

// Records a change on the open card. `to` is a choice under "Goes to".
pub fn record(
  tab: BrowserTab,
  cause: Str,
  to: Str,
  hours: Str = "",
  note: Str = "Try it in blue",
  asker: Str = "The client",
  name: Str = "",
) {
  tab.click("Record a change")
  answer(tab, asker, cause, note)
  if name != "" { tab.type("Their name", name) }
  tab.type("Goes to", to)
  if hours != "" { tab.type("Hours spent so far", hours) }
  tab.click(if to.starts_with("Stays") { "Record it" } else { "Send back" })
}

// Returns what the dialog would say of more feedback.
pub fn preview(tab: BrowserTab, version: Str = "") -> Text {
  tab.click("Record a change")
  answer(tab, "The client", "Feedback")
  if version != "" { tab.type("About version", version) }
  said = tab.texts(css(".verdict p")).join("")
  tab.click("Cancel")
  said
}

pub fn stamps(tab: BrowserTab) -> List<Text> { tab.texts(css(".history .stamp")) }

// Returns the rounds that the open card has used, and the money that's not yet billed.
pub fn cost(tab: BrowserTab) -> List<Text> {
  tab.texts(css(".card-sheet .rounds")) + [figures(tab)[3]]
}

pub fn log(tab: BrowserTab, hours: Str, work: Str = "New scope: Try it in blue") {
  tab.type("Spent on", work)
  log_as_chosen(tab, hours)
}

// Leaves Spent on as it is.
pub fn log_as_chosen(tab: BrowserTab, hours: Str) {
  tab.type("Hours", hours)
  tab.click("Log hours")
}

// Fills in an estimate on the open card, with a figure for each request's note, and sends it.
pub fn send_estimate(tab: BrowserTab, number: Str, quoted: [(Str, Str)]) {
  tab.click("Send an estimate")
  for (note, hours) in quoted { tab.type("Hours for: {note}", hours) }
  tab.click("Send {number}")
}

pub fn mark_agreed(tab: BrowserTab, number: Str) {
  tab.click("Mark as agreed: {number}")
  tab.type("Who agreed?", "Maya")
  tab.click("Save")
}

pub fn agree(tab: BrowserTab, number: Str, hours: Str) {
  send_estimate(tab, number, [("Try it in blue", hours)])
  mark_agreed(tab, number)
}

// Closes the open card first.
pub fn to_draft(tab: BrowserTab) { click_all(tab, ["Close", css(".to-bill")]) }

pub fn to_order(tab: BrowserTab, number: Str) { click_all(tab, [css(".to-bill"), "Show {number}"]) }

// This and the next work from any screen, and leave the order showing.
pub fn issue(tab: BrowserTab, number: Str) {
  click_all(tab, [css(".to-bill"), "Issue {number}", "Issue it"])
}

pub fn void_order(tab: BrowserTab, number: Str) {
  to_order(tab, number)
  click_all(tab, [role(:button, "Void"), "Void it"])
}

// Returns the order or the estimate that's showing, as text.
pub fn copied(tab: BrowserTab) -> Text {
  tab.click("Copy as text")
  tab.copied() else panic("that button copies what's showing")
}

pub fn back_up(tab: BrowserTab) -> Text {
  click_all(tab, ["Backups", "Download a backup"])
  tab.press("escape")
  tab.downloads().last()?.text() else panic("that button downloads a file")
}

// Chooses a backup to restore, and leaves the question open.
pub fn choose_backup(tab: BrowserTab, text: Str) {
  tab.add_file("backup.json", "application/json", text.bytes)
  tab.click("Backups")
  tab.type(css("input[type=file]"), "backup.json")
}

pub fn restore(tab: BrowserTab, backup: Str) {
  choose_backup(tab, backup)
  tab.click("Restore it")
}

// Tries it both as a backup and as what this browser had saved, and both with and without a reload.
pub fn open_with(saved: [u8]) -> BrowserTab {
  tab = open_tab("/")
  if each(false, true) {
    restore(tab, saved.utf8_lossy())
  } else {
    tab.store(:unsent, "agency", saved.utf8_lossy())
  }

  if each(false, true) { tab.reload() }
  tab
}

// The tab hears this as it would another tab's save.
pub fn save_elsewhere(tab: BrowserTab, accounts: List<Account>) {
  tab.store(:unsent, "agency", json.encode(Agency(accounts: accounts)))
}

pub fn saved_accounts(tab: BrowserTab) -> List<Account> {
  json.decode<Agency>(tab.stored(:unsent, "agency") else "").accounts
}
