// One tab has a question or a form open, while another changes what it's about.
import test_tabs { BrowserTab, css, open_tab, role }
import ./rules/account { Account }
import ./rules/contract { Contract }
import ./rules/deliverable { Setback }
import ./rules/examples { day, mistake, new_scope, one_round }
import ./rules/order { Work }
import ./rules/terms { Terms }
import ./sample { sample_contract }
import ./steps {
  add_card, click_all, delete_contract, record, save_elsewhere, saved_accounts, start_contract,
  to_order,
}

with test_tabs

// Each has the sample's CO-001, whose dates depend on `today`, and so can still be deleted.
fn account(id: Int, project: Str, today: Int) -> Account {
  var contract = sample_contract(day(today))
  contract.set_terms(Terms { ..contract.terms, project })
  Account { id, contract, is_sample: true }
}

fn spring() -> Account { account(2, "Spring launch", 1) }

// Atlas is the one that's showing.
fn open_two_samples() -> BrowserTab {
  tab = open_tab("/")
  save_elsewhere(tab, [spring(), account(3, "Atlas", 2)])
  tab
}

fn ask_to_void(tab: BrowserTab) {
  to_order(tab, "CO-001")
  tab.click(role(:button, "Void"))
}

fn ask_to_delete(tab: BrowserTab) { click_all(tab, [css(".switcher"), "Delete this contract"]) }

test "voiding an order whose contract has been deleted doesn't void another client's" {
  first = open_two_samples()
  ask_to_void(first)
  delete_contract(open_tab("/"))
  first.click("Void it")
  expect first.texts(css(".switcher, .order .state"))
    == ["Spring launch", "Not yet billed", "Accepted"]
}

test "deleting a contract that has already gone doesn't delete the one that was started next" {
  first = open_two_samples()
  ask_to_delete(first)
  second = open_tab("/")
  delete_contract(second)
  start_contract(second, "Globe")
  first.click("Delete it")
  expect second.texts(css(".switcher")) == ["Globe"]
}

test "a yes changes nothing once what it was asked about has gone" {
  set_time_limit(2m)
  tab = open_two_samples()
  yes = each("Void it", "Delete it", "Issue it")
  match yes {
    "Void it" => ask_to_void(tab)
    "Delete it" => ask_to_delete(tab)
    else => click_all(tab, [css(".to-bill"), "Issue CO-002"])
  }

  // Atlas is deleted, or its id goes to a new contract, or another Atlas is restored over it.
  var left: List<Account> = [spring()]
  successor = each("", "Globe", "Atlas")
  if successor != "" { left.push(account(3, successor, 3)) }
  save_elsewhere(tab, left)
  tab.click(yes)
  expect saved_accounts(tab) == left
}

test "a contract isn't deleted if another tab has added to it since the question was asked" {
  first = open_two_samples()
  ask_to_delete(first)
  second = open_tab("/")
  add_card(second, "Cups")
  first.click("Delete it")
  expect first.has_text(css(".toasts"), "Another tab has changed that")
  expect first.texts(css(".switcher")) == ["Atlas"]
}

test "a correction that was left open doesn't take back a mistake that another tab has admitted" {
  (first, second) = (open_tab("/"), open_tab("/"))
  for tab in [first, second] {
    click_all(tab, ["Open Launch film", "Correct: Make the grade warmer"])
  }

  click_all(second, ["Our mistake", "Save"])
  first.type("Their name", "Maya Lin")
  first.click("Save")
  expect second.texts(css(".group .stamp")) == ["Round 1", "Round 2", "Our fix"]
}

test "hours that were typed against our fix aren't billed because another tab records new scope" {
  (first, second) = (open_tab("/"), open_tab("/"))
  first.click("Open Launch film")
  first.type("Spent on", "Our fix: The end card has the wrong date")
  first.type("Hours", "3")
  second.click("Open Launch film")
  record(second, "New scope", "Stays in Production")
  first.click("Log hours")
  expect first.is_visible("Logged 3 h as absorbed.")
}

type Form = terms | correction | hours

const film = 2

// Does what another tab could do with the same form, or with the button beside it.
fn use_elsewhere(edit contract: Contract, form: Form) {
  setback = Setback { from: :production, to: :production, version: 4 }
  match form {
    :terms => contract.set_terms(Terms { ..contract.terms, included_rounds: 3, rate: 100 })
    :correction => contract.change(film, card => card.correct(3, mistake))
    :hours => contract.change(film, card => card.send_back(setback, new_scope, day(2)))
  }
}

// Fills in a form, and returns the button that sends it.
fn fill_in(tab: BrowserTab, form: Form) -> Text {
  match form {
    :terms => {
      tab.click("Edit the terms")
      tab.type("Project", "Globe")
    }
    :correction => {
      click_all(tab, ["Open Launch film", "Correct: Make the grade warmer"])
      tab.type("Their name", "Maya Lin")
    }
    :hours => {
      tab.click("Open Launch film")
      tab.type("Spent on", "Extra round 3: Try the shopfront opening after all")
      tab.type("Hours", "3")
    }
  }

  if form == :hours { "Log hours" } else { "Save" }
}

test "a form saves what was entered or says why not, and keeps all that another tab saved" {
  set_time_limit(2m)
  (form, other) = (each(Form.terms, :correction, :hours), each(Form.terms, :correction, :hours))
  tab = open_two_samples()
  button = fill_in(tab, form)
  var theirs = account(3, "Atlas", 2).contract
  use_elsewhere(edit theirs, other)
  save_elsewhere(tab, [Account { id: 3, contract: theirs }])
  tab.click(button)

  is_refused = form == other and form != :hours
  expect tab.screen().contains("Another tab has changed that") == is_refused
  var terms = copy theirs.terms, requests = copy theirs.deliverables[1].requests
  if form == :terms and not is_refused { terms.project = "Globe" }
  if form == :correction and not is_refused { requests[3].answers.name = "Maya Lin" }
  var logged = theirs.ledger.entries.values().map(it => it.work)
  if form == :hours { logged.push(Work { deliverable: film, request: 4 }) }

  saved = saved_accounts(tab)[0].contract
  expect saved.terms == terms
  expect saved.deliverables[1].requests == requests
  expect saved.ledger.entries.values().map(it => it.work) == logged
}

test "a tab that has deleted a contract doesn't jump to the next one that's started" {
  tab = open_two_samples()
  delete_contract(tab)
  click_all(tab, ["Open Launch film", "Record a change"])
  tab.type("What changed?", "A long note")
  save_elsewhere(tab, [spring(), account(3, "Globe", 3)])
  expect tab.texts(css(".switcher")) == ["Spring launch"]
  expect tab.value("What changed?") == "A long note"
}

type ContractId = Int where 2 <= it <= 4
type Toggles = List<ContractId> where it.size <= 6

test "a tab keeps to the contract that it shows, as others come and go" (toggles: Toggles) {
  tab = open_tab("/")
  var accounts = List<Account>()
  for id in toggles {
    shown = tab.texts(css(".switcher"))
    if accounts.any(it => it.id == id) {
      accounts.retain(it => it.id != id)
    } else {
      accounts.push(Account { id, contract: Contract(Terms { ..one_round, project: "Job {id}" }) })
    }

    save_elsewhere(tab, accounts)
    if accounts.any(it => shown.has(it.contract.terms.project)) {
      expect tab.texts(css(".switcher")) == shown
    }
  }
}

test "a yes changes nothing once another tab has archived its contract" {
  tab = open_two_samples()
  yes = each("Void it", "Delete it")
  if yes == "Void it" { ask_to_void(tab) } else { ask_to_delete(tab) }
  left: List<Account> = [spring(), Account { ..account(3, "Atlas", 2), is_archived: true }]
  save_elsewhere(tab, left)
  tab.click(yes)
  expect saved_accounts(tab) == left and tab.texts(css(".switcher")) == ["Spring launch"]
}
