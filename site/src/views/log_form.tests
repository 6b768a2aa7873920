import test_tabs { BrowserTab, css, open_tab }
import ../rules/account { Account }
import ../rules/contract { Contract }
import ../rules/deliverable { Setback }
import ../rules/examples { day, new_scope, one_round }
import ../rules/order { Work }
import ../steps {
  click_all, figures, log_as_chosen, open_poster, record, save_elsewhere, saved_accounts,
}

with test_tabs

test "hours go to the work that's chosen" {
  tab = open_tab("/")
  tab.click("Open Launch film")
  expect tab.texts(css(".counts-as")) == ["Choose what these hours were spent on."]
  tab.type("Spent on", "Extra round 3: Try the shopfront opening after all")
  expect tab.texts(css(".counts-as")) == ["These hours will be billable."]
  log_as_chosen(tab, "0.25")
  expect tab.is_visible("Logged 0.25 h as billable.")
  tab.type("Spent on", "Our fix: The end card has the wrong date")
  log_as_chosen(tab, "1")
  tab.type("Spent on", "Agreed work")
  expect tab.texts(css(".counts-as")) == ["These hours will be included."]
  log_as_chosen(tab, "4")
  expect figures(tab) == ["112.5 h", "10.5 h", "18.75 h", "$2,065.00"]
  expect tab.texts(css(".all-hours")) == ["57.25 h"]
}

test "after a fix is recorded, new hours go to it and not to the billable round before it" {
  tab = open_tab("/")
  tab.click("Open Launch film")
  record(tab, "Our mistake", "Stays in Production", asker: "Our team")
  log_as_chosen(tab, "2")
  expect tab.is_visible("Logged 2 h as absorbed.")
}

test "a second press doesn't log the hours again" {
  tab = open_tab("/")
  tab.click("Open Launch film")
  tab.type("Spent on", "Agreed work")
  log_as_chosen(tab, "1")
  tab.click("Log hours")
  expect tab.texts(css(".all-hours")) == ["53 h"]
}

test "agreed work isn't billed because there was once some new scope" {
  tab = open_poster()
  tab.click("Move to Concept")
  record(tab, "New scope", "Stays in Concept")
  click_all(tab, ["Move to Production", "Close", "Open Poster"])
  log_as_chosen(tab, "4")
  expect figures(tab) == ["0 h", "0 h", "0 h", "$0.00"] and tab.value("Spent on") == ""
  tab.type("Spent on", "Agreed work")
  tab.click("Log hours")
  expect figures(tab) == ["4 h", "0 h", "0 h", "$0.00"]
}

type Move = open_again | record_here | record_elsewhere | choose_agreed | undo | redo
type Moves = List<Move> where it.size <= 5

fn record_elsewhere(tab: BrowserTab) {
  var accounts = saved_accounts(tab)
  setback = Setback { from: :brief, to: :brief, version: 0 }
  accounts[0].contract.change(1, card => card.send_back(setback, new_scope, day(2)))
  save_elsewhere(tab, accounts)
}

test "hours go only to work that was chosen or recorded since the card was opened" (moves: Moves) {
  set_time_limit(2m)
  tab = open_tab("/")
  var contract = Contract(one_round)
  agreed = Work { deliverable: contract.add("Poster", day(1)) }
  save_elsewhere(tab, [Account { id: 2, contract }])

  // A click on a card needs Chromium, where this test takes minutes.
  tab.press_in("Open Poster", "enter")
  var chosen: Work? = none, requests: Size = 0, undoable = 0, redoable = 0
  for move in moves {
    match move {
      :open_again => {
        tab.click("Close")
        tab.press_in("Open Poster", "enter")
        chosen = none
      }
      :record_here => {
        record(tab, "New scope", "Stays in Brief")
        chosen = Work { ..agreed, request: requests }
        (requests, undoable, redoable) = (requests + 1, undoable + 1, 0)
      }
      :record_elsewhere => {
        record_elsewhere(tab)
        (requests, undoable, redoable) = (requests + 1, 0, 0)
      }
      :choose_agreed => if requests > 0 {
        tab.type("Spent on", "Agreed work")
        chosen = agreed
      }
      :undo => if undoable > 0 {
        tab.click(css(".card-sheet [aria-label=Undo]"))
        (requests, undoable, redoable) = (requests - 1, undoable - 1, redoable + 1)
        if chosen?.request == requests { chosen = none }
      }
      :redo => if redoable > 0 {
        tab.click(css(".card-sheet [aria-label=Redo]"))
        (requests, undoable, redoable) = (requests + 1, undoable + 1, redoable - 1)
      }
    }
  }

  log_as_chosen(tab, "1")
  logged = saved_accounts(tab)[0].contract.ledger.entries.values().map(it => it.work)
  expect logged.first() == if requests == 0 { agreed } else { chosen }
}

fn outlined(tab: BrowserTab) -> Int { tab.count(css(":user-invalid")) }

test "the emptied Hours field has no red outline, until empty hours are refused" {
  tab = open_poster()
  log_as_chosen(tab, "2")
  expect tab.value("Hours") == "" and outlined(tab) == 0
  tab.click("Log hours")
  expect outlined(tab) == 1 and tab.texts(css(".all-hours")) == ["2 h"]
  log_as_chosen(tab, "2")
  expect outlined(tab) == 0 and tab.texts(css(".all-hours")) == ["4 h"]
}

test "the work, the date and the focus stay for the next hours" {
  tab = open_poster()
  record(tab, "New scope", "Stays in Brief")
  if each(false, true) {
    record(tab, "Feedback", "Stays in Brief")
    tab.type("Spent on", "New scope: Try it in blue")
  }

  tab.type("Date", "2020-05-04")
  tab.type("Note", "Sketches")
  for hours in ["2", "2", "1"] {
    tab.type("Hours", hours)
    tab.press("enter")
    expect tab.is_focused("Hours") and outlined(tab) == 0
    expect ["Spent on", "Hours", "Date", "Note"].map(field => tab.value(field))
      == ["1", "", "2020-05-04", ""]
  }

  entries = saved_accounts(tab)[1].contract.ledger.entries.values()
  expect entries.map(it => "{it.date}, {it.work.request else -1}, {it.hours}, {it.note}")
    == ["2020-05-04, 0, 2.00, Sketches", "2020-05-04, 0, 2.00, ", "2020-05-04, 0, 1.00, "]
}
