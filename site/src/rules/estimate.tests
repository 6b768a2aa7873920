import json
import ./contract { Contract }
import ./deliverable { Setback }
import ./examples { day, mistake, new_scope, one_round }
import ./order { Entry }
import ./refusal { Refusal }

const maya = Outcome.agreed(Consent { name: "Maya", date: day(3) })
const first = Work { deliverable: 1, request: 0 }

// The poster has two requests for new scope, and then a fix.
fn atlas() -> Contract {
  var contract = Contract(Terms { ..one_round, rate: 100 })
  _ = contract.add("Poster", day(1))
  for answers in [new_scope, new_scope, mistake] {
    setback = Setback { from: :brief, to: :brief, version: 0 }
    contract.change(1, card => card.send_back(setback, answers, day(1)))
  }

  contract
}

fn send(edit contract: Contract, figures: [(Size, LoggedHours)]) {
  contract.send_estimate(1, Map.of(figures, it => it), day(2))
}

// Answers the latest estimate.
fn answer(edit contract: Contract, outcome: Outcome) {
  position = contract.ledger.estimates.size - 1
  contract.answer_estimate(position, copy contract.ledger.estimates[position], outcome)
}

fn log(edit contract: Contract, hours: LoggedHours, on: Int = 5) {
  contract.log(Entry { work: first, date: day(on), hours })
}

fn issue(edit contract: Contract) { contract.issue(contract.draft(day(6))) }

test "an estimate rounds each line, and keeps the rate of its day" {
  var contract = atlas()
  contract.set_terms(one_round)
  send(edit contract, [(0, 0.25), (1, 0.25)])
  contract.set_terms(Terms { ..one_round, rate: 200 })
  expect contract.ledger.estimates[0].total() == 56.26  // Each line is 28.13.
}

test "an estimate is for one or more billable requests" {
  var contract = atlas()
  expect send(edit contract, []) fails Refusal.nothing_to_estimate
  expect send(edit contract, [(0, 1), (each(2, 3), 1)]) fails Refusal.not_billable
}

test "a request is on one Sent estimate at a time, which is answered once" {
  var contract = atlas()
  send(edit contract, [(0, 5)])
  expect send(edit contract, [(1, 1), (0, 6)]) fails Refusal.awaits_answer
  answer(edit contract, each(maya, :declined, :withdrawn))
  expect answer(edit contract, each(maya, :sent)) fails Refusal.outdated
  send(edit contract, [(1, 1), (0, 6)])
}

test "a figure below the billed hours can't be sent or agreed" {
  var contract = atlas()
  send(edit contract, [(0, 5)])
  answer(edit contract, maya)
  send(edit contract, [(0, 2.99)])
  log(edit contract, 3)
  issue(edit contract)
  expect answer(edit contract, maya) fails Refusal.below_billed
  answer(edit contract, :declined)
  expect send(edit contract, [(0, 2.99)]) fails Refusal.below_billed
  send(edit contract, [(0, 3)])
  answer(edit contract, maya)
}

test "an estimate keeps its card unless it's withdrawn, and the currency while it stands" {
  (outcome, keeps_card, keeps_currency) = each(
    (Outcome.sent, true, true),
    (maya, true, true),
    (Outcome.declined, true, false),
    (Outcome.withdrawn, false, false),
  )
  var contract = atlas()
  send(edit contract, [(0, 5)])
  answer(edit contract, outcome)
  in_euros = Terms { ..one_round, currency: :eur }
  if keeps_currency {
    expect contract.set_terms(in_euros) fails Refusal.currency_is_quoted
  } else {
    contract.set_terms(in_euros)
  }

  if keeps_card { expect contract.remove(1) fails Refusal.has_estimate } else { contract.remove(1) }
}

test "saved text isn't read if an estimate breaks a rule" {
  var contract = atlas()
  send(edit contract, [(0, 5)])
  answer(edit contract, :declined)
  send(edit contract, [(0, 6)])
  saved = json.encode(contract)
  expect json.try_decode<Contract>(saved) == contract
  (whole, damaged) = each(
    (`"declined"`, `"sent"`),
    ("[[0,6.00]]", "[[3,6.00]]"),
    (`"card":{"id":1`, `"card":{"id":9`),
  )
  expect json.try_decode<Contract>(saved.replace(whole, damaged)) is none
}

fn agree(edit contract: Contract, hours: LoggedHours) {
  send(edit contract, [(0, hours)])
  answer(edit contract, maya)
}

// Returns the id and the hours of each entry in the draft.
fn drafted(contract: Contract) -> List<Text> {
  contract.draft(day(6)).entries.map((id, part) => "{id}: {part.hours}")
}

test "hours fit in the order they were logged, whatever their dates and whatever was removed" {
  var contract = atlas()
  agree(edit contract, 5)
  for (hours, on) in [(1, 9), (3, 8), (4, 7), (2, 6)] { log(edit contract, Hours(hours), on) }
  contract.remove_entry(1)
  expect drafted(contract) == ["2: 3.00", "3: 2.00"] and contract.held_on(first) == 4
}

test "the latest Agreed estimate counts, even if it's lower, and later answers don't" {
  var contract = atlas()
  log(edit contract, 7)
  agree(edit contract, 8)
  agree(edit contract, 4)
  send(edit contract, [(0, 9)])
  answer(edit contract, each(Outcome.sent, :declined, :withdrawn))
  expect drafted(contract) == ["1: 4.00"] and contract.held_on(first) == 3
}

test "hours that were billed before an estimate stay billed, and are held if that's voided" {
  var contract = atlas()
  log(edit contract, 3)
  issue(edit contract)
  send(edit contract, [(0, 5)])
  log(edit contract, 1)
  expect drafted(contract).is_empty() and contract.held_on(first) == 1
  contract.set_status(0, :void)
  expect drafted(contract).is_empty() and contract.held_on(first) == 4
}

test "the rest of a partly billed entry can be waived, and stays so when the order is voided" {
  var contract = atlas()
  agree(edit contract, 5)
  log(edit contract, 7)
  issue(edit contract)
  if each(false, true) { contract.waive_held(first) } else { contract.set_waived(first, true) }
  contract.set_status(0, :void)
  agree(edit contract, 8)
  expect drafted(contract) == ["1: 5.00"] and contract.held_on(first) == 0
  contract.set_waived(first, false)
  expect drafted(contract) == ["1: 7.00"]
}

test "nothing is held, or waived as held, while a correction makes the request free" {
  var contract = atlas()
  agree(edit contract, 5)
  log(edit contract, 7)
  contract.change(1, card => card.correct(0, mistake))
  contract.waive_held(first)
  expect contract.held_on(first) == 0
  contract.change(1, card => card.correct(0, new_scope))
  expect contract.held_on(first) == 2
}

test "unbilled hours take the latest agreed rate, and an issued order keeps its own" {
  var contract = atlas()
  agree(edit contract, 5)
  contract.set_terms(Terms { ..contract.terms, rate: 120 })
  log(edit contract, 7)
  issue(edit contract)
  agree(edit contract, 8)
  contract.set_terms(Terms { ..contract.terms, rate: 150 })
  expect contract.ledger.orders[0].total() == 500 and contract.draft(day(6)).total() == 240
}

fn set_rate(edit contract: Contract, rate: Rate) {
  contract.set_terms(Terms { ..contract.terms, rate })
}

test "an amount below what's billed can't be sent or agreed, though another request makes it up" {
  var contract = atlas()
  agree(edit contract, 5)
  log(edit contract, 5)
  set_rate(edit contract, 62.49)
  send(edit contract, [(1, 9), (0, 8)])
  issue(edit contract)
  expect answer(edit contract, maya) fails Refusal.below_amount
  answer(edit contract, each(Outcome.declined, :withdrawn))
  expect send(edit contract, [(1, 9), (0, 8)]) fails Refusal.below_amount
  contract.set_status(0, :void)
  agree(edit contract, 8)
}

test "what was billed before any estimate counts toward the agreed amount, on its own request" {
  var contract = atlas()
  log(edit contract, 3)
  contract.log(Entry { work: Work { ..first, request: 1 }, date: day(5), hours: 9 })
  issue(edit contract)
  set_rate(edit contract, 80)
  agree(edit contract, 4)
  log(edit contract, 1)
  expect contract.draft(day(6)).total() == 20
}

test "nothing more is charged, or credited, where an earlier build went past the agreed amount" {
  var contract = atlas()
  agree(edit contract, 5)
  log(edit contract, 5)
  issue(edit contract)
  set_rate(edit contract, 62.50)
  agree(edit contract, 8)
  log(edit contract, 3)

  // That build would have let this be agreed.
  saved = json.encode(contract).replace(`"rate":62.50`, `"rate":60.00`)
  draft = json.decode<Contract>(saved).draft(day(6))
  expect draft.agreements.map(it => (it.amount(), draft.billed_before(it.work))) == [(480, 500)]
  expect draft.hours() == 3 and draft.total() == 0
}

test "a draft isn't issued if its estimate has been revised since it was read" {
  var contract = atlas()
  agree(edit contract, 5)
  log(edit contract, 2)
  seen = contract.draft(day(6))
  agree(edit contract, 6)
  expect contract.issue(seen) fails Refusal.draft_changed
}

// Returns the positions that each order, and then the draft, says that it replaces.
fn replaced(contract: Contract) -> List<List<Size>> {
  orders = contract.ledger.orders + [contract.draft(day(6))]
  List.filled_by(orders.size, at => contract.ledger.orders_replaced_by(orders[at], at))
}

test "an order doesn't replace one that had other hours of the same entry" {
  var contract = atlas()
  log(edit contract, 9)
  for hours in [5, 7] {
    agree(edit contract, Hours(hours))
    issue(edit contract)
  }

  contract.set_status(0, :void)
  expect replaced(contract) == [[], [], [0]]
  expect json.encode(contract).contains(`"beside":[0]`)  // Earlier builds saved it by this name.
  issue(edit contract)
  agree(edit contract, 9)
  expect replaced(contract) == [[], [], [0], []] and drafted(contract) == ["1: 2.00"]
}
