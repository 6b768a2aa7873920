import json
import ./contract { Contract }
import ./deliverable { Setback }
import ./examples { day, mistake, new_scope, one_round }
import ./order { Entry }
import ./refusal { Refusal }

const maya = Outcome.agreed(Consent { name: "Maya", date: day(3) })
const first = Work { deliverable: 1, request: 0 }

// The poster has two requests for new scope, and then a fix.
fn atlas() -> Contract {
  var contract = Contract(Terms { ..one_round, rate: 100 })
  _ = contract.add("Poster", day(1))
  for answers in [new_scope, new_scope, mistake] {
    setback = Setback { from: :brief, to: :brief, version: 0 }
    contract.change(1, card => card.send_back(setback, answers, day(1)))
  }

  contract
}

fn send(edit contract: Contract, figures: [(Size, LoggedHours)]) {
  contract.send_estimate(1, Map.of(figures, it => it), day(2))
}

// Answers the latest estimate.
fn answer(edit contract: Contract, outcome: Outcome) {
  position = contract.ledger.estimates.size - 1
  contract.answer_estimate(position, copy contract.ledger.estimates[position], outcome)
}

fn log(edit contract: Contract, hours: LoggedHours, on: Int = 5) {
  contract.log(Entry { work: first, date: day(on), hours })
}

fn issue(edit contract: Contract) { contract.issue(contract.draft(day(6))) }

test "an estimate rounds each line, and keeps the rate of its day" {
  var contract = atlas()
  contract.set_terms(one_round)
  send(edit contract, [(0, 0.25), (1, 0.25)])
  contract.set_terms(Terms { ..one_round, rate: 200 })
  expect contract.ledger.estimates[0].total() == 56.26  // Each line is 28.13.
}

test "an estimate is for one or more billable requests" {
  var contract = atlas()
  expect send(edit contract, []) fails Refusal.nothing_to_estimate
  expect send(edit contract, [(0, 1), (each(2, 3), 1)]) fails Refusal.not_billable
}

test "a request is on one Sent estimate at a time, which is answered once" {
  var contract = atlas()
  send(edit contract, [(0, 5)])
  expect send(edit contract, [(1, 1), (0, 6)]) fails Refusal.awaits_answer
  answer(edit contract, each(maya, :declined, :withdrawn))
  expect answer(edit contract, each(maya, :sent)) fails Refusal.outdated
  send(edit contract, [(1, 1), (0, 6)])
}

test "a figure below the billed hours can't be sent or agreed" {
  var contract = atlas()
  send(edit contract, [(0, 5)])
  answer(edit contract, maya)
  send(edit contract, [(0, 2.99)])
  log(edit contract, 3)
  issue(edit contract)
  expect answer(edit contract, maya) fails Refusal.below_billed
  answer(edit contract, :declined)
  expect send(edit contract, [(0, 2.99)]) fails Refusal.below_billed
  send(edit contract, [(0, 3)])
  answer(edit contract, maya)
}

test "an estimate keeps its card unless it's withdrawn, and the currency while it stands" {
  (outcome, keeps_card, keeps_currency) = each(
    (Outcome.sent, true, true),
    (maya, true, true),
    (Outcome.declined, true, false),
    (Outcome.withdrawn, false, false),
  )
  var contract = atlas()
  send(edit contract, [(0, 5)])
  answer(edit contract, outcome)
  in_euros = Terms { ..one_round, currency: :eur }
  if keeps_currency {
    expect contract.set_terms(in_euros) fails Refusal.currency_is_quoted
  } else {
    contract.set_terms(in_euros)
  }

  if keeps_card { expect contract.remove(1) fails Refusal.has_estimate } else { contract.remove(1) }
}

test "saved text isn't read if an estimate breaks a rule" {
  var contract = atlas()
  send(edit contract, [(0, 5)])
  answer(edit contract, :declined)
  send(edit contract, [(0, 6)])
  saved = json.encode(contract)
  expect json.try_decode<Contract>(saved) == contract
  (whole, damaged) = each(
    (`"declined"`, `"sent"`),
    ("[[0,6.00]]", "[[3,6.00]]"),
    (`"card":{"id":1`, `"card":{"id":9`),
  )
  expect json.try_decode<Contract>(saved.replace(whole, damaged)) is none
}
