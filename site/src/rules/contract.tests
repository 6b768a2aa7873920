import json
import ./deliverable { Setback }
import ./examples { day, feedback, mistake, one_round }
import ./parts { parts }
import ./rounds { Answers }

// Delivers the poster, has it come back, and logs two hours on that.
fn Contract.go_round(edit self, answers: Answers) {
  @change(1, poster => {
    poster.advance(:review, day(2))
    poster.send_back(
      Setback { from: :review, to: :production, version: poster.version },
      answers,
      day(3),
    )
  })

  @log(Entry {
    work: Work { deliverable: 1, request: @deliverables[0].requests.size - 1 },
    date: day(3),
    hours: 2,
  })
}

// The poster has had an included round, a fix, and a round too many.
fn overrun() -> Contract {
  var contract = Contract(one_round)
  _ = contract.add("Poster", day(1))
  contract.log(Entry { work: Work { deliverable: 1 }, date: day(1), hours: 8 })
  for answers in [feedback, mistake, feedback] { contract.go_round(answers) }
  contract
}

fn Contract.classes(self) -> List<Class> {
  @ledger.entries.keys().flat_map(id => parts(self, @draft(day(4)), id)).map(it => it.class)
}

test "each hour has the class of the work that it was spent on" {
  expect overrun().classes() == [:included, :included, :absorbed, :billable]
}

test "a draft has only the billable hours that haven't been billed" {
  var contract = overrun()
  first = contract.draft(day(4))
  expect first.entries.keys() == [4] and first.total() == 225
  contract.issue(first)
  expect contract.issue(first) fails Refusal.draft_changed
  expect contract.issue(contract.draft(day(4))) fails Refusal.nothing_to_bill
  contract.go_round(feedback)
  expect contract.draft(day(5)).entries.keys() == [5]
}

test "a correction that would make billed hours free waits until the order is void" {
  var contract = overrun()
  contract.issue(contract.draft(day(4)))
  expect contract.change(1, it => it.correct(0, mistake)) fails Refusal.would_unbill
  expect contract.set_terms(Terms { ..one_round, included_rounds: 2 }) fails Refusal.would_unbill
  expect contract.set_terms(Terms { ..one_round, currency: :eur }) fails Refusal.currency_is_set
  contract.set_status(0, :void)
  contract.change(1, it => it.correct(0, mistake))
  expect contract.classes() == [:included, :absorbed, :absorbed, :included]
}

test "an issued order keeps its rate" {
  var contract = overrun()
  contract.issue(contract.draft(day(4)))
  contract.set_terms(Terms { ..one_round, rate: 200 })
  expect contract.ledger.orders[0].total() == 225
}

test "waived hours are absorbed, and billed ones are left alone" {
  var contract = overrun()
  contract.issue(contract.draft(day(4)))
  work = Work { deliverable: 1, request: 2 }
  contract.log(Entry { work, date: day(5), hours: 1 })
  contract.set_waived(work, true)
  expect contract.classes()[3..] == [:billable, :absorbed]
  contract.set_waived(work, false)
  expect contract.draft(day(6)).hours() == 1
}

test "hours can't be left without their work" {
  var contract = overrun()
  expect contract.remove(1) fails Refusal.has_hours
  expect contract.log(Entry {
    work: Work { deliverable: 1, request: 3 },
    date: day(4),
    hours: 1,
  }) fails Refusal.gone
}

test "a card is placed before another, or last" {
  var contract = Contract(one_round)
  for title in ["A", "B", "C"] { _ = contract.add(title, day(1)) }
  contract.place(3, 1)
  contract.place(1, none)
  expect contract.deliverables.map(it => it.title) == ["C", "B", "A"]
}

test "saved text isn't read if an order's own history doesn't bear out its charges" {
  var contract = overrun()
  contract.issue(contract.draft(day(4)))
  contract.set_terms(Terms { ..one_round, included_rounds: 0 })

  // Only the order's own copy of the terms says one round now.
  saved = json.encode(contract)
  expect json.try_decode<Contract>(saved) == contract
  expect json.try_decode<Contract>(saved.replace(`"included_rounds":1`, `"included_rounds":2`))
    is none
}

test "saved text that bills an hour twice, or bills an included one, isn't read" {
  var contract = overrun()
  contract.issue(contract.draft(day(4)))
  contract.set_status(0, :void)
  contract.issue(contract.draft(day(4)))
  saved = json.encode(contract)
  expect json.try_decode<Contract>(saved) == contract
  expect json.try_decode<Contract>(saved.replace(`"void"`, `"issued"`)) is none
  expect json.try_decode<Contract>(saved.replace(`"included_rounds":1`, `"included_rounds":2`))
    is none
}
