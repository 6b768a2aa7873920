// Plays every kind of change to a contract against a plain model, and compares the two after each.
// round_model.tests plays longer histories of fewer kinds.
import json
import messages
import ../history_text
import ../order_text
import ./agency { Agency }
import ./contract { Contract }
import ./deliverable { Deliverable, Setback }
import ./estimate { Consent, Outcome }
import ./examples { day, one_round }
import ./figures
import ./ledger { Ledger }
import ./model { Ask, Bill, Card, Charge, Logged, Model, Quote, Reply, Told, cost }
import ./order { Entry, Order, Status, Work }
import ./parts { parts }
import ./refusal { Refusal }
import ./rounds { Answers, Asker, Cause, Class, Verdict }
import ./stage { Stage }
import ./terms { Hours, LoggedHours, Money, Rate, Terms }

with Intl = messages.English {}

// A Pick counts back from the latest version, request, entry, order or estimate.
type Pick = Size where it <= 3

type Action =
  | add_card
  | switch_card
  | remove_card
  | advance(Stage)
  | sign_off(Stage)
  | send_back(Stage, Asker, Cause, version: Pick)
  | correct(request: Pick, Asker, Cause)
  | set_terms(included: Pick, Rate)
  | log(request: Pick, LoggedHours)
  | remove_entry(Pick)
  | waive(request: Pick, Bool)
  | issue
  | set_status(order: Pick, Status)
  | estimate(request: Pick, other: Pick, LoggedHours)
  | answer(estimate: Pick, Reply)
  | waive_held(request: Pick)

// Hours that are near each other, so that they often tie with an estimate or straddle it.
type Halves = Int where 1 <= it <= 8

// Rates that are near each other, so that a revised amount is often close to what's billed.
type Dollars = Int where 50 <= it <= 150

fn halves(count: Halves) -> LoggedHours { Hours.units(count * 50) }

// Single actions seldom get far, so the runs of them that real work is made of are drawn too.
type Spell =
  | one(Action)
  | another(Action)
  | round(LoggedHours)
  | late_feedback(version: Pick, LoggedHours)
  | back(Stage, Asker, Cause, LoggedHours)
  | signed_and_fixed(Stage)
  | fix_delivered(Stage)
  | two_notes(Stage, Stage)
  | quoted(Halves, Reply, logged: Halves, more: Halves)
  | billed_and_revised(Halves, Reply, Rate)
  | overrun_waived(Halves, voids: Bool)
  | repriced(billed: Halves, added: Halves, Dollars, is_sent_first: Bool)

type Spells = List<Spell> where it.size <= 25

fn Spell.actions(self) -> List<Action> {
  match self {
    :one(action) | :another(action) => [action]
    :round(hours) => [
      :advance(:review),
      :send_back(:production, :client, :feedback, 0),
      :log(0, hours),
    ]
    :late_feedback(version, hours) => [
      :send_back(:concept, :client, :feedback, version),
      :log(0, hours),
    ]
    :back(to, asker, cause, hours) => [:send_back(to, asker, cause, 0), :log(0, hours), :issue]
    :signed_and_fixed(to) => [
      :sign_off(:brief),
      :sign_off(:concept),
      :advance(:review),
      :send_back(to, :client, :mistake, 0),
    ]
    :fix_delivered(to) => [:send_back(to, :agency, :mistake, 0), :advance(:review)]
    :two_notes(first, second) => [
      :send_back(first, :client, :feedback, 0),
      :advance(second),
      :send_back(second, :client, :feedback, 0),
    ]
    :quoted(figure, reply, logged, more) => [
      :send_back(:brief, :client, :new_scope, 0),
      :log(0, halves(logged)),
      :estimate(0, 0, halves(figure)),
      :answer(0, reply),
      :log(0, halves(more)),
    ]
    :billed_and_revised(figure, reply, rate) => [
      :issue,
      :set_terms(1, rate),
      :estimate(0, 0, halves(figure)),
      :answer(0, reply),
    ]
    :overrun_waived(more, voids) => [
      :log(0, halves(more)),
      :issue,
      :waive_held(0),
      :set_status(0, if voids { :void } else { :accepted }),
    ]
    :repriced(billed, added, dollars, is_sent_first) => [
      :send_back(:brief, :client, :new_scope, 0),
      :log(0, halves(billed)),
      :estimate(0, 0, halves(billed)),
      :answer(0, :agreed),
      :set_terms(1, Money.units(dollars * 100 - 1)),
      if is_sent_first { :estimate(0, 0, halves(billed) + halves(added)) } else { :issue },
      if is_sent_first { :issue } else { :estimate(0, 0, halves(billed) + halves(added)) },
      :answer(0, :agreed),
      :log(0, halves(added)),
    ]
  }
}

fn back_from(count: Int, pick: Pick) -> Size { max(count - 1 - pick, 0) }

// Picking past the first request gives the work that was first agreed.
fn work_of(card: Card, pick: Pick) -> Work {
  Work { deliverable: card.id, request: Size.of(card.requests() - 1 - pick) }
}

fn requests_of(card: Card, picks: [Pick]) -> List<Size> {
  picks.filter_map(pick => work_of(card, pick).request)
}

fn version_of(card: Card, pick: Pick) -> Size { max(card.version - pick, min(card.version, 1)) }

fn Model.entry_id(self, pick: Pick) -> Int { @logged.get(back_from(@logged.size, pick))?.id else 0 }

// The first card is the one that's being worked on. Returns false if the step is refused.
fn Model.play(edit self, step: Action) -> Bool {
  card = copy @cards[0]
  match step {
    :add_card => {
      @cards_made += 1
      @cards.push(Card { id: @cards_made })
    }
    :switch_card => @cards.push(@cards.remove(0))
    :remove_card => {
      if @logged.any(it => it.card == card.id) { return false }
      if @quotes.any(it => it.card == card.id and it.reply != :withdrawn) { return false }
      _ = @cards.remove(0)
    }
    :advance(to) => return @cards[0].advance(Int(to))
    :sign_off(stage) => return @cards[0].sign_off(Int(stage))
    :send_back(to, asker, cause, pick) => {
      version = version_of(card, pick)
      return @cards[0].send_back(Ask { asker, cause, to: Int(to), version, is_old: @is_old })
    }
    :correct(pick, asker, cause) =>
      return @cards[0].correct(back_from(card.requests(), pick), asker, cause)
    :set_terms(included, rate) => (@included, @rate) = (included, rate.units)
    :log(pick, hours) => {
      @entries_made += 1
      request = work_of(card, pick).request
      @logged.push(Logged { id: @entries_made, card: card.id, request, hours: hours.units })
    }
    :remove_entry(pick) => {
      id = @entry_id(pick)
      if id == 0 or @billed(id) > 0 { return false }
      @logged.retain(it => it.id != id)
    }
    :waive(pick, is_waived) => for at in 0..@logged.size {
      is_picked = @logged[at].card == card.id and @logged[at].request == work_of(card, pick).request
      unbilled = @logged[at].hours - @billed(@logged[at].id)
      if is_picked {
        @logged[at].waived = if is_waived { unbilled } else { 0 }
      }
    }
    :waive_held(pick) => {
      held = @logged.map(it => @held(it))
      for at in 0..@logged.size {
        is_picked =
          @logged[at].card == card.id and @logged[at].request == work_of(card, pick).request
        if is_picked { @logged[at].waived += held[at] }
      }
    }
    :estimate(pick, other, hours) => {
      requests = requests_of(card, [pick, other])
      if requests.is_empty() { return false }
      for request in requests {
        if @class_of(card.id, request) != :billable { return false }
        if @quotes_on(card.id, request).any(it => it.reply == :sent) { return false }
        if @is_too_low(card.id, request, hours.units, @rate) { return false }
      }

      @quotes.push(Quote {
        card: card.id,
        hours: Map.of(requests, it => (it, hours.units)),
        rate: @rate,
      })
    }
    :answer(pick, reply) => {
      at = back_from(@quotes.size, pick)
      quote = copy @quotes.get(at) else return false
      is_below =
        quote.hours.any((request, hours) => @is_too_low(quote.card, request, hours, quote.rate))
      if quote.reply != :sent or (reply == :agreed and is_below) { return false }
      @quotes[at].reply = reply
    }
    :issue => {
      draft = @draft()
      if draft.hours.is_empty() { return false }
      @bills.push(draft)
    }
    :set_status(pick, status) => {
      at = back_from(@bills.size, pick)
      if at >= @bills.size or @bills[at].status == :void { return false }
      @bills[at].status = status
    }
  }

  true
}

fn outcome_of(reply: Reply) -> Outcome {
  match reply {
    :sent => :sent
    :agreed => :agreed(Consent { name: "Maya", date: day(1) })
    :declined => :declined
    :withdrawn => :withdrawn
  }
}

fn play(edit contract: Contract, step: Action, model: Model) fails Refusal {
  card = model.cards[0]
  match step {
    :add_card => _ = contract.add("Poster", day(1))
    :switch_card => contract.place(card.id, none)
    :remove_card => contract.remove(card.id)
    :advance(to) => contract.change(card.id, it => it.advance(to, day(1)))
    :sign_off(stage) => contract.change(card.id, it => it.sign_off(stage, day(1)))
    :send_back(to, asker, cause, pick) => contract.change(card.id, it => {
      setback = Setback { from: it.stage, to, version: version_of(card, pick) }
      answers = Answers { asker, cause, note: "A change" }
      previewed = it.case_for(setback, answers)
      it.send_back(setback, answers, day(1))
      expect it.cases().last() == previewed
    })
    :correct(pick, asker, cause) => contract.change(
      card.id,
      it => it.correct(back_from(card.requests(), pick), Answers {
        asker,
        cause,
        note: "Corrected",
      }),
    )
    :set_terms(included_rounds, rate) =>
      contract.set_terms(Terms { ..one_round, included_rounds, rate })
    :log(pick, hours) =>
      contract.log(Entry { work: work_of(card, pick), date: day(1), hours, note: "Ours" })
    :remove_entry(pick) => contract.remove_entry(model.entry_id(pick))
    :waive(pick, is_waived) => contract.set_waived(work_of(card, pick), is_waived)
    :issue => contract.issue(contract.draft(day(1)))
    :set_status(pick, status) => contract.set_status(back_from(model.bills.size, pick), status)
    :waive_held(pick) => contract.waive_held(work_of(card, pick))
    :estimate(pick, other, hours) => contract.send_estimate(
      card.id,
      Map.of(requests_of(card, [pick, other]), it => (it, hours)),
      day(1),
    )
    :answer(pick, reply) => {
      at = back_from(model.quotes.size, pick)
      seen = copy contract.ledger.estimates.get(at) else fail Refusal.gone
      contract.answer_estimate(at, seen, outcome_of(reply))
    }
  }
}

// Takes a step in both, which have to agree on whether it's allowed.
fn step_both(edit agency: Agency, edit model: Model, step: Action) {
  var next = copy model
  is_allowed = next.play(step) and next.bills_only_extra_work()
  var is_accepted = true
  agency.change(1, contract => play(edit contract, step, model)) catch _ { is_accepted = false }
  expect is_accepted == is_allowed
  if is_allowed { model = next }
  if model.is_old and step is :send_back(_, _, _, _) {
    agency = json.decode<Agency>(json.encode(agency).replace(`,"is_old":false`, ""))
  }
}

fn expect_same_cards(contract: Contract, model: Model) {
  expect contract.deliverables.map(it => it.id) == model.cards.map(it => it.id)
  for at, card in contract.deliverables {
    plain = model.cards[at]
    reading = plain.read(model.included)
    expect (Int(card.stage), Int(card.version)) == (plain.stage, plain.version)
    expect Set.of(card.signed_off.map(it => Int(it))) == reading.signed
    expect card.rounds_used() == reading.rounds.size

    var listed = List<(Size, Verdict)>()
    for verdict, indexes in card.grouped(contract.terms.included_rounds) {
      for index in indexes { listed.push((index, verdict)) }
    }

    expect listed.sorted_by(it => it.0).map(it => it.1) == reading.verdicts
    for class in Class.all {
      due = model.logged.filter(it => it.card == card.id).sum(it => model.hours_in(class, it))
      expect figures.deliverable_tally(contract, card.id).of(class).units == due
    }

    for request in 0..card.requests.size {
      expect contract.held_on(Work { deliverable: card.id, request }).units
        == model.logged_on(card.id, request).sum(it => model.held(it))
    }
  }
}

fn told_of(card: Deliverable, order: Order) -> List<Told> {
  history_text.on_order(card, order)
    .filter(row => row.step.event is :requested(_))
    .map(row => Told { from: Int(row.from), to: Int(row.step.stage), verdict: row.detail?.verdict })
}

// Returns the sums and the requests that the client would read on an order.
fn bill_of(order: Order) -> Bill {
  charges = order_text.lines(order).map(line => Charge {
    card: line.work.deliverable,
    request: line.work.request,
    amount: line.amount.units,
    is_reduced: not line.limited.is_empty(),
  })

  expect order.total().units == charges.sum(it => it.amount)
  Bill {
    hours: Map.of(order.entries.keys(), id => (id, order.entries[id].hours.units)),
    charges,
    told: order.deliverables.map(card => told_of(card, order)),
    status: order.status,
  }
}

// The client reads just what they would if we had written nothing on any hours.
fn expect_no_notes(order: Order, ledger: Ledger) {
  var blank = copy order
  for _, edit entry in blank.entries { entry.note = "" }
  expect order_text.lines(order) == order_text.lines(blank)
  expect order_text.plain(order_text.file(order, 0, ledger))
    == order_text.plain(order_text.file(blank, 0, ledger))
}

fn expect_same_money(contract: Contract, model: Model) {
  entries = contract.ledger.entries
  expect entries.keys().sorted() == model.logged.map(it => it.id)
  draft = contract.draft(day(1))
  for logged in model.logged {
    split = parts(contract, draft, logged.id)
    for class in Class.all {
      expect split.filter(it => it.class == class).sum(it => it.hours.units)
        == model.hours_in(class, logged)
    }

    expect split.filter(it => it.place == :held).sum(it => it.hours.units) == model.held(logged)
    expect split.filter(it => it.place is :on_order(_)).sum(it => it.hours.units)
      == model.billed(logged.id)
  }

  expect contract.ledger.estimates.map(it => (it.outcome, it.total().units)) == model.quotes.map(
    it => (outcome_of(it.reply), it.hours.values().sum(hours => cost(hours, it.rate)))
  )
  expect bill_of(draft) == model.draft()
  expect contract.ledger.orders.map(bill_of) == model.bills
  expect figures.billed(contract).units
    == model.bills.filter(it => it.status != :void).flat_map(it => it.charges).sum(it => it.amount)
}

test "every kind of change does just what the model does" (
  first: Spells,
  then: Spells,
  starts_old: Bool,
) {
  set_time_limit(2m)
  var agency = Agency()
  var model = Model { included: 1, rate: 112_50 }
  agency.add(1, one_round)
  old_steps = if starts_old { first.flat_map(it => it.actions()).size } else { 0 }
  for at, step in (first + then).flat_map(it => it.actions()) {
    model.is_old = at < old_steps
    if model.cards.is_empty() {
      model.cards_made += 1
      model.cards.push(Card { id: model.cards_made })
      agency.change(1, contract => _ = contract.add("Poster", day(1)))
    }

    step_both(edit agency, edit model, step)
    expect_same_cards(agency.accounts[0].contract, model)
    expect_same_money(agency.accounts[0].contract, model)
  }

  expect json.try_decode<Agency>(json.encode(agency)) == agency
  contract = agency.accounts[0].contract
  for order in contract.ledger.orders + [contract.draft(day(1))] {
    expect_no_notes(order, contract.ledger)
  }
}
