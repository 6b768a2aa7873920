// Plays every kind of change to a contract against a plain model, and compares the two after each.
// agency.tests plays longer histories of fewer kinds.
import json
import messages
import ../order_text
import ./agency { Agency }
import ./contract { Contract }
import ./deliverable { Setback }
import ./examples { day, one_round }
import ./figures
import ./model { Ask, Bill, Card, Logged, Model }
import ./order { Entry, Order, Status, Work }
import ./parts { parts }
import ./refusal { Refusal }
import ./rounds { Answers, Asker, Cause, Class, Verdict }
import ./stage { Stage }
import ./terms { LoggedHours, Rate, Terms }

with Intl = messages.English {}

// A Pick counts back from the latest version, request, entry or order.
type Pick = Size where it <= 3

type Action =
  | add_card
  | switch_card
  | remove_card
  | advance(Stage)
  | sign_off(Stage)
  | send_back(Stage, Asker, Cause, version: Pick)
  | correct(request: Pick, Asker, Cause)
  | set_terms(included: Pick, Rate)
  | log(request: Pick, LoggedHours)
  | remove_entry(Pick)
  | waive(request: Pick, Bool)
  | issue
  | set_status(order: Pick, Status)

// Single actions seldom get far, so the runs of them that real work is made of are drawn too.
type Spell =
  | one(Action)
  | another(Action)
  | round(LoggedHours)
  | late_feedback(version: Pick, LoggedHours)
  | back(Stage, Asker, Cause, LoggedHours)
  | signed_and_fixed(Stage)
  | fix_delivered(Stage)
  | two_notes(Stage, Stage)

type Spells = List<Spell> where it.size <= 25

fn Spell.actions(self) -> List<Action> {
  match self {
    :one(action) | :another(action) => [action]
    :round(hours) => [
      :advance(:review),
      :send_back(:production, :client, :feedback, 0),
      :log(0, hours),
    ]
    :late_feedback(version, hours) => [
      :send_back(:concept, :client, :feedback, version),
      :log(0, hours),
    ]
    :back(to, asker, cause, hours) => [:send_back(to, asker, cause, 0), :log(0, hours), :issue]
    :signed_and_fixed(to) => [
      :sign_off(:brief),
      :sign_off(:concept),
      :advance(:review),
      :send_back(to, :client, :mistake, 0),
    ]
    :fix_delivered(to) => [:send_back(to, :agency, :mistake, 0), :advance(:review)]
    :two_notes(first, second) => [
      :send_back(first, :client, :feedback, 0),
      :advance(second),
      :send_back(second, :client, :feedback, 0),
    ]
  }
}

fn back_from(count: Int, pick: Pick) -> Size { max(count - 1 - pick, 0) }

// Picking past the first request gives the work that was first agreed.
fn work_of(card: Card, pick: Pick) -> Work {
  Work { deliverable: card.id, request: Size.of(card.requests() - 1 - pick) }
}

fn version_of(card: Card, pick: Pick) -> Size { max(card.version - pick, min(card.version, 1)) }

fn Model.entry_id(self, pick: Pick) -> Int { @logged.get(back_from(@logged.size, pick))?.id else 0 }

// The first card is the one that's being worked on. Returns false if the step is refused.
fn Model.play(edit self, step: Action) -> Bool {
  card = copy @cards[0]
  match step {
    :add_card => {
      @cards_made += 1
      @cards.push(Card { id: @cards_made })
    }
    :switch_card => @cards.push(@cards.remove(0))
    :remove_card => {
      if @logged.any(it => it.card == card.id) { return false }
      _ = @cards.remove(0)
    }
    :advance(to) => return @cards[0].advance(Int(to))
    :sign_off(stage) => return @cards[0].sign_off(Int(stage))
    :send_back(to, asker, cause, pick) => {
      version = version_of(card, pick)
      return @cards[0].send_back(Ask { asker, cause, to: Int(to), version, is_old: @is_old })
    }
    :correct(pick, asker, cause) =>
      return @cards[0].correct(back_from(card.requests(), pick), asker, cause)
    :set_terms(included, rate) => (@included, @rate) = (included, rate.units)
    :log(pick, hours) => {
      @entries_made += 1
      request = work_of(card, pick).request
      @logged.push(Logged { id: @entries_made, card: card.id, request, hours: hours.units })
    }
    :remove_entry(pick) => {
      id = @entry_id(pick)
      if id == 0 or @is_billed(id) { return false }
      @logged.retain(it => it.id != id)
    }
    :waive(pick, is_waived) => for at in 0..@logged.size {
      is_picked = @logged[at].card == card.id and @logged[at].request == work_of(card, pick).request
      if is_picked and not @is_billed(@logged[at].id) { @logged[at].is_waived = is_waived }
    }
    :issue => {
      draft = @draft()
      if draft.ids.is_empty() { return false }
      @bills.push(draft)
    }
    :set_status(pick, status) => {
      at = back_from(@bills.size, pick)
      if at >= @bills.size or @bills[at].status == :void { return false }
      @bills[at].status = status
    }
  }

  true
}

fn play(edit contract: Contract, step: Action, model: Model) fails Refusal {
  card = model.cards[0]
  match step {
    :add_card => _ = contract.add("Poster", day(1))
    :switch_card => contract.place(card.id, none)
    :remove_card => contract.remove(card.id)
    :advance(to) => contract.change(card.id, it => it.advance(to, day(1)))
    :sign_off(stage) => contract.change(card.id, it => it.sign_off(stage, day(1)))
    :send_back(to, asker, cause, pick) => contract.change(card.id, it => {
      setback = Setback { from: it.stage, to, version: version_of(card, pick) }
      answers = Answers { asker, cause, note: "A change" }
      previewed = it.case_for(setback, answers)
      it.send_back(setback, answers, day(1))
      expect it.cases().last() == previewed
    })
    :correct(pick, asker, cause) => contract.change(
      card.id,
      it => it.correct(back_from(card.requests(), pick), Answers {
        asker,
        cause,
        note: "Corrected",
      }),
    )
    :set_terms(included_rounds, rate) =>
      contract.set_terms(Terms { ..one_round, included_rounds, rate })
    :log(pick, hours) => contract.log(Entry { work: work_of(card, pick), date: day(1), hours })
    :remove_entry(pick) => contract.remove_entry(model.entry_id(pick))
    :waive(pick, is_waived) => contract.set_waived(work_of(card, pick), is_waived)
    :issue => contract.issue(contract.draft(day(1)))
    :set_status(pick, status) => contract.set_status(back_from(model.bills.size, pick), status)
  }
}

// Takes a step in both, which have to agree on whether it's allowed.
fn step_both(edit agency: Agency, edit model: Model, step: Action) {
  var next = copy model
  is_allowed = next.play(step) and next.bills_only_extra_work()
  var is_accepted = true
  agency.change(1, contract => play(edit contract, step, model)) catch _ { is_accepted = false }
  expect is_accepted == is_allowed
  if is_allowed { model = next }
  if model.is_old and step is :send_back(_, _, _, _) {
    agency = json.decode<Agency>(json.encode(agency).replace(`,"is_old":false`, ""))
  }
}

fn expect_same_cards(contract: Contract, model: Model) {
  expect contract.deliverables.map(it => it.id) == model.cards.map(it => it.id)
  for at, card in contract.deliverables {
    plain = model.cards[at]
    reading = plain.read(model.included)
    expect (Int(card.stage), Int(card.version)) == (plain.stage, plain.version)
    expect Set.of(card.signed_off.map(it => Int(it))) == reading.signed
    expect card.rounds_used() == reading.rounds.size

    var listed = List<(Size, Verdict)>()
    for verdict, indexes in card.grouped(contract.terms.included_rounds) {
      for index in indexes { listed.push((index, verdict)) }
    }

    expect listed.sorted_by(it => it.0).map(it => it.1) == reading.verdicts
    for class in Class.all {
      due = model.logged.filter(it => it.card == card.id and model.class_of(it) == class)
      expect figures.deliverable_tally(contract, card.id).of(class).units == due.sum(it => it.hours)
    }
  }
}

// Returns the sums that the client would read on an order.
fn bill_of(order: Order) -> Bill {
  amounts = order_text.lines(order).map(line => line.amount.units)
  expect order.total().units == amounts.sum()
  Bill { ids: order.entries.keys().sorted(), amounts, status: order.status }
}

fn expect_same_money(contract: Contract, model: Model) {
  entries = contract.ledger.entries
  expect entries.keys().sorted() == model.logged.map(it => it.id)
  for logged in model.logged {
    expect parts(contract, contract.draft(day(1)), logged.id).map(it => it.class)
      == [model.class_of(logged)]
  }

  expect bill_of(contract.draft(day(1))) == model.draft()
  expect contract.ledger.orders.map(bill_of) == model.bills
  expect figures.billed(contract).units
    == model.bills.filter(it => it.status != :void).sum(it => it.amounts.sum())
}

test "every kind of change does just what the model does" (
  first: Spells,
  then: Spells,
  starts_old: Bool,
) {
  set_time_limit(2m)
  var agency = Agency()
  var model = Model { included: 1, rate: 112_50 }
  agency.add(1, one_round)
  old_steps = if starts_old { first.flat_map(it => it.actions()).size } else { 0 }
  for at, step in (first + then).flat_map(it => it.actions()) {
    model.is_old = at < old_steps
    if model.cards.is_empty() {
      model.cards_made += 1
      model.cards.push(Card { id: model.cards_made })
      agency.change(1, contract => _ = contract.add("Poster", day(1)))
    }

    step_both(edit agency, edit model, step)
    expect_same_cards(agency.accounts[0].contract, model)
    expect_same_money(agency.accounts[0].contract, model)
  }

  expect json.try_decode<Agency>(json.encode(agency)) == agency
}
