// What a change order says to the client.
import locale
import ./history_text
import ./paper_text { Line }
import ./rules/ledger { Ledger }
import ./rules/order { Charge, Entry, Order, Work }
import ./rules/terms { spec_price }
import ./words

// An order with what its place in the ledger adds. A draft has the place after the last order.
pub data Filed { order: Order, number: Text, status: Text, replaces: Text? }

pub fn file(order: Order, position: Size, ledger: Ledger) -> Filed {
  voided = ledger.orders_replaced_by(order, position).map(words.order_number)
  Filed {
    order,
    number: words.order_number(position),
    status: if position < ledger.orders.size { order.status.title } else { "Draft" },
    replaces: if voided.is_empty() {
      none
    } else {
      "This replaces {locale.list(voided)}, now void."
    },
  }
}

pub fn opening(order: Order) -> Text {
  terms = order.terms
  included = terms.included_rounds.with_noun("round", "rounds")
  unless = if order.agreements.is_empty() { "" } else { ", unless a line gives an agreed rate" }
  "Our contract includes {included} of revisions for each deliverable. The changes below go beyond it, and are charged at {words.money(terms.rate, terms)} an hour{unless}. All feedback on one version counts as one round, and our own fixes never count."
}

// Returns the order's lines, with each deliverable's together.
pub fn lines(order: Order) -> List<Line> {
  // A client who adds up the lines gets the order's total.
  claim result.sum(line => line.hours) == order.hours()
  claim if order.total() returns total { result.sum(line => line.amount.units) == total.units }

  // Each piece of work has one line, which has just its own hours, and the order's amount for it.
  claim every _, entry in order.entries { result.any(line => line.work == entry.work) }
  claim result.all_distinct(line => line.work)
  claim every line in result {
    order.lines().get(line.work) == line.hours
      and line.amount.units == order.spec_amount_on(line.work)
  }

  // Just the lines that are reduced say so.
  claim every line in result {
    line.limited.is_empty() == (line.amount.units == spec_price(line.hours, order.rate(line.work)))
  }

  claim every line in result { names_its_work(line, order) }

  // So no line has a note or a name of our own team's.
  claim if order.is_justified() {
    every line in result { is_the_clients(line.work, order) }
  }

  var found = order.charges().map(charge => line_for(charge, order))
  prove found.sum(line => line.amount.units)
    == order.lines().keys().sum(work => order.spec_amount_on(work))
  found.sort_by(
    line => (
      order.deliverables.find_where(it => it.id == line.work.deliverable) else 0,
      line.work.request else 0,
    )
  )
  found
}

spec fn names_its_work(line: Line, order: Order) -> Bool {
  card = order.deliverables.first_where(it => it.id == line.work.deliverable) else return false
  index = line.work.request else return false
  request = card.requests.get(index) else return false
  line.deliverable == card.title and line.change == request.answers.note
}

spec fn is_the_clients(work: Work, order: Order) -> Bool {
  card = order.deliverables.first_where(it => it.id == work.deliverable) else return false
  index = work.request else return false
  card.requests.get(index)?.answers.asker == :client
}

fn line_for(charge: Charge, order: Order) -> Line {
  claim (result.work, result.hours, result.amount) == (charge.work, charge.hours, charge.amount)
  claim result.limited.is_empty() == not charge.is_reduced
  claim names_its_work(result, order)

  work = charge.work
  card = order.deliverables.first_where(it => it.id == work.deliverable)
    else panic("a contract's orders have the history of all their work")
  index = work.request else panic("the work that was first agreed is never billed")
  Line {
    work,
    deliverable: card.title,
    change: card.requests[index].answers.note,
    reason: paper_text.reason(card, index, order.terms),
    agreed: agreed(order, work),
    limited: if charge.is_reduced { limited(order, work) } else { "" },
    logged: logged(order, work),
    hours: charge.hours,
    amount: charge.amount,
  }
}

fn agreed(order: Order, work: Work) -> Text {
  agreement = order.agreement(work) else return ""
  rate = words.money(agreement.rate, order.terms)
  "At {rate} an hour, on {words.estimate_number(agreement.estimate)}. {words.consent(agreement.consent)}."
}

fn limited(order: Order, work: Work) -> Text {
  agreement = order.agreement(work) else panic("only an agreed amount reduces a line")
  billed = words.money(order.billed_before(work), order.terms)
  "Limited to the {words.money(agreement.amount(), order.terms)} agreed, less {billed} already billed."
}

// Returns a line's entries, as the client may read them.
fn entries_for_client(order: Order, work: Work) -> List<Entry> {
  claim order.shows_notes_on_hours or every entry in result { entry.note.is_empty() }

  entries = order.entries.values().filter(it => it.work == work).sorted_by(it => it.date)
  if order.shows_notes_on_hours { entries } else { entries.map(it => Entry { ..it, note: "" }) }
}

fn logged(order: Order, work: Work) -> List<Text> {
  entries_for_client(order, work).map(entry => {
    when = "{words.day(entry.date)}, {words.hours(entry.hours)}"
    if entry.note.is_empty() { when } else { "{when}: {entry.note}" }
  })
}

// The same order as plain text, to paste into an email.
pub fn plain(filed: Filed) -> Text {
  order = filed.order
  var text = "Change order {filed.number} ({filed.status.lower_ascii()})\n"
  text.add(paper_text.plain_heading(order.terms, order.date, opening(order)))
  if filed.replaces is some(note) { text.add("{note}\n") }
  text.add(paper_text.plain_lines(lines(order), order.total(), order.terms))
  for card in order.deliverables {
    rows = history_text.on_order(card, order)
    text.add("\nHistory of {card.title}\n{history_text.plain(rows)}")
  }

  text
}
