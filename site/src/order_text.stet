// What a change order says to the client.
import fields
import locale
import ./rules/deliverable { Deliverable }
import ./rules/ledger { Ledger }
import ./rules/order { Order, Work }
import ./rules/terms { Hours, Money }
import ./words

pub data Line {
  work: Work,
  deliverable: Text,
  change: Text,
  reason: Text,
  logged: List<Text>,
  hours: Hours,
  amount: Money,
}

pub Line is fields.Fields

// An order with what its place in the ledger adds. A draft has the place after the last order.
pub data Filed { order: Order, number: Text, status: Text, replaces: Text? }

pub fn file(order: Order, position: Size, ledger: Ledger) -> Filed {
  voided = ledger.replaced_by(order, position).map(words.order_number)
  Filed {
    order,
    number: words.order_number(position),
    status: if position < ledger.orders.size { order.status.title } else { "Draft" },
    replaces: if voided.is_empty() {
      none
    } else {
      "This replaces {locale.list(voided)}, now void."
    },
  }
}

pub fn opening(order: Order) -> Text {
  terms = order.terms
  included = terms.included_rounds.with_noun("round", "rounds")
  "Our contract includes {included} of revisions for each deliverable. The changes below go beyond it, and are charged at {words.money(terms.rate, terms)} an hour. All feedback on one version counts as one round, and our own fixes never count."
}

// Returns the order's lines, with each deliverable's together.
pub fn lines(order: Order) -> List<Line> {
  hours_on = order.lines()
  var found = List<Line>()
  for card in order.deliverables {
    for index, request in card.requests {
      work = Work { deliverable: card.id, request: index }
      hours = hours_on.get(work) else continue
      found.push(Line {
        work,
        deliverable: card.title,
        change: request.answers.note,
        reason: reason(card, index, order),
        logged: logged(order, work),
        hours,
        amount: order.terms.price(hours),
      })
    }
  }

  found
}

fn reason(card: Deliverable, index: Size, order: Order) -> Text {
  request = card.requests[index]
  why = match card.verdict(index, order.terms.included_rounds) {
    :extra_round(number) => "Round {number} of feedback, on v{request.version}"
    :reopened => "Changes {words.reopened(request.reopened)}"
    else => "Not in the brief"
  }

  "{why}. Asked for by {words.asker(request.answers, order.terms)}."
}

fn logged(order: Order, work: Work) -> List<Text> {
  order.entries.values().filter(it => it.work == work).sorted_by(it => it.date).map(entry => {
    when = "{words.day(entry.date)}, {words.hours(entry.hours)}"
    if entry.note.is_empty() { when } else { "{when}: {entry.note}" }
  })
}

// The same order as plain text, to paste into an email.
pub fn plain(filed: Filed) -> Text {
  order = filed.order
  terms = order.terms
  var text = "Change order {filed.number} ({filed.status.lower_ascii()})\n"
  text.add("{terms.project}, for {terms.client}, from {terms.agency}\n")
  text.add("{locale.date(order.date, :long)}\n\n{opening(order)}\n")
  if filed.replaces is some(note) { text.add("{note}\n") }
  for line in lines(order) {
    text.add("\n{line.deliverable}: {line.change}\n  {line.reason}\n")
    text.add("  {words.hours(line.hours)}, {words.money(line.amount, terms)}\n")
  }

  text.add("\nTotal: {words.hours(order.hours())}, {words.money(order.total(), terms)}\n")
  for card in order.deliverables {
    text.add("\nHistory of {card.title}\n{history(card, order)}")
  }

  text
}

fn history(card: Deliverable, order: Order) -> Text {
  var text = ""
  for at, step in card.steps {
    text.add("  {words.day(step.date)}: {words.step(card, at, order.terms)}")
    if step.event is :requested(index) { text.add(" ({words.work(card, index, order.terms)})") }
    text.add("\n")
  }

  text
}
