// The words that a change order and an estimate share.
import fields
import locale
import time { Date }
import ./rules/deliverable { Deliverable }
import ./rules/order { Work }
import ./rules/terms { Hours, Money, Terms }
import ./words

// Only an order's line has `agreed`, `limited` or `logged`.
pub data Line {
  work: Work,
  deliverable: Text,
  change: Text,
  reason: Text,
  agreed: Text = "",
  limited: Text = "",
  logged: List<Text> = [],
  hours: Hours,
  amount: Money,
}

pub Line is fields.Fields

// Says why a request goes beyond the contract, and who asked for it.
pub fn reason(card: Deliverable, index: Size, terms: Terms) -> Text {
  request = card.requests[index]
  why = match card.verdict(index, terms.included_rounds) {
    :extra_round(number) => "Round {number} of feedback, on v{request.version}"
    :reopened => "Changes {words.reopened(card.approvals_changed_by(index))}"
    else => "Not in the brief"
  }

  "{why}. Asked for by {words.asker(request.answers, terms)}."
}

pub fn plain_heading(terms: Terms, date: Date, paragraph: Str) -> Text {
  parties = "{terms.project}, for {terms.client}, from {terms.agency}"
  "{parties}\n{locale.date(date, :long)}\n\n{paragraph}\n"
}

pub fn plain_lines(listed: [Line], total: Money, terms: Terms) -> Text {
  var text = ""
  for line in listed {
    text.add("\n{line.deliverable}: {line.change}\n  {line.reason}\n")
    if not line.agreed.is_empty() { text.add("  {line.agreed}\n") }
    if not line.limited.is_empty() { text.add("  {line.limited}\n") }
    text.add("  {words.hours(line.hours)}, {words.money(line.amount, terms)}\n")
  }

  "{text}\nTotal: {words.hours(listed.sum(line => line.hours))}, {words.money(total, terms)}\n"
}
