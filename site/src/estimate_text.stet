// What an estimate says to the client.
import ./paper_text { Line }
import ./rules/estimate { Estimate }
import ./rules/terms { LoggedHours, price, spec_price }
import ./words

pub fn opening(estimate: Estimate) -> Text {
  rate = words.money(estimate.terms.rate, estimate.terms)
  "The changes below go beyond our contract, and are priced at {rate} an hour. Each figure is for the whole change, including any hours already worked or billed. We'll bill the hours that we work, up to the figure that you agree."
}

pub fn lines(estimate: Estimate) -> List<Line> {
  // A client who adds up the lines gets the estimate's total.
  claim if estimate.total() returns total { result.sum(line => line.amount.units) == total.units }
  claim result.size == estimate.hours.size
  claim every line in result {
    line.work.request is some(index)
      and estimate.hours.get(index) == line.hours
      and line.amount.units == spec_price(line.hours, estimate.terms.rate)
  }

  var found = List<Line>()
  for index, hours in estimate.hours { found.push(line_for(index, hours, estimate)) }
  prove found.map(line => line.amount.units)
    == estimate.hours.values().map(hours => spec_price(hours, estimate.terms.rate))
  found
}

fn line_for(index: Size, hours: LoggedHours, estimate: Estimate) -> Line {
  claim result.work == estimate.work(index) and result.hours == hours
  claim result.amount.units == spec_price(hours, estimate.terms.rate)

  Line {
    work: estimate.work(index),
    deliverable: estimate.card.title,
    change: estimate.card.requests[index].answers.note,
    reason: paper_text.reason(estimate.card, index, estimate.terms),
    hours,
    amount: price(hours, estimate.terms.rate),
  }
}

// The same estimate as plain text, to paste into an email.
pub fn plain(estimate: Estimate, position: Size) -> Text {
  terms = estimate.terms
  status = words.outcome_title(estimate.outcome).lower_ascii()
  var text = "Estimate {words.estimate_number(position)} ({status})\n"
  text.add(paper_text.plain_heading(terms, estimate.date, opening(estimate)))
  text.add(paper_text.plain_lines(lines(estimate), estimate.total(), terms))
  if estimate.outcome is :agreed(consent) { text.add("\n{words.consent(consent)}.\n") }
  text
}
