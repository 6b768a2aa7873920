// A quote for extra work, and what the client said to it.
import json { Json }
import time { Date }
import ./deliverable { Deliverable }
import ./order { Work }
import ./terms { Hours, LoggedHours, Money, Rate, Terms, price, spec_price }

// Who agreed, and when.
pub data Consent { name: Text, date: Date }

pub type Outcome = sent | agreed(Consent) | declined | withdrawn

// Like an order, it has its own copies of all that it shows.
pub data Estimate {
  date: Date,
  terms: Terms,
  card: Deliverable,
  hours: Map<Size, LoggedHours>,  // For the whole of each request's work.
  outcome: Outcome = :sent,
}

pub Estimate is Json

// What the client agreed to for some work. `estimate` is that estimate's position.
pub data Agreement { work: Work, estimate: Size, hours: LoggedHours, rate: Rate, consent: Consent }

pub fn Agreement.amount(self) -> Money { price(@hours, @rate) }

pub fn Estimate.work(self, request: Size) -> Work { Work { deliverable: @card.id, request } }

// Returns its figure for some work. A withdrawn estimate counts as never sent, and so has none.
pub fn Estimate.figure(self, work: Work) -> LoggedHours? {
  if @outcome == :withdrawn or work.deliverable != @card.id { return none }
  @hours.get(try work.request)
}

pub fn Estimate.awaits_answer_on(self, work: Work) -> Bool {
  @outcome == :sent and @figure(work) is not none
}

pub spec fn Estimate.is_agreed_for(self, work: Work) -> Bool {
  @outcome is :agreed(_) and @figure(work) is not none
}

// Whether the two await an answer on the same request.
pub fn Estimate.clashes_with(self, other: Estimate) -> Bool {
  @outcome == :sent and @hours.keys().any(request => other.awaits_answer_on(@work(request)))
}

// Whether its prices are on offer, or have been agreed.
pub fn Estimate.stands(self) -> Bool { @outcome is :sent | :agreed(_) }

// Whether its own copy of the card has each request, and shows it to be beyond its own terms.
pub fn Estimate.is_justified(self) -> Bool {
  @hours.keys().all(index => @card.is_billable(index, @terms.included_rounds))
}

pub fn Estimate.total_hours(self) -> Hours { @hours.values().sum(hours => Hours(hours)) }

// Each line is rounded by itself, as an order's is.
pub fn Estimate.total(self) -> Money {
  claim result.units == @hours.values().sum(hours => spec_price(hours, @terms.rate))

  @hours.values().sum(hours => price(hours, @terms.rate))
}
