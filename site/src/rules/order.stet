// Logged hours, and the change orders that bill them.
import json { Json }
import time { Date }
import ./deliverable { Deliverable }
import ./estimate { Agreement }
import ./terms { Hours, LoggedHours, Money, Rate, Terms, price, spec_price }

// What hours were spent on: one of a deliverable's requests, or else the work that was first
// agreed.
pub data Work { deliverable: Int, request: Size? = none }

pub data Entry {
  work: Work,
  date: Date,
  hours: LoggedHours,
  note: Text = "",
  // These two hold one waiver, so use `waived` and `with_waived`. See old_data.stet.
  is_waived: Bool = false,
  waived_part: Hours = 0,  // What's waived, if that isn't all of it.
} where 0 <= waived_part < hours

pub fn Entry.waived(self) -> Hours {
  if @is_waived { @hours } else { @waived_part }
}

pub fn Entry.with_waived(self, hours: Hours) -> Entry {
  require 0 <= hours <= @hours
  claim result.waived() == hours and result.is_same_as(self)

  Entry { ..self, is_waived: hours == @hours, waived_part: if hours == @hours { 0 } else { hours } }
}

// Whether the two are one entry, whose waiver may have changed.
pub fn Entry.is_same_as(self, other: Entry) -> Bool {
  claim result == (@part(@hours) == other.part(other.hours))

  @work == other.work and @date == other.date and @hours == other.hours and @note == other.note
}

// Returns some of its hours, as an order has them.
pub fn Entry.part(self, hours: LoggedHours) -> Entry {
  Entry { ..self, hours, is_waived: false, waived_part: 0 }
}

pub table Status | title: Str {
  issued         | "Issued"
  accepted       | "Accepted"
  void           | "Void"
}

// An order has its own copies of all that it shows, so it reads the same whatever happens later.
pub data Order {
  date: Date,
  terms: Terms,
  entries: Map<Int, Entry>,  // Each has just the hours that this order bills.
  deliverables: List<Deliverable>,
  agreements: List<Agreement> = [],  // For each line whose work has an estimate.
  // What earlier orders had charged for each of those lines. For its default, see old_data.stet.
  already_billed: Map<Work, Money> = Map(),
  // The positions of earlier orders that had other hours of the same entries. It never says "This
  // replaces" of those, even once they're void.
  does_not_replace: List<Size> = [],
  // These two are false on every new order, but their defaults mustn't change. See old_data.stet.
  shows_our_ideas: Bool = true,
  shows_notes_on_hours: Bool = true,
  status: Status = :issued,
}

pub Order is Json { does_not_replace as "beside" }

pub fn Order.bills(self, entry_id: Int) -> Bool { @status != :void and @entries.has(entry_id) }

pub fn Order.billed(self, entry_id: Int) -> Hours {
  if @status != :void and @entries.get(entry_id) is some(part) { part.hours } else { 0 }
}

// Whether the two are one order, whose status may have changed.
pub fn Order.is_same_as(self, other: Order) -> Bool {
  claim result == (Order { ..self, status: other.status } == other)

  @date == other.date
    and @terms == other.terms
    and @entries == other.entries
    and @deliverables == other.deliverables
    and @agreements == other.agreements
    and @already_billed == other.already_billed
    and @does_not_replace == other.does_not_replace
    and @shows_our_ideas == other.shows_our_ideas
    and @shows_notes_on_hours == other.shows_notes_on_hours
}

// Whether the order's own history has this work, and shows it to be beyond the order's own terms.
pub fn Order.justifies(self, work: Work) -> Bool {
  card = @deliverables.first_where(it => it.id == work.deliverable) else return false
  card.is_billable(work.request else return false, @terms.included_rounds)
}

pub fn Order.is_justified(self) -> Bool { @entries.values().all(entry => @justifies(entry.work)) }

// Returns the hours on each of the order's lines. There's a line for each piece of work.
pub fn Order.lines(self) -> Map<Work, Hours> {
  claim result.values().sum() == @entries.values().sum(entry => entry.hours)
  claim every _, entry in @entries { result.has(entry.work) }
  claim every work, hours in result { hours > 0 and @entries.any((_, entry) => entry.work == work) }
  claim every work, hours in result {
    hours == @entries.values().filter(entry => entry.work == work).sum(entry => entry.hours)
  }

  var lines = Map<Work, Hours>()
  entries = @entries.values()
  for at, entry in entries {
    invariant every work: Work {
      (lines.get(work) else 0) == entries[..at].filter(it => it.work == work).sum(it => it.hours)
    }

    lines.get_or_insert(entry.work, 0) += entry.hours
  }

  lines
}

pub fn Order.hours_on(self, work: Work) -> Hours {
  claim result == @spec_hours_on(work)

  var hours: Hours = 0
  for _, entry in @entries {
    if entry.work == work { hours += entry.hours }
  }

  hours
}

pub spec fn Order.spec_hours_on(self, work: Work) -> Hours {
  @entries.values().filter(entry => entry.work == work).sum(entry => entry.hours)
}

pub fn Order.hours(self) -> Hours {
  claim result == @entries.values().sum(entry => entry.hours)

  @lines().values().sum()
}

pub fn Order.agreement(self, work: Work) -> read Agreement? {
  @agreements.first_where(it => it.work == work)
}

pub fn Order.rate(self, work: Work) -> Rate { @agreement(work)?.rate else @terms.rate }

pub fn Order.billed_before(self, work: Work) -> Money { @already_billed.get(work) else 0 }

// Returns what it charges for some work.
pub fn Order.amount_on(self, work: Work) -> Money {
  claim result.units == @spec_amount_on(work)

  @charge_for(work, @hours_on(work)).amount
}

pub spec fn Order.spec_amount_on(self, work: Work) -> Int {
  in_full = spec_price(@spec_hours_on(work), @rate(work))
  agreed = @agreement(work) else return in_full
  left = spec_price(agreed.hours, agreed.rate) - @billed_before(work).units
  if in_full <= left { in_full } else { max(left, 0) }
}

// The figures on one line. It's reduced if an agreed amount keeps it below its hours' full price.
pub data Charge { work: Work, hours: Hours, amount: Money, is_reduced: Bool }

// Returns every line's figures. This reads the entries once, where `amount_on` would for each line.
pub fn Order.charges(self) -> List<Charge> {
  claim result.map(it => it.work) == @lines().keys()
  claim result.map(it => it.hours) == @lines().values()
  claim every charge in result {
    @lines().get(charge.work) == charge.hours
      and charge.amount.units == @spec_amount_on(charge.work)
      and charge.is_reduced == (charge.amount.units != spec_price(charge.hours, @rate(charge.work)))
  }

  @lines().map((work, hours) => @charge_for(work, hours))
}

// Prices some hours at their work's rate, but at no more than what's left of any agreed amount.
fn Order.charge_for(self, work: Work, hours: Hours) -> Charge {
  in_full = price(hours, @rate(work))
  agreed = @agreement(work) else return Charge { work, hours, amount: in_full, is_reduced: false }
  amount = min(in_full, max(agreed.amount() - @billed_before(work), 0))
  Charge { work, hours, amount, is_reduced: amount < in_full }
}

// Each line is rounded by itself, so the total is just what a reader gets by adding them up.
pub fn Order.total(self) -> Money {
  claim result.units == @lines().keys().sum(work => @spec_amount_on(work))

  @charges().sum(it => it.amount)
}
