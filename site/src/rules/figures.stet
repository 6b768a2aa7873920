// The sums that the page shows.
import ./contract { Contract }
import ./deliverable { Deliverable }
import ./order { Entry, Work }
import ./rounds { Class }
import ./terms { Hours, Money }

pub data Tally { included: Hours = 0, absorbed: Hours = 0, billable: Hours = 0 }

pub fn Tally.of(self, class: Class) -> Hours {
  match class {
    :included => @included
    :absorbed => @absorbed
    :billable => @billable
  }
}

pub fn Tally.total(self) -> Hours { @included + @absorbed + @billable }

// How many of an entry's hours are in a class. The agency absorbs a charge that it waives.
spec fn hours_in(class: Class, entry: Entry, contract: Contract) -> Hours {
  if contract.class_of(entry.work) == :billable {
    match class {
      :included => 0
      :absorbed => entry.waived()
      :billable => entry.hours - entry.waived()
    }
  } else if contract.class_of(entry.work) == class {
    entry.hours
  } else {
    0
  }
}

// Adds up, class by class, the hours on whatever work `is_wanted` picks.
pub fn tally(contract: Contract, is_wanted: fn(Work) -> Bool) -> Tally {
  claim every class: Class {
    result.of(class) == contract.ledger.entries.values()
      .filter(it => is_wanted(it.work))
      .sum(it => hours_in(class, it, contract))
  }

  var sums = Tally {}
  spec entries = contract.ledger.entries.values()
  spec var at = 0
  for _, entry in contract.ledger.entries {
    invariant every class: Class {
      sums.of(class)
        == entries[..at].filter(it => is_wanted(it.work)).sum(it => hours_in(class, it, contract))
    }

    spec at += 1
    if not is_wanted(entry.work) { continue }
    match contract.class_of(entry.work) else panic("every logged hour has a class") {
      :included => sums.included += entry.hours
      :absorbed => sums.absorbed += entry.hours
      :billable => {
        sums.absorbed += entry.waived()
        sums.billable += entry.hours - entry.waived()
      }
    }
  }

  sums
}

pub fn contract_tally(contract: Contract) -> Tally {
  spec entries = contract.ledger.entries.values()

  // Each hour is counted once, and under its own class.
  claim result.included + result.absorbed + result.billable == entries.sum(it => it.hours)
  claim every class: Class {
    result.of(class) == entries.sum(it => hours_in(class, it, contract))
  }

  tally(contract, _ => true)
}

pub fn deliverable_tally(contract: Contract, id: Int) -> Tally {
  claim every class: Class {
    result.of(class)
      == contract.ledger.entries.values()
        .filter(it => it.work.deliverable == id)
        .sum(it => hours_in(class, it, contract))
  }

  tally(contract, work => work.deliverable == id)
}

pub fn billed(contract: Contract) -> Money {
  contract.ledger.orders.filter(order => order.status != :void).sum(order => order.total())
}

pub fn requests_tally(contract: Contract, id: Int, requests: [Size]) -> Tally {
  tally(
    contract,
    work => work.deliverable == id and work.request is some(index) and requests.has(index),
  )
}

// Returns the extra work that has no hours yet, and so can't be on an order.
pub fn unlogged(contract: Contract) -> List<Work> {
  logged = Set.of(contract.ledger.entries.values().map(entry => entry.work))
  var found = List<Work>()
  for card in contract.deliverables {
    for index in 0..card.requests.size {
      work = Work { deliverable: card.id, request: index }
      is_extra = card.verdict(index, contract.terms.included_rounds).class() == :billable
      if is_extra and not logged.has(work) { found.push(work) }
    }
  }

  found
}

// Returns the hours that would be billable if the agency hadn't waived them.
pub fn waived(contract: Contract) -> Map<Work, Hours> {
  var found = Map<Work, Hours>()
  for _, entry in contract.ledger.entries {
    if entry.waived() > 0 and contract.class_of(entry.work) == :billable {
      found.get_or_insert(entry.work, 0) += entry.waived()
    }
  }

  found
}

// How a request stands against its estimates. Its used hours are billed, or in the draft.
pub data Usage { agreed: Hours, used: Hours, left: Hours }

// Returns none if the work has no estimate, or is free.
pub fn usage(contract: Contract, work: Work) -> Usage? {
  claim if result is some(found) {
    found.left == (contract.ledger.room(work) else 0) - contract.ledger.fitting_on(work)
  }

  agreed = try contract.ledger.agreed_hours(work)
  if contract.class_of(work) != :billable { return none }
  used = contract.ledger.hours_billed_on(work)
    + contract.ledger.unbilled_on(work)
    - contract.held_on(work)
  Usage { agreed, used, left: max(agreed - used, 0) }
}

// Returns how many of some hours would be held, if they were logged now.
pub fn would_hold(contract: Contract, work: Work, hours: Hours) -> Hours {
  max(hours - (usage(contract, work)?.left else return 0), 0)
}

pub fn held_on_card(contract: Contract, card: Deliverable) -> Hours {
  card.requested_work().sum(work => contract.held_on(work))
}

// Returns each piece of work that has held hours, and how many.
pub fn held(contract: Contract) -> Map<Work, Hours> {
  var found = Map<Work, Hours>()
  for work in contract.deliverables.flat_map(card => card.requested_work()) {
    hours = contract.held_on(work)
    if hours > 0 { found[work] = hours }
  }

  found
}
