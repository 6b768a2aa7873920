// The sums that the page shows.
import ./contract { Contract }
import ./order { Work }
import ./rounds { Class }
import ./terms { Hours, Money }

pub data Tally { included: Hours = 0, absorbed: Hours = 0, billable: Hours = 0 }

pub fn Tally.of(self, class: Class) -> Hours {
  match class {
    :included => @included
    :absorbed => @absorbed
    :billable => @billable
  }
}

pub fn Tally.total(self) -> Hours { @included + @absorbed + @billable }

// Adds up, class by class, the hours on whatever work `is_wanted` picks.
pub fn tally(contract: Contract, is_wanted: fn(Work) -> Bool) -> Tally {
  var sums = Tally {}
  for _, entry in contract.ledger.entries {
    if not is_wanted(entry.work) { continue }
    match contract.class_of(entry) else panic("every logged hour has a class") {
      :included => sums.included += entry.hours
      :absorbed => sums.absorbed += entry.hours
      :billable => sums.billable += entry.hours
    }
  }

  sums
}

pub fn contract_tally(contract: Contract) -> Tally {
  spec entries = contract.ledger.entries.values()

  // Each hour is counted once, and under its own class.
  claim result.included + result.absorbed + result.billable == entries.sum(it => it.hours)
  claim every class: Class {
    result.of(class) == entries.filter(it => contract.class_of(it) == class).sum(it => it.hours)
  }

  tally(contract, _ => true)
}

pub fn deliverable_tally(contract: Contract, id: Int) -> Tally {
  tally(contract, work => work.deliverable == id)
}

pub fn billed(contract: Contract) -> Money {
  contract.ledger.orders.filter(order => order.status != :void).sum(order => order.total())
}

pub fn requests_tally(contract: Contract, id: Int, requests: [Size]) -> Tally {
  tally(
    contract,
    work => work.deliverable == id and work.request is some(index) and requests.has(index),
  )
}
