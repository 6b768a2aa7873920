import ./examples { day, one_round }
import ./order { Work }
import ./terms { LoggedHours }

fn ledger_of(logged: [(Size, LoggedHours)]) -> Ledger {
  var ledger = Ledger()
  for (request, hours) in logged {
    ledger.log(Entry { work: Work { deliverable: 1, request }, date: day(1), hours })
  }

  ledger
}

fn Ledger.everything(self) -> Order {
  Order { date: day(2), terms: one_round, entries: @entries, deliverables: [] }
}

test "an order adds up each line's hours before it rounds their price" {
  order = ledger_of([(0, 0.25), (1, 0.25), (0, 0.25), (2, 0.25)]).everything()
  expect order.lines().values() == [0.5, 0.25, 0.25]
  expect order.hours() == 1
  expect order.total() == 112.51  // The lines are 56.25, 28.13 and 28.13.
}

test "billed hours can't be billed again, removed or waived" {
  var ledger = ledger_of([(0, 2)])
  ledger.issue(ledger.everything())
  expect ledger.issue(ledger.everything()) fails Refusal.already_billed
  expect ledger.remove(1) fails Refusal.already_billed
  expect ledger.set_waived(1, 2) fails Refusal.already_billed
}

test "voiding an order frees its hours for good" {
  var ledger = ledger_of([(0, 2)])
  ledger.issue(ledger.everything())
  ledger.set_status(0, :void)
  ledger.issue(ledger.everything())
  expect ledger.set_status(0, :accepted) fails Refusal.void
}

test "an order can't bill hours that have been removed" {
  var ledger = ledger_of([(0, 2)])
  order = ledger.everything()
  ledger.remove(1)
  expect ledger.issue(order) fails Refusal.gone
}

fn Ledger.order_for(self, hours: LoggedHours) -> Order {
  Order { ..@everything(), entries: Map.of([1], id => (id, @entries[id].part(hours))) }
}

test "an entry can be billed and waived in parts, but never for more than it has" {
  var ledger = ledger_of([(0, 4)])
  ledger.issue(ledger.order_for(1.5))
  expect ledger.remove(1) fails Refusal.already_billed
  expect ledger.set_waived(1, 2.51) fails Refusal.already_billed
  ledger.set_waived(1, 2)
  expect ledger.issue(ledger.order_for(0.51)) fails Refusal.already_billed
  ledger.issue(ledger.order_for(0.5))
  expect ledger.due(_ => true).is_empty()
  ledger.set_status(0, :void)
  expect ledger.due(_ => true).values().map(it => it.hours) == [1.5]
}
