// A contract's hours and change orders. The claims here are what stop an hour being billed twice.
import json { Json }
import ./order { Entry, Order, Status }
import ./refusal { Refusal }

pub type Ledger {
  pub readonly entries: Map<Int, Entry> = Map(),
  pub readonly orders: List<Order> = [],
  next_id: Int = 1,
}
  // No entry is on two orders, unless one of them is void.
  // allow(slow-guard): a contract has tens of change orders at most.
  claim every i, order in @orders {
    every j, other in @orders {
      i == j or every id in order.entries.keys() { not (order.bills(id) and other.bills(id)) }
    }
  }
  // What an order bills is in the log, just as it was billed.
  claim every order in @orders {
    every id in order.entries.keys() {
      if order.bills(id) { @entries.get(id) == order.entries.get(id) }
    }
  }
  claim every id in @entries.keys() { id < @next_id }
  // An order is never dropped or rewritten, which would hide what it billed, and a void one stays
  // so.
  claim every method {
    every at, was in old @orders {
      at < @orders.size
        and @orders[at] == Order { ..was, status: @orders[at].status }
        and (was.status != :void or @orders[at].status == :void)
    }
  }
  // Hours leave the log only by being removed, and nothing about them changes but their waiver.
  claim every method except [remove] {
    every id, was in old @entries {
      @entries.get(id) is some(now) and now == Entry { ..was, is_waived: now.is_waived }
    }
  }

pub Ledger is Json

pub fn Ledger.new() -> Ledger { Ledger {} }

pub fn Ledger.is_billed(self, id: Int) -> Bool { @orders.any(order => order.bills(id)) }

// Waived hours count too, since a waiver can be taken back.
pub fn Ledger.has_entry(self, id: Int, entry: Entry) -> Bool {
  @entries.get(id) is some(own) and own == Entry { ..entry, is_waived: own.is_waived }
}

pub fn Ledger.log(edit self, entry: Entry) {
  claim @entries.size == old @entries.size + 1 and @entries.get(old @next_id) == entry
  claim every id, other in old @entries { @entries.get(id) == other }

  @entries[@next_id] = entry
  @next_id += 1
}

pub fn Ledger.remove(edit self, id: Int) {
  claim succeeds == ((old @entries).has(id) and not (old self).is_billed(id))
  claim every other: Int {
    @entries.get(other) == if succeeds and other == id { none } else { (old @entries).get(other) }
  }

  if not @entries.has(id) { fail Refusal.gone }
  if @is_billed(id) { fail Refusal.already_billed }
  _ = @entries.swap_remove(id)
}

pub fn Ledger.set_waived(edit self, id: Int, is_waived: Bool) {
  entry = @entries.get(id) else fail Refusal.gone
  if @is_billed(id) { fail Refusal.already_billed }
  @entries[id] = Entry { ..entry, is_waived }
}

pub fn Ledger.issue(edit self, order: Order) {
  claim succeeds == every id, entry in order.entries {
    not (old self).is_billed(id) and (old @entries).get(id) == entry
  }

  claim if fails {
    identical(self, old self)
  } else {
    identical(@orders[..], old @orders + [order])
  }

  if order.entries.any((id, _) => @is_billed(id)) { fail Refusal.already_billed }
  if order.entries.any((id, entry) => @entries.get(id) != entry) { fail Refusal.gone }
  @orders.push(order)
}

// A void order stays void, since its hours may be on another one by now.
pub fn Ledger.set_status(edit self, index: Size, status: Status) {
  if index >= @orders.size { fail Refusal.gone }
  if @orders[index].status == :void { fail Refusal.void }
  @orders[index].status = status
}

// Returns the position of the order that bills an entry, if any does.
pub fn Ledger.order_of(self, id: Int) -> Size? { @orders.find_where(order => order.bills(id)) }

// Returns the positions of the earlier orders that had some of the same hours, and were voided.
pub fn Ledger.replaced_by(self, order: Order, position: Size) -> List<Size> {
  var found = List<Size>()
  for at, earlier in @orders {
    if at < position and earlier.entries.any((id, _) => order.entries.has(id)) { found.push(at) }
  }

  found
}
