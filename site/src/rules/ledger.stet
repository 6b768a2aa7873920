// A contract's hours, estimates and change orders. The claims here are what stop an hour being
// billed twice.
//
// Here and in the other rules, `spec_x` is what claims say, and never runs. `x` is what runs, and
// is proved to agree with it. They're written apart so that one slip can't change both, and since a
// proof's sums can't overflow. A spec gives money in cents.
import json { Json }
import ./estimate { Agreement, Estimate, Outcome }
import ./order { Entry, Order, Status, Work }
import ./refusal { Refusal }
import ./terms { Hours, Money, price, spec_price }

pub type Ledger {
  pub readonly entries: Map<Int, Entry> = Map(),
  pub readonly orders: List<Order> = [],
  pub readonly estimates: List<Estimate> = [],
  next_id: Int = 1,
}
  // No hour is on two orders unless one of them is void, or is both billed and waived.
  // allow(slow-guard): a contract has tens of change orders at most.
  claim every id in @entries.keys() {
    if @entries.get(id) is some(entry) {
      @orders.sum(order => order.billed(id)) + entry.waived() <= entry.hours
    }
  }
  // What an order bills is in the log, just as it was billed.
  claim every order in @orders {
    every id in order.entries.keys() {
      if order.status != :void and order.entries.get(id) is some(part) {
        @entries.get(id) is some(entry) and part == entry.part(part.hours)
      }
    }
  }
  claim every id in @entries.keys() { id < @next_id }
  // No request is on two estimates that await an answer.
  // allow(slow-guard): a contract has tens of estimates at most.
  claim every i, estimate in @estimates {
    every j, other in @estimates { i == j or not estimate.clashes_with(other) }
  }
  // An estimate keeps its number and its words, and is answered only once.
  claim every method {
    every at, was in old @estimates {
      at < @estimates.size
        and @estimates[at] == Estimate { ..was, outcome: @estimates[at].outcome }
        and (was.outcome == :sent or @estimates[at].outcome == was.outcome)
    }
  }
  // An order is never dropped or rewritten, which would hide what it billed, and a void one stays
  // so.
  claim every method {
    every at, was in old @orders {
      at < @orders.size
        and @orders[at] == Order { ..was, status: @orders[at].status }
        and (was.status != :void or @orders[at].status == :void)
    }
  }
  // Hours leave the log only by being removed, and nothing about them changes but their waiver.
  claim every method except [remove] {
    every id, was in old @entries { @entries.get(id) is some(now) and now.is_same_as(was) }
  }

pub Ledger is Json

pub fn Ledger.new() -> Ledger { Ledger {} }

// Whether an entry is billed, even in part.
pub fn Ledger.is_billed(self, id: Int) -> Bool { @orders.any(order => order.bills(id)) }

pub fn Ledger.billed(self, id: Int) -> Hours { @orders.sum(order => order.billed(id)) }

// Returns how much of an entry is neither billed nor waived.
pub fn Ledger.unbilled(self, id: Int) -> Hours {
  claim result >= 0

  entry = @entries.get(id) else return 0
  entry.hours - entry.waived() - @billed(id)
}

fn Ledger.unbilled_if(self, id: Int, work: Work) -> Hours {
  if @entries.get(id)?.work == work { @unbilled(id) } else { 0 }
}

pub fn Ledger.unbilled_on(self, work: Work) -> Hours {
  @entries.keys().sum(id => @unbilled_if(id, work))
}

// Returns what the latest Agreed estimate for some work says of it.
pub fn Ledger.agreement(self, work: Work) -> Agreement? {
  claim (result is none) == @estimates.all(it => not it.is_agreed_for(work))
  claim if result is some(found) {
    found.work == work
      and @estimates.get(found.estimate) is some(estimate)
      and (estimate.outcome, estimate.terms.rate) == (Outcome.agreed(found.consent), found.rate)
      and estimate.figure(work) == found.hours
      and every later in found.estimate + 1..@estimates.size {
        not @estimates[later].is_agreed_for(work)
      }
  }

  for at, estimate in reverse @estimates {
    if estimate.outcome is :agreed(consent) and estimate.figure(work) is some(hours) {
      return Agreement { work, estimate: at, hours, rate: estimate.terms.rate, consent }
    }
  }

  none
}

// Returns the agreement for each piece of work that these hours were spent on, if it has one.
pub fn Ledger.agreements_for(self, parts: [Entry]) -> List<Agreement> {
  claim every part in parts {
    result.first_where(it => it.work == part.work) == @agreement(part.work)
  }

  var found = List<Agreement>()
  for at, part in parts {
    invariant every it in found { @agreement(it.work) == it }
    invariant every done in parts[..at] {
      @agreement(done.work) is none or found.any(it => it.work == done.work)
    }

    if @agreement(part.work) is some(agreement) and not found.has(agreement) {
      found.push(agreement)
    }
  }

  found
}

// Returns none if the work has no estimate, and so no limit.
pub fn Ledger.agreed_hours(self, work: Work) -> Hours? {
  claim (result is none) == every estimate in @estimates {
    estimate.outcome == :withdrawn
      or estimate.card.id != work.deliverable
      or not (work.request is some(index) and estimate.hours.has(index))
  }

  claim if result is some(hours) { hours == (@agreement(work)?.hours else 0) }

  if not @estimates.any(it => it.figure(work) is not none) { return none }
  if @agreement(work) is some(agreement) { agreement.hours } else { 0 }
}

// Returns the agreed hours that no order has used. Orders from before the first estimate may have
// billed more than is agreed.
pub fn Ledger.room(self, work: Work) -> Hours? {
  claim result == @spec_room(work)

  max((try @agreed_hours(work)) - @hours_billed_on(work), 0)
}

spec fn Ledger.spec_room(self, work: Work) -> Hours? {
  max((try @agreed_hours(work)) - @spec_hours_billed_on(work), 0)
}

// Returns all the hours on some work that are on orders that aren't void.
pub fn Ledger.hours_billed_on(self, work: Work) -> Hours {
  claim result == @spec_hours_billed_on(work)

  var hours: Hours = 0
  for order in @orders {
    if order.status != :void { hours += order.hours_on(work) }
  }

  hours
}

pub spec fn Ledger.spec_hours_billed_on(self, work: Work) -> Hours {
  @orders.filter(order => order.status != :void).sum(order => order.spec_hours_on(work))
}

// Returns all that those orders charge for it.
fn Ledger.amount_billed_on(self, work: Work) -> Money {
  claim result.units == @spec_amount_billed_on(work)

  var amount: Money = 0
  for order in @orders {
    if order.status != :void { amount += order.amount_on(work) }
  }

  amount
}

pub spec fn Ledger.spec_amount_billed_on(self, work: Work) -> Int {
  @orders.filter(order => order.status != :void).sum(order => order.spec_amount_on(work))
}

pub fn Ledger.amounts_billed_under(self, agreements: [Agreement]) -> Map<Work, Money> {
  claim every it in agreements {
    result.get(it.work)?.units == @spec_amount_billed_on(it.work)
  }

  var amounts = Map<Work, Money>()
  for it in agreements { amounts[it.work] = @amount_billed_on(it.work) }
  amounts
}

// How much of an entry fits the room that's left by those that were logged before it.
pub spec fn Ledger.fitting(self, id: Int) -> Hours {
  entry = @entries.get(id) else return 0
  room = @spec_room(entry.work) else return @unbilled(id)
  earlier = @entries.keys().filter(it => it < id)
  min(@unbilled(id), max(room - earlier.sum(it => @unbilled_if(it, entry.work)), 0))
}

// How many of some work's hours fit its room.
pub spec fn Ledger.fitting_on(self, work: Work) -> Hours {
  unbilled = @entries.keys().sum(id => @unbilled_if(id, work))
  min(unbilled, @spec_room(work) else unbilled)
}

// Returns the part of each entry that an order can have, on whatever work `is_wanted` picks.
pub fn Ledger.due(self, is_wanted: fn(Work) -> Bool) -> Map<Int, Entry> {
  claim every id, part in result { @has_part(id, part) and is_wanted(part.work) }
  claim every id, entry in @entries {
    if is_wanted(entry.work) { (result.get(id)?.hours else 0) == @fitting(id) }
  }

  claim every work: Work {
    result.values().filter(it => it.work == work).sum(it => it.hours)
      == if is_wanted(work) { @fitting_on(work) } else { 0 }
  }

  var due = Map<Int, Entry>(), rooms_left = Map<Work, Hours>()

  // Ids count up as hours are logged, but a removal changes the Map's own order.
  ids = @entries.keys().sorted()
  for at, id in ids {
    invariant every done, part in due {
      @has_part(done, part) and is_wanted(part.work) and ids[..at].has(done)
    }

    invariant every done in ids[..at] {
      if is_wanted(@entries[done].work) { (due.get(done)?.hours else 0) == @fitting(done) }
    }

    invariant every work: Work {
      asked = if is_wanted(work) { ids[..at].sum(it => @unbilled_if(it, work)) } else { 0 }
      given = due.values().filter(it => it.work == work).sum(it => it.hours)
      match @spec_room(work) {
        none => given == asked and not rooms_left.has(work)
        some(room) => given == min(asked, room) and (rooms_left.get(work) else room) == room - given
      }
    }

    entry = @entries[id]
    proof those_before_come_first(self, ids, at, entry.work)
    if not is_wanted(entry.work) { continue }
    var hours = @unbilled(id)
    if (rooms_left.get(entry.work) else @room(entry.work)) is some(room) {
      hours = min(hours, room)
      rooms_left[entry.work] = room - hours
    }

    prove hours == @fitting(id) and not due.has(id)
    if hours > 0 { due[id] = entry.part(hours) }
  }

  prove every work: Work { ids.sum(it => @unbilled_if(it, work)) == @unbilled_on(work) }
  due
}

proof fn those_before_come_first(ledger: Ledger, ids: [Int], at: Size, work: Work) {
  require ids == ledger.entries.keys().sorted() and at < ids.size
  claim not ids[..at].has(ids[at])
  claim ids[..at].sum(it => ledger.unbilled_if(it, work))
    == ledger.entries.keys().filter(it => it < ids[at]).sum(it => ledger.unbilled_if(it, work))

  prove ids[..at].filter(it => it < ids[at]) == ids[..at]
  prove is_permutation(ids[..at], ledger.entries.keys().filter(it => it < ids[at]))
}

// Waived hours count too, since a waiver can be taken back.
pub fn Ledger.has_entry(self, id: Int, entry: Entry) -> Bool {
  @entries.get(id) is some(own) and own.is_same_as(entry)
}

pub fn Ledger.log(edit self, entry: Entry) {
  claim @entries.size == old @entries.size + 1 and @entries.get(old @next_id) == entry
  claim every id, other in old @entries { @entries.get(id) == other }

  @entries[@next_id] = entry
  @next_id += 1
}

pub fn Ledger.remove(edit self, id: Int) {
  claim succeeds == ((old @entries).has(id) and not (old self).is_billed(id))
  claim every other: Int {
    @entries.get(other) == if succeeds and other == id { none } else { (old @entries).get(other) }
  }

  if not @entries.has(id) { fail Refusal.gone }
  if @is_billed(id) { fail Refusal.already_billed }
  _ = @entries.swap_remove(id)
}

// Sets how much of an entry is waived.
pub fn Ledger.set_waived(edit self, id: Int, hours: Hours) {
  require hours >= 0

  entry = @entries.get(id) else fail Refusal.gone
  if hours > entry.hours - @billed(id) { fail Refusal.already_billed }
  @entries[id] = entry.with_waived(hours)
}

pub fn Ledger.has_part(self, id: Int, part: Entry) -> Bool {
  @entries.get(id) is some(entry) and part == entry.part(part.hours)
}

pub fn Ledger.issue(edit self, order: Order) {
  claim succeeds == every id, part in order.entries {
    (old self).has_part(id, part) and part.hours <= (old self).unbilled(id)
  }

  claim if fails {
    identical(self, old self)
  } else {
    identical(@orders[..], old @orders + [order])
  }

  claim every work: Work {
    @spec_amount_billed_on(work)
      == (old self).spec_amount_billed_on(work)
        + if succeeds and order.status != :void { order.spec_amount_on(work) } else { 0 }
  }

  if order.entries.any((id, part) => not @has_part(id, part)) { fail Refusal.gone }
  if order.entries.any((id, part) => part.hours > @unbilled(id)) { fail Refusal.already_billed }
  @orders.push(order)
}

// A void order stays void, since its hours may be on another one by now.
pub fn Ledger.set_status(edit self, index: Size, status: Status) {
  if index >= @orders.size { fail Refusal.gone }
  if @orders[index].status == :void { fail Refusal.void }
  @orders[index].status = status
}

pub fn Ledger.awaits_answer_on(self, work: Work) -> Bool {
  @estimates.any(estimate => estimate.awaits_answer_on(work))
}

// Whether an estimate has at least the hours, and the money, that are billed on each request.
spec fn Ledger.is_within(self, estimate: Estimate) -> Bool {
  every request, hours in estimate.hours {
    hours >= @spec_hours_billed_on(estimate.work(request))
      and spec_price(hours, estimate.terms.rate) >= @spec_amount_billed_on(estimate.work(request))
  }
}

fn Ledger.refuse_if_billed_past(self, estimate: Estimate) {
  claim succeeds == @is_within(estimate)

  for request, hours in estimate.hours {
    work = estimate.work(request)
    if hours < @hours_billed_on(work) { fail Refusal.below_billed }
    if price(hours, estimate.terms.rate) < @amount_billed_on(work) { fail Refusal.below_amount }
  }
}

pub fn Ledger.send(edit self, estimate: Estimate) {
  require estimate.outcome == :sent
  claim succeeds
    == ((old self).is_within(estimate) and every request, _ in estimate.hours {
      not (old self).awaits_answer_on(estimate.work(request))
    })

  claim if fails { identical(self, old self) } else { @estimates == old @estimates + [estimate] }

  if estimate.hours.any((request, _) => @awaits_answer_on(estimate.work(request))) {
    fail Refusal.awaits_answer
  }

  @refuse_if_billed_past(estimate)
  @estimates.push(estimate)
}

// Answers the Sent estimate that someone has read, and no other that has its number.
pub fn Ledger.answer(edit self, position: Size, seen: Estimate, outcome: Outcome) {
  claim succeeds
    == ((old @estimates).get(position) == seen
      and seen.outcome == :sent
      and (outcome is not :agreed(_) or (old self).is_within(seen)))

  claim if fails { identical(self, old self) }
  claim @estimates.size == old @estimates.size and every at, was in old @estimates {
    @estimates[at].outcome == if succeeds and at == position { outcome } else { was.outcome }
  }

  if @estimates.get(position) != seen or seen.outcome != :sent { fail Refusal.outdated }
  if outcome is :agreed(_) { @refuse_if_billed_past(seen) }
  @estimates[position].outcome = outcome
}

// Returns the positions that an order names in "This replaces CO-001, now void." They're the
// earlier orders that share an entry with it, but for those that were ruled out when it was
// drafted.
pub fn Ledger.orders_replaced_by(self, order: Order, position: Size) -> List<Size> {
  var found = List<Size>()
  for at, earlier in @orders {
    if at >= position or order.does_not_replace.has(at) { continue }
    if earlier.entries.any((id, _) => order.entries.has(id)) { found.push(at) }
  }

  found
}

// Returns the orders to rule out for a draft of these hours. Each shares an entry with it, but
// either still stands, or has already been replaced as far as those entries go.
pub fn Ledger.orders_not_replaced_by(self, parts: Map<Int, Entry>) -> List<Size> {
  // So an order never says that it replaces one that stands.
  claim every at, order in @orders {
    if order.status != :void and order.entries.keys().any(id => parts.has(id)) { result.has(at) }
  }

  var found = List<Size>()
  for at, order in @orders {
    shared = order.entries.keys().filter(id => parts.has(id))
    if not shared.is_empty() and not shared.any(id => @awaits_replacement(at, id)) {
      found.push(at)
    }
  }

  found
}

// Whether a void order had hours of an entry that the orders in its place haven't billed again.
fn Ledger.awaits_replacement(self, position: Size, id: Int) -> Bool {
  order = @orders[position]
  had = order.entries.get(id)?.hours else return false
  successors = @orders[position + 1..].filter(it => not it.does_not_replace.has(position))
  order.status == :void and had > successors.sum(it => it.billed(id))
}
