// One client's contract: its terms, its board and its ledger.
import json { Json }
import time { Date }
import ./deliverable { Deliverable }
import ./estimate { Estimate, Outcome }
import ./ledger { Ledger }
import ./order { Entry, Order, Status, Work }
import ./refusal { Refusal }
import ./rounds { Class }
import ./terms { Hours, LoggedHours, Terms, spec_price }

pub type Contract {
  pub readonly terms: Terms,
  pub readonly deliverables: List<Deliverable> = [],
  pub readonly ledger: Ledger = Ledger(),
  next_id: Int = 1,
}
  // An id names one card, so hours can't belong to two.
  // allow(slow-guard): a board has hundreds of cards at most.
  claim every later, card in @deliverables {
    every earlier in 0..later { @deliverables[earlier].id != card.id }
  }
  claim every card in @deliverables { card.id < @next_id }
  claim is_sound(@terms, @deliverables, @ledger)
  claim keeps_to_its_estimates(@terms, @deliverables, @ledger)
  claim every order in @ledger.orders { order.is_justified() }
  claim every pub method { @has_all_orders_and_voids_of(old self) }
  claim every pub method except [issue] { @ledger.orders.size == old @ledger.orders.size }

pub Contract is Json

// Every logged hour has a class, and every billed hour is billable.
fn is_sound(terms: Terms, deliverables: [Deliverable], ledger: Ledger) -> Bool {
  ledger.entries.keys().all(id => {
    class = classify(ledger.entries.get(id)?.work else return false, terms, deliverables)
    class is not none and (class == :billable or not ledger.is_billed(id))
  })
}

// Each estimate is for extra work, on a card that's still here unless it was withdrawn, and one
// that stands is in the contract's currency.
fn keeps_to_its_estimates(terms: Terms, deliverables: [Deliverable], ledger: Ledger) -> Bool {
  ledger.estimates.all(
    estimate => estimate.is_justified()
      and (estimate.outcome == :withdrawn or deliverables.any(it => it.id == estimate.card.id))
      and (not estimate.stands() or estimate.terms.currency == terms.currency)
  )
}

// Returns none if there's no such work.
fn classify(work: Work, terms: Terms, deliverables: [Deliverable]) -> Class? {
  deliverable = try deliverables.first_where(it => it.id == work.deliverable)
  index = work.request else return :included
  if index >= deliverable.requests.size { return none }
  deliverable.verdict(index, terms.included_rounds).class()
}

pub fn Contract.new(terms: Terms) -> Contract { Contract { terms } }

// Whether this has that order, under the same number.
pub fn Contract.has_order(self, position: Size, order: Order) -> Bool {
  @ledger.orders.get(position) is some(own) and own.is_same_as(order)
}

// Whether all of the other's orders are here as they were written, and its void ones are void.
pub fn Contract.has_all_orders_and_voids_of(self, other: Contract) -> Bool {
  claim result == every at, order in other.ledger.orders {
    @has_order(at, order) and (order.status != :void or @ledger.orders[at].status == :void)
  }

  for at, order in other.ledger.orders {
    if not @has_order(at, order) { return false }
    if order.status == :void and @ledger.orders[at].status != :void { return false }
  }

  true
}

pub fn Contract.deliverable(self, id: Int) -> read Deliverable? {
  @deliverables.first_where(it => it.id == id)
}

// Returns who pays for some work, by its verdict, or none if there's no such work.
pub fn Contract.class_of(self, work: Work) -> Class? {
  // The client never pays extra for the work that was first agreed, or for the agency's mistakes or
  // ideas.
  claim if result == :billable {
    work.request is some(index)
      and @deliverable(work.deliverable) is some(deliverable)
      and deliverable.requests[index].answers.cause != :mistake
      and deliverable.requests[index].answers.asker == :client
  }

  // Nor does the agency lose any hours that it's entitled to charge for. The fee covers the work
  // that was first agreed.
  claim if @deliverable(work.deliverable) is some(deliverable) {
    match work.request {
      none => result == :included
      some(index) => if index < deliverable.requests.size {
        result == deliverable.verdict(index, @terms.included_rounds).class()
      }
    }
  }

  classify(work, @terms, @deliverables)
}

// Every change that could reclassify an hour comes through here, and is made whole or not at all.
fn Contract.become(
  edit self,
  take terms: Terms,
  take deliverables: List<Deliverable>,
  take ledger: Ledger,
  otherwise: Refusal,
) {
  proved require deliverables.all_distinct(it => it.id)
  proved require every card in deliverables { card.id < @next_id }
  proved require every order in ledger.orders { order.is_justified() }

  if not is_sound(terms, deliverables, ledger) { fail otherwise }
  if not keeps_to_its_estimates(terms, deliverables, ledger) { fail Refusal.has_estimate }
  self = Contract { terms, deliverables, ledger, next_id: @next_id }
}

pub fn Contract.set_terms(edit self, terms: Terms) {
  if terms.currency != @terms.currency and @ledger.orders.any(it => it.status != :void) {
    fail Refusal.currency_is_set
  }

  if terms.currency != @terms.currency and @ledger.estimates.any(it => it.stands()) {
    fail Refusal.currency_is_quoted
  }

  @become(terms, @deliverables, @ledger, :would_unbill)
}

// Returns the new deliverable's id.
pub fn Contract.add(edit self, title: Str, today: Date) -> Int {
  id = @next_id
  @next_id += 1
  @become(@terms, @deliverables + [Deliverable(id, title, today)], @ledger, :gone)
  id
}

pub fn Contract.change(edit self, id: Int, make_change: fn(edit Deliverable) fails Refusal) {
  var deliverables = copy @deliverables
  at = deliverables.find_where(it => it.id == id) else fail Refusal.gone
  make_change(edit deliverables[at])
  @become(@terms, deliverables, @ledger, :would_unbill)
}

// Puts a card just before another one, or else last.
pub fn Contract.place(edit self, id: Int, before: Int?) {
  var deliverables = copy @deliverables
  card = deliverables.remove(deliverables.find_where(it => it.id == id) else fail Refusal.gone)
  deliverables.insert(deliverables.find_where(it => it.id == before) else deliverables.size, card)
  @become(@terms, deliverables, @ledger, :gone)
}

pub fn Contract.remove(edit self, id: Int) {
  @become(@terms, @deliverables.filter(it => it.id != id), @ledger, :has_hours)
}

fn Contract.change_ledger(edit self, make_change: fn(edit Ledger) fails Refusal) {
  var ledger = copy @ledger
  make_change(edit ledger)
  @become(@terms, @deliverables, ledger, :gone)
}

pub fn Contract.log(edit self, entry: Entry) { @change_ledger(ledger => ledger.log(entry)) }

pub fn Contract.remove_entry(edit self, id: Int) { @change_ledger(ledger => ledger.remove(id)) }

// Waives the hours on some work that haven't been billed, or takes that back.
pub fn Contract.set_waived(edit self, work: Work, is_waived: Bool) {
  waivers = @ledger.entries
    .filter((_, it) => it.work == work)
    .map((id, it) => (id, if is_waived { it.hours - @ledger.billed(id) } else { 0 }))
  @change_ledger(ledger => for (id, hours) in waivers { ledger.set_waived(id, hours) })
}

// Returns the billable hours on some work that its agreed hours have no room for.
pub fn Contract.held_on(self, work: Work) -> Hours {
  room = @ledger.room(work) else return 0
  if @class_of(work) == :billable { max(@ledger.unbilled_on(work) - room, 0) } else { 0 }
}

pub fn Contract.waive_held(edit self, work: Work) {
  if @class_of(work) != :billable { return }
  due = @ledger.due(it => it == work)
  waivers = @ledger.entries
    .filter((_, it) => it.work == work)
    .map((id, it) => (id, it.waived() + @ledger.unbilled(id) - (due.get(id)?.hours else 0)))
  @change_ledger(ledger => for (id, hours) in waivers { ledger.set_waived(id, hours) })
}

// Sends an estimate for some of a card's requests, at today's rate.
pub fn Contract.send_estimate(edit self, id: Int, hours: Map<Size, LoggedHours>, today: Date) {
  claim @has_the_same_work_as(old self)
  claim if succeeds {
    @deliverable(id) is some(card)
      and @ledger.estimates
        == old @ledger.estimates + [Estimate { date: today, terms: @terms, card, hours }]
      and every request, _ in hours { @class_of(Work { deliverable: id, request }) == :billable }
  }

  card = @deliverable(id) else fail Refusal.gone
  estimate = Estimate { date: today, terms: @terms, card, hours }
  if hours.is_empty() { fail Refusal.nothing_to_estimate }
  if not estimate.is_justified() { fail Refusal.not_billable }
  @change_ledger(ledger => ledger.send(estimate))
}

pub fn Contract.answer_estimate(edit self, position: Size, seen: Estimate, outcome: Outcome) {
  claim @has_the_same_work_as(old self)

  @change_ledger(ledger => ledger.answer(position, seen, outcome))
}

// Verdicts and rounds are worked out from the terms and the cards alone, so these have the same.
spec fn Contract.has_the_same_work_as(self, other: Contract) -> Bool {
  @terms == other.terms
    and @deliverables == other.deliverables
    and @ledger.entries == other.ledger.entries
    and @ledger.orders == other.ledger.orders
}

// Whether an order would take no work with an estimate past its agreed hours, and charges each line
// the agreed rate if it has an estimate, and else the contract's.
spec fn Contract.keeps_to_what_was_agreed(self, order: Order) -> Bool {
  every _, part in order.entries { @keeps_to_what_was_agreed_for(part.work, order) }
}

spec fn Contract.keeps_to_what_was_agreed_for(self, work: Work, order: Order) -> Bool {
  if @ledger.agreed_hours(work) is none { return order.rate(work) == @terms.rate }
  agreement = @ledger.agreement(work) else return false
  @ledger.spec_hours_billed_on(work) + order.spec_hours_on(work) <= agreement.hours
    and order.rate(work) == agreement.rate
}

// Returns the next change order, which has all the billable hours that aren't billed or held.
pub fn Contract.draft(self, today: Date) -> Order {
  claim every id, entry in @ledger.entries {
    result.billed(id) == if @class_of(entry.work) == :billable { @ledger.fitting(id) } else { 0 }
  }

  // It has no hour that wasn't logged, or that's already billed or waived.
  claim every id, part in result.entries { @ledger.has_part(id, part) }
  claim every id, entry in @ledger.entries {
    result.billed(id) + @ledger.billed(id) + entry.waived() <= entry.hours
  }

  // Each unbilled hour of billable work is either in the draft or held.
  claim every work: Work {
    result.spec_hours_on(work) + @held_on(work)
      == if @class_of(work) == :billable { @ledger.unbilled_on(work) } else { 0 }
  }

  claim @keeps_to_what_was_agreed(result)
  claim every _, part in result.entries {
    result.agreement(part.work) == @ledger.agreement(part.work)
  }

  // What limits a line is all that's on the orders that stand, and no more.
  claim every agreed in result.agreements {
    result.billed_before(agreed.work).units == @ledger.spec_amount_billed_on(agreed.work)
  }

  claim result.is_justified() and result.terms == @terms and result.status == :issued
  claim not result.shows_our_ideas and not result.shows_notes_on_hours

  entries = @ledger.due(work => @class_of(work) == :billable)
  ids = entries.values().map(entry => entry.work.deliverable)
  deliverables = @deliverables.filter(it => ids.has(it.id))
  prove every id in ids {
    deliverables.first_where(it => it.id == id) == @deliverable(id)
  } by {
    finds_the_same_card(@deliverables, ids, id)
  }

  agreements = @ledger.agreements_for(entries.values())
  does_not_replace = @ledger.orders_not_replaced_by(entries)
  order = Order {
    date: today,
    terms: @terms,
    entries,
    deliverables,
    agreements,
    already_billed: @ledger.amounts_billed_under(agreements),
    does_not_replace,
    shows_our_ideas: false,
    shows_notes_on_hours: false,
  }

  prove order.is_justified()
  prove every _, part in order.entries {
    order.agreement(part.work) == @ledger.agreement(part.work)
  }

  prove every _, part in order.entries { order.spec_hours_on(part.work) > 0 } by {
    prove order.entries.values().filter(it => it.work == part.work).has(part)
  }

  prove every _, part in order.entries {
    order.spec_hours_on(part.work) == @ledger.fitting_on(part.work)
  }

  order
}

proof fn finds_the_same_card(cards: [Deliverable], ids: [Int], id: Int) {
  require ids.has(id)
  claim identical(
    cards.filter(it => ids.has(it.id)).first_where(it => it.id == id),
    cards.first_where(it => it.id == id),
  )

  if cards.size > 0 { finds_the_same_card(cards[..cards.size - 1], ids, id) }
}

// Issues the draft that someone has read, unless it has changed since.
pub fn Contract.issue(edit self, seen: Order) {
  claim if fails {
    identical(self, old self)
  } else {
    @ledger.orders == old @ledger.orders + [seen]
  }

  claim if succeeds {
    (old self).keeps_to_what_was_agreed(@ledger.orders[old @ledger.orders.size])
  }

  // The client never pays more for some work than they agreed. If earlier orders had already gone
  // past that, this one adds nothing.
  claim every work: Work {
    if (old @ledger).agreement(work) is some(agreed) {
      @ledger.spec_amount_billed_on(work)
        <= max(spec_price(agreed.hours, agreed.rate), (old @ledger).spec_amount_billed_on(work))
    }
  }

  claim if succeeds { not @ledger.orders[old @ledger.orders.size].shows_our_ideas }
  claim if succeeds {
    not @ledger.orders[old @ledger.orders.size].shows_notes_on_hours
  }

  if seen.entries.is_empty() { fail Refusal.nothing_to_bill }
  draft = @draft(seen.date)
  if seen != draft { fail Refusal.draft_changed }
  prove every work: Work {
    if @ledger.agreement(work) is some(agreed) {
      draft.spec_amount_on(work)
        <= max(spec_price(agreed.hours, agreed.rate) - @ledger.spec_amount_billed_on(work), 0)
    }
  } by {
    charges_only_what_is_left(draft, @ledger, work)
  }

  @change_ledger(ledger => ledger.issue(draft))
}

proof fn charges_only_what_is_left(order: Order, ledger: Ledger, work: Work) {
  require every _, part in order.entries {
    order.agreement(part.work) == ledger.agreement(part.work)
  }

  require every agreed in order.agreements {
    order.billed_before(agreed.work).units == ledger.spec_amount_billed_on(agreed.work)
  }

  claim if ledger.agreement(work) is some(agreed) {
    order.spec_amount_on(work)
      <= max(spec_price(agreed.hours, agreed.rate) - ledger.spec_amount_billed_on(work), 0)
  }

  if order.entries.values().first_where(it => it.work == work) is some(part) {
    prove order.agreement(work) == ledger.agreement(work)
  }
}

pub spec fn Contract.differs_only_in_statuses(self, other: Contract) -> Bool {
  @terms == other.terms
    and @deliverables == other.deliverables
    and @ledger.entries == other.ledger.entries
    and @ledger.estimates == other.ledger.estimates
    and @ledger.orders.size == other.ledger.orders.size
    and every at, order in other.ledger.orders { @has_order(at, order) }
}

pub fn Contract.set_status(edit self, index: Size, status: Status) {
  claim @differs_only_in_statuses(old self)
  claim every at, was in old @ledger.orders {
    @ledger.orders[at].status == if succeeds and at == index { status } else { was.status }
  }

  @change_ledger(ledger => ledger.set_status(index, status))
}

// Changes the status of the order that someone has read, and of no other that has its number.
pub fn Contract.mark(edit self, position: Size, seen: Order, status: Status) {
  claim if succeeds {
    (old self).has_order(position, seen) and @ledger.orders[position].status == status
  }

  if not @has_order(position, seen) { fail Refusal.outdated }
  @set_status(position, status)
}
