// A slow, plain model of one contract, written from README.md. It calls none of the real rules.
// Stages are numbered from 0 for the brief, and hours and money are in hundredths.
import ./order { Status }
import ./rounds { Asker, Cause, Class, Verdict }

pub data Ask { asker: Asker, cause: Cause, to: Int, version: Int, is_old: Bool = false }

pub type Happening = signed(Int) | delivered | approved(Int) | asked(Ask)

// `moves` has the stages that each request took it from and to.
pub data Card {
  id: Int,
  stage: Int = 0,
  version: Int = 0,
  past: List<Happening> = [],
  moves: List<(Int, Int)> = [],
}

pub data Logged { id: Int, card: Int, request: Size?, hours: Int, waived: Int = 0 }

// A request's row in an order's history. One with no verdict has no note or name either.
pub data Told { from: Int, to: Int, verdict: Verdict? }

// A line of an order.
pub data Charge { card: Int, request: Size?, amount: Int, is_reduced: Bool }

// `hours` has what it bills of each entry, by the entry's id, and `told` has a list for each card.
pub data Bill {
  hours: Map<Int, Int>,
  charges: List<Charge>,
  told: List<List<Told>> = [],
  status: Status = :issued,
}

pub type Reply = sent | agreed | declined | withdrawn

// An estimate. `hours` has its figure for each request.
pub data Quote { card: Int, hours: Map<Size, Int>, rate: Int, reply: Reply = :sent }

pub data Model {
  included: Int,
  rate: Int,
  cards: List<Card> = [],
  logged: List<Logged> = [],
  bills: List<Bill> = [],
  quotes: List<Quote> = [],
  cards_made: Int = 0,
  entries_made: Int = 0,
  is_old: Bool = false,  // Whether requests are being saved by the build before this one.
}

// What a card's past comes to. `rounds` has the version that each one is about, and `judged_as` has
// the version that each version counts as.
pub data Reading {
  verdicts: List<Verdict> = [],
  rounds: List<Int> = [],
  signed: Set<Int> = Set(),
  judged_as: List<Int> = [0],
}

pub fn Card.read(self, included: Int) -> Reading {
  var reading = Reading {}, approved = 0
  var signed_but_for_fixes = Set<Int>()
  var stands = Map<Int, Verdict>()  // What feedback has got from each stage's sign-off.
  var has_only_fixes = false
  for happening in @past {
    match happening {
      :signed(stage) => {
        _ = reading.signed.add(stage)
        _ = signed_but_for_fixes.add(stage)
        _ = stands.swap_remove(stage)
      }
      :delivered => {
        version = reading.judged_as.size
        reading.judged_as.push(
          if has_only_fixes { reading.judged_as[version - 1] } else { version }
        )
        has_only_fixes = true
        stands = Map()
      }
      :approved(version) => approved = version
      :asked(ask) => {
        version = if ask.is_old { ask.version } else { reading.judged_as[ask.version] }
        if ask.to < 3 and ask.cause != :mistake { has_only_fixes = false }
        var reopens = 1 <= version <= approved, would_reopen = false
        for stage in ask.to..2 {
          if reading.signed.has(stage) { reopens = true }
          if signed_but_for_fixes.has(stage) { would_reopen = true }
          if not ask.is_old and stands.get(stage) == :reopened { reopens = true }
          if not ask.is_old and stands.get(stage) == :after_our_fix { would_reopen = true }
          if ask.asker == :client and ask.cause == :feedback and signed_but_for_fixes.has(stage) {
            stands[stage] = if reading.signed.has(stage) { :reopened } else { :after_our_fix }
          }

          _ = reading.signed.swap_remove(stage)
          if ask.cause != :mistake { _ = signed_but_for_fixes.swap_remove(stage) }
        }

        verdict = reading.judge(ask, reopens, would_reopen, included)
        reading.verdicts.push(verdict)
      }
    }
  }

  reading
}

fn Reading.judge(edit self, ask: Ask, reopens: Bool, would_reopen: Bool, included: Int) -> Verdict {
  if ask.cause == :mistake { return :own_fix }
  if ask.asker == :agency { return :own_idea }
  if ask.cause == :new_scope { return :new_scope }
  if reopens { return :reopened }
  if ask.version == 0 { return :before_delivery }
  if would_reopen { return :after_our_fix }
  shared = @rounds.first_where(it => not ask.is_old and @judged_as[it] == @judged_as[ask.version])
  version = if @rounds.has(ask.version) { ask.version } else { shared else ask.version }
  if not @rounds.has(version) { @rounds.push(version) }
  number = 1 + (@rounds.find(version) else panic("it was just added"))
  if number > included { :extra_round(number) } else { :included_round(number) }
}

// Each change returns false if it's refused.
pub fn Card.advance(edit self, to: Int) -> Bool {
  if to <= @stage { return false }
  if @stage < 3 <= to {
    @version += 1
    @past.push(:delivered)
  }

  if to == 4 { @past.push(:approved(@version)) }
  @stage = to
  true
}

pub fn Card.sign_off(edit self, stage: Int) -> Bool {
  if stage > min(@stage, 1) or @read(0).signed.has(stage) { return false }
  if stage == @stage { @stage += 1 }
  @past.push(:signed(stage))
  true
}

pub fn Card.send_back(edit self, ask: Ask) -> Bool {
  if ask.to > min(@stage, 3) { return false }
  @moves.push((@stage, ask.to))
  @stage = ask.to
  @past.push(:asked(ask))
  true
}

pub fn Card.correct(edit self, request: Int, asker: Asker, cause: Cause) -> Bool {
  var seen = 0
  for edit happening in @past {
    :asked(ask) = copy happening else continue
    if seen == request { happening = :asked(Ask { ..ask, asker, cause }) }
    seen += 1
  }

  request < seen
}

pub fn Card.requests(self) -> Size { @past.count(it => it is :asked(_)) }

pub fn Model.class_of(self, id: Int, work: Size?) -> Class {
  request = work else return :included
  card = @cards.first_where(it => it.id == id) else panic("a card with hours is kept")
  match card.read(@included).verdicts[request] {
    :own_fix | :own_idea => :absorbed
    :new_scope | :reopened | :extra_round(_) => :billable
    else => :included
  }
}

pub fn Model.billed(self, id: Int) -> Int {
  @bills.filter(it => it.status != :void).sum(it => it.hours.get(id) else 0)
}

pub fn Model.bills_only_extra_work(self) -> Bool {
  @logged.all(it => @billed(it.id) == 0 or @class_of(it.card, it.request) == :billable)
}

pub fn Model.logged_on(self, card: Int, request: Size?) -> List<Logged> {
  @logged.filter(it => it.card == card and it.request == request)
}

pub fn Model.billed_on(self, card: Int, request: Size?) -> Int {
  @logged_on(card, request).sum(it => @billed(it.id))
}

pub fn Model.paid_on(self, card: Int, request: Size?) -> Int {
  charges = @bills.filter(it => it.status != :void).flat_map(it => it.charges)
  charges.filter(it => it.card == card and it.request == request).sum(it => it.amount)
}

pub fn cost(hours: Int, rate: Int) -> Int { (hours * rate + 50) / 100 }

// Whether a figure is for fewer hours, or less money, than a request has been billed.
pub fn Model.is_too_low(self, card: Int, request: Size, hours: Int, rate: Int) -> Bool {
  hours < @billed_on(card, request) or cost(hours, rate) < @paid_on(card, request)
}

pub fn Model.quotes_on(self, card: Int, request: Size?) -> List<Quote> {
  index = request else return []
  @quotes.filter(it => it.reply != :withdrawn and it.card == card and it.hours.has(index))
}

// Lines up a request's hours, with the billed ones first, and holds those past the agreed figure.
pub fn Model.held(self, entry: Logged) -> Int {
  quotes = @quotes_on(entry.card, entry.request)
  if quotes.is_empty() or @class_of(entry.card, entry.request) != :billable { return 0 }
  var agreed = 0
  for quote in quotes {
    if quote.reply == :agreed { agreed = quote.hours[entry.request else 0] }
  }

  var start = @billed_on(entry.card, entry.request), end = start
  for other in @logged_on(entry.card, entry.request) {
    if other.id <= entry.id {
      (start, end) = (end, end + other.hours - other.waived - @billed(other.id))
    }
  }

  max(end, agreed) - max(start, agreed)
}

pub fn Model.drafted(self, entry: Logged) -> Int {
  if @class_of(entry.card, entry.request) != :billable { return 0 }
  entry.hours - entry.waived - @billed(entry.id) - @held(entry)
}

pub fn Model.hours_in(self, class: Class, entry: Logged) -> Int {
  own = @class_of(entry.card, entry.request)
  waived = if own == :billable { entry.waived } else { 0 }
  (if class == own { entry.hours - waived } else { 0 })
    + (if class == :absorbed { waived } else { 0 })
}

fn Card.told(self, included: Int) -> List<Told> {
  var rows = List<Told>()
  for request, verdict in @read(included).verdicts {
    (from, to) = @moves[request]
    if verdict != :own_idea {
      rows.push(Told { from, to, verdict })
    } else if to < from {
      rows.push(Told { from, to, verdict: none })
    }
  }

  rows
}

fn Model.charge(self, card: Int, request: Size, hours: Int) -> Charge {
  quotes = @quotes_on(card, request)
  quote = quotes.last_where(it => it.reply == :agreed)
    else return Charge { card, request, amount: cost(hours, @rate), is_reduced: false }
  full = cost(hours, quote.rate)
  excess = @paid_on(card, request) + full - cost(quote.hours[request], quote.rate)
  amount = full - excess.clamp(0, full)
  Charge { card, request, amount, is_reduced: amount < full }
}

pub fn Model.draft(self) -> Bill {
  var bill = Bill { hours: Map(), charges: [] }
  for card in @cards {
    for request in 0..card.requests() {
      var hours = 0
      for entry in @logged_on(card.id, request) {
        part = @drafted(entry)
        if part > 0 { bill.hours[entry.id] = part }
        hours += part
      }

      if hours > 0 { bill.charges.push(@charge(card.id, request, hours)) }
    }

    if @logged.any(it => it.card == card.id and bill.hours.has(it.id)) {
      bill.told.push(card.told(@included))
    }
  }

  bill
}
