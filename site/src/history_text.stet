// What a card's history says, a row at a time.
import ./rules/deliverable { Deliverable, Step }
import ./rules/history
import ./rules/order { Order }
import ./rules/rounds { Answers, Class, Request, Verdict }
import ./rules/stage { Stage }
import ./rules/terms { Terms }
import ./words

// All that's drawn or copied of one step. `at` is its position in the card's history.
pub data Row {
  key at: Size,
  step: Step,
  from: Stage,
  what: Text,
  class: Class? = none,
  detail: Detail? = none,
}

// What a row tells of a request.
pub data Detail { verdict: Verdict, note: Text, reopened: List<Stage> }

pub fn in_full(card: Deliverable, terms: Terms) -> List<Row> {
  claim result.size == card.steps.size
  claim every at, row in result { row.at == at and tells_all(row, card, terms) }
  claim every index in 0..card.requests.size {
    if card.follows_from_its_steps() { result.any(row => row.step.event == :requested(index)) }
  } by {
    history.has_a_step_for(index, card.steps, card.requests)
  }

  List.filled_by(card.steps.size, at => full_row(card, at, terms))
}

spec fn is_its_step(row: Row, card: Deliverable) -> Bool {
  card.steps.get(row.at) == row.step and row.from == card.stage_before(row.at)
}

spec fn tells_all(row: Row, card: Deliverable, terms: Terms) -> Bool {
  is_its_step(row, card) and row.what == words.step(card, row.at, terms) and match row.step.event {
    :requested(index) => row.detail is some(detail)
      and detail.verdict == card.verdict(index, terms.included_rounds)
      and detail.note == card.requests[index].answers.note
      and detail.reopened == card.requests[index].reopened
    else => row.detail is none
  }
}

// Whether our own team asked for this step, and not to mend a mistake.
spec fn is_our_idea(step: Step, card: Deliverable) -> Bool {
  :requested(index) = step.event else return false
  answers = card.requests.get(index)?.answers else return false
  answers.asker == :agency and answers.cause != :mistake
}

// Whether the rows are in order, and each sets out from where the one before it stopped.
spec fn joins_up(rows: [Row]) -> Bool {
  every later in 1..rows.size {
    rows[later - 1].at < rows[later].at and rows[later].from == rows[later - 1].step.stage
  }
}

// Returns what the client reads of one of an order's cards.
pub fn on_order(card: Deliverable, order: Order) -> List<Row> {
  claim if order.shows_our_ideas { result == in_full(card, order.terms) }
  claim every row in result {
    if not order.shows_our_ideas and is_our_idea(row.step, card) {
      is_its_step(row, card)
        and row.detail is none
        and row.what == "Back to {row.step.stage.title} for our own work, at no charge"
    } else {
      tells_all(row, card, order.terms)
    }
  }

  // Only an idea that didn't move the card is left out.
  claim every at, step in card.steps {
    result.any(row => row.at == at)
      == (order.shows_our_ideas
        or not is_our_idea(step, card)
        or step.stage != card.stage_before(at))
  }

  claim joins_up(result)

  rows = in_full(card, order.terms)
  proof leaving_out_makes_no_gap(rows)
  if order.shows_our_ideas { rows } else { rows.filter_map(for_client) }
}

// Our own idea is left out, unless the map needs its arrow.
fn for_client(row: Row) -> Row? {
  if row.detail?.verdict != :own_idea { return row }
  if row.step.stage == row.from { return none }
  Row { ..row, what: "Back to {row.step.stage.title} for our own work, at no charge", detail: none }
}

fn full_row(card: Deliverable, at: Size, terms: Terms) -> Row {
  step = card.steps[at]
  row = Row { at, step, from: card.stage_before(at), what: words.step(card, at, terms) }
  :requested(index) = step.event else return row
  request = card.requests[index]
  verdict = card.verdict(index, terms.included_rounds)
  detail = Detail { verdict, note: request.answers.note, reopened: request.reopened }
  Row { ..row, class: verdict.class(), detail }
}

pub fn plain(rows: [Row]) -> Text {
  var text = ""
  for row in rows {
    text.add("  {words.day(row.step.date)}: {row.what}")
    if row.detail is some(detail) {
      text.add(" ({words.verdict_title(detail.verdict)}: {detail.note})")
      if words.reopening(detail.reopened) is some(line) { text.add("\n    {line}") }
    }

    text.add("\n")
  }

  text
}

// Whatever we write on our own ideas, and whoever we name, the client reads the same history.
pub proof fn our_words_change_nothing(card: Deliverable, reworded: Deliverable, order: Order) {
  require not order.shows_our_ideas
  require reworded.steps == card.steps and reworded.requests.size == card.requests.size
  require every index, request in card.requests {
    now = reworded.requests[index]
    if request.answers.asker == :agency and request.answers.cause != :mistake {
      now == Request {
        ..request,
        answers: Answers { ..request.answers, name: now.answers.name, note: now.answers.note },
      }
    } else {
      now == request
    }
  }

  claim on_order(reworded, order) == on_order(card, order)

  history.strikes_the_same_fixes(card.steps, card.requests, reworded.requests)
  prove reworded.cases() == card.cases()
  spec was = in_full(card, order.terms)
  spec now = in_full(reworded, order.terms)
  prove every at, row in was { for_client(now[at]) == for_client(row) }
  gives_the_same_rows(was, now)
}

proof fn gives_the_same_rows(was: [Row], now: [Row]) {
  require now.size == was.size
  require every at, row in was { for_client(now[at]) == for_client(row) }
  claim now.filter_map(for_client) == was.filter_map(for_client)

  if was.size > 0 {
    gives_the_same_rows(was[..was.size - 1], now[..was.size - 1])
  }
}

proof fn leaving_out_makes_no_gap(rows: [Row]) {
  require joins_up(rows)

  spec kept = rows.filter_map(for_client)
  claim joins_up(kept)
  claim if kept.last() is some(last) {
    rows.last() is some(end) and last.at <= end.at and last.step.stage == end.step.stage
  }

  if rows.size > 0 { leaving_out_makes_no_gap(rows[..rows.size - 1]) }
}
