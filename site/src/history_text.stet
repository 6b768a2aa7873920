// What a card's history says, a row at a time.
import ./rules/deliverable { Deliverable, Step }
import ./rules/order { Order }
import ./rules/rounds { Class, Verdict }
import ./rules/stage { Stage }
import ./rules/terms { Terms }
import ./words

// All that's drawn or copied of one step. `at` is its position in the card's history.
pub data Row {
  key at: Size,
  step: Step,
  from: Stage,
  what: Text,
  class: Class? = none,
  detail: Detail? = none,
}

// What a row tells of a request.
pub data Detail { verdict: Verdict, note: Text, reopened: List<Stage> }

pub fn in_full(card: Deliverable, terms: Terms) -> List<Row> {
  List.filled_by(card.steps.size, at => full_row(card, at, terms))
}

// Returns what the client reads of one of an order's cards.
pub fn on_order(card: Deliverable, order: Order) -> List<Row> {
  rows = in_full(card, order.terms)
  if order.shows_our_ideas { rows } else { rows.filter_map(for_client) }
}

// Our own idea is left out, unless the map needs its arrow.
fn for_client(row: Row) -> Row? {
  if row.detail?.verdict != :own_idea { return row }
  if row.step.stage == row.from { return none }
  Row { ..row, what: "Back to {row.step.stage.title} for our own work, at no charge", detail: none }
}

fn full_row(card: Deliverable, at: Size, terms: Terms) -> Row {
  step = card.steps[at]
  row = Row { at, step, from: card.stage_before(at), what: words.step(card, at, terms) }
  :requested(index) = step.event else return row
  request = card.requests[index]
  verdict = card.verdict(index, terms.included_rounds)
  detail = Detail { verdict, note: request.answers.note, reopened: request.reopened }
  Row { ..row, class: verdict.class(), detail }
}

pub fn plain(rows: [Row]) -> Text {
  var text = ""
  for row in rows {
    text.add("  {words.day(row.step.date)}: {row.what}")
    if row.detail is some(detail) {
      text.add(" ({words.verdict_title(detail.verdict)}: {detail.note})")
    }

    text.add("\n")
  }

  text
}
