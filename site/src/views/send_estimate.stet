// The dialog that quotes hours for a card's billable requests.
import widgets/dialog
import widgets/toasts
import ../desk
import ../rules/contract { Contract }
import ../rules/deliverable { Deliverable }
import ../rules/estimate { Estimate }
import ../rules/figures
import ../rules/order { Work }
import ../rules/terms { LoggedHours }
import ../words

fn send(id: Int, hours: Map<Size, LoggedHours>) -> Bool {
  today = desk.today()
  if not desk.change(contract => contract.send_estimate(id, hours, today)) { return false }
  count = desk.account?.contract.ledger.estimates.size else return true
  toasts.show("{words.estimate_number(count - 1)} is ready to print or copy for the client.")
  true
}

// Says what a figure has to allow for.
fn hint(card: Deliverable, index: Size, contract: Contract) -> Text {
  work = Work { deliverable: card.id, request: index }
  logged = words.hours(figures.requests_tally(contract, card.id, [index]).total())
  so_far =
    "{logged} logged so far, and {words.hours(contract.ledger.hours_billed_on(work))} billed."
  if contract.ledger.awaits_answer_on(work) {
    "{so_far} It already awaits an answer."
  } else {
    so_far
  }
}

pub view SendEstimateDialog(card: Deliverable, contract: Contract, on.close) {
  var entered = List<LoggedHours?>.filled(card.requests.size, none)
  live billable = List
    .filled_by(@entered.size, at => at)
    .filter(at => card.is_billable(at, contract.terms.included_rounds))
  live estimate = Estimate {
    date: desk.date,
    terms: contract.terms,
    card,
    hours: Map.of(@billable.filter_map(at => (at, try @entered[at])), it => it),
  }

  <dialog.AlertDialog class="question" aria-label="New estimate" on.close={on.close()}>
    <form on.submit={if send(card.id, copy @estimate.hours) { on.close() }}>
      <h2>"An estimate for {card.title}"</h2>
      <p class="muted">
        "Each figure is for the request's whole work, including hours already logged or billed. Leave out any that you aren't quoting. Hours are held until the client agrees to them."
      </p>
      for at in @billable {
        <label class="figure-for">
          <span>
            {words.work(card, at, contract.terms)}<small>{hint(card, at, contract)}</small>
          </span>
          <input
            inputmode="decimal"
            aria-label="Hours for: {card.requests[at].answers.note}"
            placeholder="Hours"
            value={edit @entered[at]}
          />
        </label>
      }
      <p class="quoted" role="status">
        <span>
          "{words.hours(@estimate.total_hours())} at {words.money(contract.terms.rate, contract.terms)} an hour"
        </span>
        <strong>{words.money(@estimate.total(), contract.terms)}</strong>
      </p>
      <footer>
        <button type="button" on.click={on.close()}>"Cancel"</button>
        <button class="primary">
          "Send {words.estimate_number(contract.ledger.estimates.size)}"
        </button>
      </footer>
    </form>
  </dialog.AlertDialog>
}
