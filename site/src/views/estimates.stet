// An open card's estimates, and how each estimated request stands.
import icons { Icon }
import ../dialogs
import ../rules/contract { Contract }
import ../rules/deliverable { Deliverable }
import ../rules/figures
import ../rules/order { Work }
import ../screens
import ../words
import ./estimate_answer { AnswerButtons }
import ./send_estimate { SendEstimateDialog }
import ./waivers { WaiveHeld }

pub view Estimates(card: Deliverable, contract: Contract) {
  var is_sending = false
  live requests = card.requested_work()
  live estimated = @requests.filter(work => contract.ledger.agreed_hours(work) is not none)
  live can_send = @requests.any(work => contract.class_of(work) == :billable)

  if @can_send or not @estimated.is_empty() {
    <header>
      <h3>"Estimates"</h3>
      if @can_send {
        <button class="small" on.click={@is_sending = true}>
          <Icon name={icons.send}/>"Send an estimate"
        </button>
      }
    </header>
    if @estimated.is_empty() {
      <p class="muted">"With no estimate, extra hours are billed as they're logged."</p>
    }
  }
  for work in @estimated key work {
    <Standing work={work} card={card} contract={contract}/>
  }
  for at, estimate in contract.ledger.estimates key at {
    if estimate.card.id != card.id or estimate.outcome != :sent { continue }
    <div class="answering held">
      <p>
        "{words.estimate_number(at)}, for {words.money(estimate.total(), estimate.terms)}, awaits an answer."
      </p>
      <AnswerButtons estimate={estimate} position={at}/>
    </div>
  }
  if @is_sending {
    <SendEstimateDialog card={card} contract={contract} on.close={@is_sending = false}/>
  }
}

fn show(position: Size) {
  dialogs.close_card()
  screens.show(:orders)
  screens.choose_paper(:estimate(position))
}

view Standing(work: Work, card: Deliverable, contract: Contract) {
  request = card.requests.get(work.request else return) else return

  <div class="standing">
    <strong class="asked">{request.answers.note}</strong>
    for at, estimate in contract.ledger.estimates key at {
      hours = estimate.figure(work) else continue
      <p class="answer">
        <button class="link" aria-label="Open {words.estimate_number(at)}" on.click={show(at)}>
          {words.estimate_number(at)}
        </button>
        ", for {words.hours(hours)}: "
        if estimate.outcome is :agreed(consent) {
          {words.consent(consent)}
        } else {
          {words.outcome_title(estimate.outcome)}
        }
      </p>
    }
    if figures.usage(contract, work) is some(usage) {
      <p class="usage">
        <span><b>{words.hours(usage.agreed)}</b>" agreed"</span>
        <span><b>{words.hours(usage.used)}</b>" used"</span>
        <span><b>{words.hours(usage.left)}</b>" left"</span>
        held = contract.held_on(work)
        if held > 0 {
          <span class="held"><b>{words.hours(held)}</b>" held"</span>
          <WaiveHeld work={work} label={request.answers.note}/>
        }
      </p>
    } else {
      <p class="usage muted">"This isn't billable now, so its estimates have no effect."</p>
    }
  </div>
}
