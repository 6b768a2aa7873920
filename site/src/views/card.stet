import icons { Icon }
import ../dialogs
import ../moves
import ../rules/contract { Contract }
import ../rules/deliverable { Deliverable }
import ../rules/figures
import ../rules/stage { Stage }
import ../words
import ./marks { HoursBar, RoundDots, Stamp }

pub view Card(card: Deliverable, contract: Contract) {
  live included = contract.terms.included_rounds
  live tally = figures.deliverable_tally(contract, card.id)
  live held = figures.held_on_card(contract, card)

  <article class="deliverable" aria-label={card.title} on.click={dialogs.open_card(card.id)}>
    <header>
      <h3><button class="plain open" aria-label="Open {card.title}">{card.title}</button></h3>
      if card.version > 0 { <span class="version">"v{card.version}"</span> }
    </header>
    if card.open_request() is some(index) {
      request = card.requests[index]
      verdict = card.verdict(index, @included)
      <div class="request {verdict.class().name}">
        <Stamp verdict={verdict}/>
        <p>{request.answers.note}</p>
        if words.reopening(request.reopened) is some(line) {
          <p class="reopened"><Icon name={icons.lock_open}/>{line}</p>
        }
      </div>
    }
    if card.stage == :review and card.would_be_extra(@included) {
      <p class="warning-line billable">
        <Icon name={icons.triangle_alert}/>"Feedback now is extra"
      </p>
    }
    if card.requested_work().any(work => contract.ledger.awaits_answer_on(work)) {
      <p class="mark held"><Icon name={icons.hourglass}/>"Awaiting an answer"</p>
    }
    if @held > 0 {
      <p class="mark held"><Icon name={icons.circle_pause}/>"{words.hours(@held)} held"</p>
    }
    <SignOffs card={card}/>
    <footer>
      <RoundDots used={card.rounds_used()} included={@included}/>
      <span class="logged">{words.hours(@tally.total())}</span>
    </footer>
    <HoursBar tally={@tally}/>
  </article>
}

// Shows what a backward move could reopen, and offers to sign off the stage that the card is in.
view SignOffs(card: Deliverable) {
  live signed = Stage.all.filter(stage => card.signed_off.has(stage)).map(stage => "{stage.name}")

  if not @signed.is_empty() and card.stage != :approved {
    <p class="signed"><Icon name={icons.lock}/>"Signed off: {@signed.join(", ")}"</p>
  }
  if card.can_sign_off(card.stage) {
    <button
      class="small sign-off"
      aria-label="Sign off the {card.stage.name} of {card.title}"
      on.click={
        event.stop_propagation()
        moves.sign_off(card.id, card.stage)
      }
    >
      <Icon name={icons.signature}/>"Sign off {card.stage.name}"
    </button>
  }
}
