// A card's history, drawn like a transit map with a lane for each stage.
import icons { Icon }
import ../rules/deliverable { Deliverable }
import ../rules/stage { Stage }
import ../rules/terms { Terms }
import ../words
import ./marks { Stamp }

pub view History(card: Deliverable, terms: Terms) {
  <div class="history">
    <div class="lanes" aria-hidden="true">
      for stage in Stage.all { <span>{stage.name}</span> }
    </div>
    <ol aria-label="History of {card.title}">
      for at in 0..card.steps.size { <Stop card={card} at={at} terms={terms}/> }
    </ol>
  </div>
}

view Stop(card: Deliverable, at: Size, terms: Terms) {
  step = card.steps.get(at) else return
  from = card.stage_before(at)
  verdict = if step.event is :requested(index) {
    card.verdict(index, terms.included_rounds)
  } else {
    none
  }

  <li
    class="stop {verdict?.class().name else "forward"}"
    class.backward={step.stage.is_before(from)}
    class.approval={step.event is :signed_off(_) | :approved(_)}
    style.--from="{Int(from)}"
    style.--to="{Int(step.stage)}"
  >
    <span class="track" aria-hidden="true"><i></i><b></b></span>
    <time>{words.day(step.date)}</time>
    <div class="told">
      if step.event is :requested(index) and verdict is some(judged) {
        request = card.requests[index]
        <p class="note"><Stamp verdict={judged}/>" {request.answers.note}"</p>
        <p class="what muted">{words.step(card, at, terms)}</p>
        if not request.reopened.is_empty() {
          <p class="reopened">
            <Icon name={icons.lock_open}/>"Reopened {words.reopened(request.reopened)}"
          </p>
        }
      } else {
        <p class="what">{words.step(card, at, terms)}</p>
      }
    </div>
  </li>
}
