// Everything about one card.
import icons { Icon }
import widgets/dialog
import ../desk
import ../dialogs
import ../history_text
import ../moves
import ../rules/contract { Contract }
import ../rules/deliverable { Deliverable }
import ../rules/figures
import ../rules/stage { Stage }
import ../words
import ./estimates { Estimates }
import ./history { History }
import ./log_form { LogForm }
import ./marks { HoursBar, RoundDots }
import ./requests { Requests }
import ./undo_buttons { UndoButtons }

pub view CardSheet(card: Deliverable, contract: Contract) {
  live tally = figures.deliverable_tally(contract, card.id)

  fn rename(typed: Str) {
    (id, title) = (card.id, copy typed.trim())
    if not title.is_empty() {
      desk.change(it => it.change(id, renamed => renamed.rename(title)))
    }
  }

  fn delete() {
    id = card.id
    if desk.change(it => it.remove(id)) { dialogs.close_card() }
  }

  <dialog.Sheet
    side={:right}
    class="card-sheet"
    aria-label={card.title}
    on.close={dialogs.close_card()}
  >
    <header>
      <input class="title" aria-label="Title" value={card.title} on.change={rename(value)}/>
      <UndoButtons/>
      <button class="ghost icon" aria-label="Delete this deliverable" on.click={delete()}>
        <Icon name={icons.trash_2}/>
      </button>
      <button class="ghost icon" aria-label="Close" autofocus on.click={dialogs.close_card()}>
        <Icon name={icons.x}/>
      </button>
    </header>
    <Actions card={card}/>
    <div class="halves">
      <section>
        <header>
          <h3>"Rounds"</h3>
          <RoundDots used={card.rounds_used()} included={contract.terms.included_rounds}/>
        </header>
        <Requests card={card} contract={contract}/>
        <Estimates card={card} contract={contract}/>
        <header class="apart">
          <h3>"Hours"</h3><span class="all-hours">{words.hours(@tally.total())}</span>
        </header>
        <HoursBar tally={@tally}/>
        <LogForm key={card.id} card={card} contract={contract}/>
      </section>
      <section>
        <h3>"History"</h3>
        <History title={card.title} rows={history_text.in_full(card, contract.terms)}/>
      </section>
    </div>
  </dialog.Sheet>
}

view Actions(card: Deliverable) {
  <div class="actions">
    <p class="where">
      "In " <strong>{card.stage.title}</strong>
      if card.version > 0 { ", v{card.version} delivered" }
    </p>
    <button on.click={moves.record_change(card)}>
      <Icon name={icons.corner_up_left}/>"Record a change"
    </button>
    for stage in Stage.all if card.can_sign_off(stage) {
      <button on.click={moves.sign_off(card.id, stage)}>
        <Icon name={icons.lock}/>"Sign off {stage.name}"
      </button>
    }
    // A double click must not approve the version that its first half delivered.
    if Stage.all.get(Int(card.stage) + 1) is some(next) {
      <button class="primary" on.click={if event.click_count < 2 { moves.move(card, next) }}>
        match next {
          :review => "Deliver v{card.version + 1}"
          :approved => "Approve v{card.version}"
          else => "Move to {next.title}"
        }
        <Icon name={icons.arrow_right}/>
      </button>
    }
  </div>
}
