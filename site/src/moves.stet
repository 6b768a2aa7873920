// What happens when someone moves a card.
import widgets/toasts
import ./desk
import ./dialogs { Question }
import ./rules/deliverable { Deliverable }
import ./rules/stage { Stage }

// A forward move is made at once. A backward one only asks its question.
pub fn move(card: Deliverable, to: Stage, before: Int? = none) {
  (id, from, title) = (card.id, card.stage, copy card.title)
  if to.is_before(from) { return dialogs.ask(Question { card: id, from, to, before }) }

  today = desk.today()
  is_moved = desk.change(contract => {
    if to != from { contract.change(id, it => it.advance(to, today)) }
    contract.place(id, before)
  })

  if not is_moved or to == from or to.is_before(:review) { return }
  version = desk.account?.contract.deliverable(id)?.version else return
  toasts.show("{title} v{version} {if to == :review { "delivered" } else { "approved" }}.")
}

pub fn sign_off(id: Int, stage: Stage) {
  today = desk.today()
  desk.change(contract => contract.change(id, card => card.sign_off(stage, today)))
}

// Asks about a change without a drag. Delivered work most often goes back to production.
pub fn record_change(card: Deliverable) {
  to = if Stage.production.is_before(card.stage) { Stage.production } else { card.stage }
  dialogs.ask(Question { card: card.id, from: card.stage, to })
}
