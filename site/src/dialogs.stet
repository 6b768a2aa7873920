// Which dialogs are open.
import ./desk
import ./rules/order { Work }
import ./rules/stage { Stage }

// A backward move that's waiting to hear what changed and who asked. `before` is the card that it
// was dropped above.
pub data Question { card: Int, from: Stage, to: Stage, before: Int? = none }

pub var question: Question? = none

pub fn ask(asked: Question) { @question = asked }

pub fn close_question() { @question = none }

// The card whose sheet is open.
pub var opened_card: Int? = none

// What that card's hours were said to be spent on, since it was opened.
pub var chosen_work: Work? = none

pub fn open_card(id: Int) { (@opened_card, @chosen_work) = (id, none) }

pub fn choose_work(work: Work?) { @chosen_work = work }

pub fn close_card() { @opened_card = none }

pub type TermsPurpose = add | amend

pub var terms_purpose: TermsPurpose? = none

pub fn open_terms(purpose: TermsPurpose) { @terms_purpose = purpose }

pub fn close_terms() { @terms_purpose = none }

// Undo, or another tab, can take away what a dialog is about. Its id may be used again, so the
// dialog has to be closed and not just left undrawn.
task close_with_the_contract {
  restart on desk.account?.id

  (@question, @opened_card) = (none, none)
  if @terms_purpose == :amend { close_terms() }
}

live card_ids = desk.account?.contract.deliverables.map(card => card.id) else []

task close_with_the_card {
  restart on @card_ids

  if @question is some(asked) and not @card_ids.has(asked.card) { close_question() }
  if @opened_card is some(id) and not @card_ids.has(id) { close_card() }
}
