// Which dialogs are open.
import ./rules/stage { Stage }

// A backward move that's waiting to hear what changed and who asked. `before` is the card that it
// was dropped above.
pub data Question { card: Int, from: Stage, to: Stage, before: Int? = none }

pub var question: Question? = none

pub fn ask(asked: Question) { @question = asked }

pub fn close_question() { @question = none }

// The card whose sheet is open.
pub var opened_card: Int? = none

pub fn open_card(id: Int) { @opened_card = id }

pub fn close_card() { @opened_card = none }
