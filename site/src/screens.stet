// Which screen is showing.
import ./desk

pub table Screen | title: Str {
  board          | "Board"
  hours          | "Hours"
  orders         | "Change orders"
}

pub var current = Screen.board

// The position of the change order that's showing, or none for the draft.
pub var chosen_order: Size? = none

pub fn show(screen: Screen) { (@current, @chosen_order) = (screen, none) }

pub fn choose_order(position: Size?) { @chosen_order = position }

// A position means nothing in another contract's list.
task return_to_the_draft {
  restart on desk.account?.id

  @chosen_order = none
}
