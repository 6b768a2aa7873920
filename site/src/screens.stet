// Which screen is showing.
import ./desk

pub table Screen | title: Str {
  board          | "Board"
  hours          | "Hours"
  orders         | "Change orders"
}

pub var current = Screen.board

// What the change orders' screen is showing.
pub type Paper = draft | order(position: Size) | estimate(position: Size)

pub var paper = Paper.draft

pub fn show(screen: Screen) { (@current, @paper) = (screen, :draft) }

pub fn choose_paper(chosen: Paper) { @paper = chosen }

// A position means nothing in another contract's list.
task return_to_the_draft {
  restart on desk.account?.id

  @paper = :draft
}
