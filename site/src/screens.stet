// Which screen is showing.
pub table Screen | title: Str {
  board          | "Board"
  hours          | "Hours"
  orders         | "Change orders"
}

pub var current = Screen.board

pub fn show(screen: Screen) { @current = screen }
