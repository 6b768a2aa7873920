// Waiving hours, for the open card and the change orders' screen.
import ../desk
import ../rules/order { Work }

pub fn set_waived(work: Work, is_waived: Bool) {
  desk.change(contract => contract.set_waived(work, is_waived))
}

pub view WaiveHeld(work: Work, label: Str) {
  fn waive() {
    chosen = work
    desk.change(contract => contract.waive_held(chosen))
  }

  <button class="small" aria-label="Waive held hours: {label}" on.click={waive()}>
    "Waive held"
  </button>
}
